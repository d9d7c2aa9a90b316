// The owner's notes on trails and logs, which are CSV files with a header row.
import csv
import time
import unicode
import ./mistake { Mistake }
import ./timber { Centimeters, Kilograms, Meters }

pub type TrailMeters = Int where 1 <= it <= 1_000_000

// Whatever the owner calls a state of the ground, such as "mud" or "noroi", as its `name_key`.
pub type Ground = Text

// `ground` is what's expected tomorrow.
pub data Trail { name: Text, length_m: TrailMeters, ground: Ground }

// A trail on one kind of ground. `trail` is spelled as the Trail's name is.
pub data Route { trail: Text, ground: Ground }

// A load that was dragged down a trail. There are many more notes than routes, so they share them.
pub data HaulNote {
  line: Int,
  from: Moment,
  to: Moment,
  route: Frozen<Route>,
  trail_m: TrailMeters,
  kilograms: Int,
} where from <= to

pub spec fn are_in_order(haul_notes: [HaulNote]) -> Bool {
  every j in 0..haul_notes.size {
    every i in 0..j {
      haul_notes[i].from < haul_notes[j].from and haul_notes[i].to <= haul_notes[j].from
    }
  }
}

// A log that's still to be hauled.
pub data WaitingLog { label: Text, trail: Text, kilograms: Kilograms }

// The plan goes a trail at a time, so any other log would be left out of it, or be in it twice.
pub spec fn each_has_one_trail(waiting: [WaitingLog], trails: [Trail]) -> Bool {
  every log in waiting { trails.count(trail => trail.name == log.trail) == 1 }
}

type Name = Text where not it.is_blank(), "can't be blank"

data TrailRow { trail: Name, length_m: TrailMeters, ground: Name }
TrailRow is csv.Csv

data HaulRow {
  date: time.Date,
  from: Text,
  to: Text,
  trail: Name,
  ground: Name,
  wood: Name,
  length_m: Meters,
  diameter_cm: Centimeters,
}

HaulRow is csv.Csv

data WaitingRow { log: Name, trail: Name, wood: Name, length_m: Meters, diameter_cm: Centimeters }
WaitingRow is csv.Csv

pub fn parse_trails(text: Str) -> List<Trail> {
  claim if succeeds {
    every trail in result { result.count(other => other.name == trail.name) == 1 }
  }

  var trails = List<Trail>(), seen = Set<Text>()
  for (line, row) in numbered_rows<TrailRow>(text) {
    invariant every trail in trails { seen.has(name_key(trail.name)) }
    invariant every trail in trails { trails.count(other => other.name == trail.name) == 1 }

    if not seen.add(name_key(row.trail)) {
      fail Mistake.on_line(line, "the trail {row.trail} is listed twice")
    }

    trails.push(Trail { name: row.trail, length_m: row.length_m, ground: name_key(row.ground) })
  }

  trails
}

// Each row is a log, and rows with the same times are one load. The result is in order of time.
pub fn parse_hauls(text: Str, trails: [Trail]) -> List<HaulNote> {
  names = TrailNames.of(trails)
  join_loads(numbered_rows<HaulRow>(text).map(((line, row)) => note_for_log(line, row, names)))
}

// Turns a note for each log into one for each load, in order of time.
pub fn join_loads(take logs: List<HaulNote>) -> List<HaulNote> {
  claim if succeeds { are_in_order(result) }

  if not logs.is_sorted_by(log => (log.from, log.to)) { logs.sort_by(log => (log.from, log.to)) }

  // The loads are gathered at the front of the same list.
  var load_count: Size = 0
  for index in 0..logs.size {
    invariant every j in index..logs.size {
      every i in index..j { logs[i].from <= logs[j].from }
    }

    invariant every j in index..logs.size {
      load_count == 0 or logs[load_count - 1].from <= logs[j].from
    }

    log = logs[index]
    if logs.get(load_count - 1) is some(last) and (log.from < last.to or log.from == last.from) {
      if not is_same_load(log, last) {
        fail Mistake.on_line(log.line, "this overlaps a different haul, on line {last.line}")
      }

      logs[load_count - 1].kilograms += log.kilograms
    } else {
      logs.swap(load_count, index)
      load_count += 1
    }
  }

  logs.truncate(load_count)
  logs
}

pub fn parse_waiting(text: Str, trails: [Trail]) -> List<WaitingLog> {
  claim if succeeds {
    every log in result { trails.any(trail => trail.name == log.trail) }
  }

  // Each row gives one log, with that row's label and weight.
  claim if succeeds {
    result.size == numbered_rows<WaitingRow>(text).size
      and every i, (line, row) in numbered_rows<WaitingRow>(text) {
        result[i].label == row.log
          and result[i].kilograms == weigh(line, row.wood, row.length_m, row.diameter_cm)
      }
  }

  names = TrailNames.of(trails)
  var logs = List<WaitingLog>(), seen = Set<(Text, Text)>()
  for (line, row) in numbered_rows<WaitingRow>(text) {
    trail = names.find(line, row.trail).name

    // With two logs of one name, the heavy one could be hitched in place of the light one.
    if not seen.add((trail, name_key(row.log))) {
      fail Mistake.on_line(line, "the log {row.log} is listed twice for {trail}")
    }

    kilograms = weigh(line, row.wood, row.length_m, row.diameter_cm)
    logs.push(WaitingLog { label: row.log, trail, kilograms })
  }

  logs
}

fn is_same_load(a: HaulNote, b: HaulNote) -> Bool {
  a.from == b.from and a.to == b.to and a.route == b.route
}

fn note_for_log(line: Int, row: HaulRow, names: TrailNames) -> HaulNote {
  from = row.date.at(parse_clock(line, row.from))
  to = row.date.at(parse_clock(line, row.to))
  if to < from { fail Mistake.on_line(line, "the haul ends before it starts") }
  (route, trail_m) = names.route(line, row.trail, row.ground)
  HaulNote {
    line,
    from,
    to,
    route,
    trail_m,
    kilograms: weigh(line, row.wood, row.length_m, row.diameter_cm),
  }
}

// People write 8:05 as often as 08:05.
fn parse_clock(line: Int, text: Str) -> time.TimeOfDay {
  parsed = time.TimeOfDay.parse(text) else time.TimeOfDay.parse("0{text}")
  parsed else fail Mistake.on_line(line, "expected a time such as 08:05, but got \"{text}\"")
}

fn weigh(line: Int, wood: Str, length: Meters, diameter: Centimeters) -> Kilograms {
  density = timber.density_of(wood) else fail Mistake.on_line(
    line,
    "{wood} isn't a known wood, or a density from 100 to 2000 kg/m³",
  )

  timber.weight(density, length, diameter)
}

// Names with the same key are one name. Romanian keyboards type ș and ț with a comma or a cedilla.
// Unicode's key is in lower case, and has joined each letter to an accent that was typed after it.
fn name_key(name: Str) -> Text { unicode.name_key(name).replace("ş", "ș").replace("ţ", "ț") }

pub type TrailNames { by_key: Map<Text, Trail> }

pub fn TrailNames.of(trails: [Trail]) -> TrailNames {
  claim every _, found in result.by_key { trails.any(trail => trail.name == found.name) }

  TrailNames { by_key: Map.of(trails, trail => (name_key(trail.name), trail)) }
}

fn TrailNames.find(self, line: Int, typed: Str) -> Trail {
  @by_key.get(name_key(typed))
    else fail Mistake.on_line(line, "the trail {typed} isn't in trails.csv")
}

// Also returns the trail's length.
pub fn TrailNames.route(self, line: Int, trail: Str, ground: Str) -> (Frozen<Route>, TrailMeters) {
  found = @find(line, trail)
  (Frozen.of(Route { trail: found.name, ground: name_key(ground) }), found.length_m)
}

const filler = ascii_set(" \t,;")

// `line` has no line ending.
pub fn is_empty_row(line: [u8]) -> Bool { line.all(byte => filler.has(byte)) }

// A Romanian spreadsheet puts semicolons between cells, and writes 4,5 for 4.5.
fn numbered_rows<T: csv.Csv + Owned>(text: Str) -> List<(Int, T)> {
  // The reader skips a line with nothing on it, but still counts it.
  lines = text.lines().map(line => if is_empty_row(line) { line[..0] } else { line })

  // A quote that's typed for "the same" would swallow the rows up to the next one.
  if lines.find_where(line => breaks_in_a_cell(line)) is some(index) {
    fail Mistake.on_line(
      index + 1,
      "a quote isn't closed before a line break. Look for a stray quote",
    )
  }

  // With LF alone, a stray CR at the end of a line would pass for part of its ending.
  cleaned = lines.join("\r\n")
  separator = csv.guess_separator(lines.filter(line => not line.is_empty()).join("\r\n"))
  options = csv.RecordOptions {
    trim_cells: true,
    decimal_mark: if separator == ';' { :comma } else { :point },
  }

  var rows = List<(Int, T)>()
  {
    var reader = csv.named_reader(cleaned, separator)
    reader.rename_columns(name => name.trim().lower_ascii())

    // If the header were missing, a file's only row would be taken for it, and be lost.
    for column in csv.column_names<T>() {
      if not reader.names.has(column) {
        fail Mistake.on_line(reader.line, "there's no column called {column}")
      }
    }

    while reader.next() {
      if reader.row.all(cell => cell.is_blank()) { continue }
      rows.push((reader.line, reader.decode<T>(options)))
    }
  } catch failure {
    fail match failure {
      Mistake(found) => found
      csv.ParseError(e) => Mistake { message: "{e}" }
      csv.RecordError(e) => Mistake { message: "{e}" }
    }
  }

  rows
}

// Whether a quoted cell goes on past the end of this line, or past a lone CR. Any separator may
// come before the cell, since a stray quote can spoil the guess of which one its file has.
fn breaks_in_a_cell(line: Str) -> Bool {
  if line.count("\"") % 2 == 0 and not line.has('\r') { return false }
  with_commas = line.replace(";", ",").replace("\t", ",").replace("|", ",")
  rows = csv.rows(with_commas, ',') catch e { return e.kind is :unclosed_quote }
  rows.any(cells => cells.any(cell => cell.has('\r')))
}
