// Turns the rows of trails.csv, hauls.csv and waiting.csv into notes.
import csv
import time
import ./csv_rows { numbered_rows }
import ./mistake { Mistake }
import ./naming { TrailNames, name_key, route_on }
import ./notes { HaulNote, Trail, TrailMeters, WaitingLog, are_in_order }
import ./timber { Centimeters, Kilograms, Meters }

type Name = Text where not it.is_blank(), "can't be blank"

data TrailRow { trail: Name, length_m: TrailMeters, ground: Name }
TrailRow is csv.Csv

data HaulRow {
  date: time.Date,
  from: Text,
  to: Text,
  trail: Name,
  ground: Name,
  wood: Name,
  length_m: Meters,
  diameter_cm: Centimeters,
}

HaulRow is csv.Csv

data WaitingRow { log: Name, trail: Name, wood: Name, length_m: Meters, diameter_cm: Centimeters }
WaitingRow is csv.Csv

pub fn parse_trails(text: Str) -> List<Trail> {
  claim if succeeds {
    every trail in result { result.count(other => other.name == trail.name) == 1 }
  }

  var trails = List<Trail>(), seen = Set<Text>()
  for (line, row) in numbered_rows<TrailRow>(text) {
    invariant every trail in trails { seen.has(name_key(trail.name)) }

    if not seen.add(name_key(row.trail)) {
      fail Mistake.on_line(line, "the trail {row.trail} is listed twice")
    }

    trails.push(Trail { name: row.trail, length_m: row.length_m, ground: name_key(row.ground) })
  }

  trails
}

// Each row is a log, and rows with the same times are one load. The result is in order of time.
pub fn parse_hauls(text: Str, trails: [Trail]) -> List<HaulNote> {
  names = TrailNames.of(trails)
  join_loads(numbered_rows<HaulRow>(text).map(((line, row)) => note_for_log(line, row, names)))
}

// Turns a note for each log into one for each load, in order of time.
pub fn join_loads(take logs: List<HaulNote>) -> List<HaulNote> {
  claim if succeeds { are_in_order(result) }

  if not logs.is_sorted_by(log => (log.from, log.to)) { logs.sort_by(log => (log.from, log.to)) }

  // The loads are gathered at the front of the same list.
  var load_count: Size = 0
  for index in 0..logs.size {
    // The logs that are still to come stay in order,
    invariant every j in index..logs.size {
      every i in index..j { logs[i].from <= logs[j].from }
    }

    // and none of them is earlier than the last load.
    invariant every j in index..logs.size {
      load_count == 0 or logs[load_count - 1].from <= logs[j].from
    }

    log = logs[index]
    if logs.get(load_count - 1) is some(last) and (log.from < last.to or log.from == last.from) {
      if not is_same_load(log, last) {
        fail Mistake.on_line(log.line, "this overlaps a different haul, on line {last.line}")
      }

      logs[load_count - 1].kilograms += log.kilograms
    } else {
      logs.swap(load_count, index)
      load_count += 1
    }
  }

  logs.truncate(load_count)
  logs
}

pub fn parse_waiting(text: Str, trails: [Trail]) -> List<WaitingLog> {
  claim if succeeds {
    every log in result { trails.any(trail => trail.name == log.trail) }
  }

  // Each row gives one log, with that row's label and weight.
  claim if succeeds {
    result.size == numbered_rows<WaitingRow>(text).size
      and every i, (line, row) in numbered_rows<WaitingRow>(text) {
        result[i].label == row.log
          and result[i].kilograms == weigh(line, row.wood, row.length_m, row.diameter_cm)
      }
  }

  names = TrailNames.of(trails)
  var logs = List<WaitingLog>(), seen = Set<(Text, Text)>()
  for (line, row) in numbered_rows<WaitingRow>(text) {
    trail = names.find(line, row.trail).name

    // With two logs of one name, the heavy one could be hitched in place of the light one.
    if not seen.add((trail, name_key(row.log))) {
      fail Mistake.on_line(line, "the log {row.log} is listed twice for {trail}")
    }

    kilograms = weigh(line, row.wood, row.length_m, row.diameter_cm)
    logs.push(WaitingLog { label: row.log, trail, kilograms })
  }

  logs
}

fn is_same_load(a: HaulNote, b: HaulNote) -> Bool {
  a.from == b.from and a.to == b.to and a.route == b.route
}

fn note_for_log(line: Int, row: HaulRow, names: TrailNames) -> HaulNote {
  from = row.date.at(parse_clock(line, row.from))
  to = row.date.at(parse_clock(line, row.to))
  if to < from { fail Mistake.on_line(line, "the haul ends before it starts") }
  trail = names.find(line, row.trail)
  HaulNote {
    line,
    from,
    to,
    route: route_on(trail, row.ground),
    trail_m: trail.length_m,
    kilograms: weigh(line, row.wood, row.length_m, row.diameter_cm),
  }
}

// People write 8:05 as often as 08:05.
fn parse_clock(line: Int, text: Str) -> time.TimeOfDay {
  parsed = time.TimeOfDay.parse(text) else time.TimeOfDay.parse("0{text}")
  parsed else fail Mistake.on_line(line, "expected a time such as 08:05, but got \"{text}\"")
}

fn weigh(line: Int, wood: Str, length: Meters, diameter: Centimeters) -> Kilograms {
  density = timber.density_of(wood) else fail Mistake.on_line(
    line,
    "{wood} isn't a known wood, or a density from 100 to 2000 kg/m³",
  )

  timber.weight(density, length, diameter)
}
