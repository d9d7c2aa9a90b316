// Reads a diary's folder. No other module touches files.
import cores
import io
import time
import ./limits { Limits }
import ./mistake { Mistake }
import ./notes { HaulNote, Trail, WaitingLog }
import ./pulls { Pull }
import ./scanner { Scanned, Scanner }

pub data Diary {
  limits: Limits,
  trails: List<Trail>,
  waiting: List<WaitingLog>,
  haul_notes: List<HaulNote>,  // In order of time.
  pulls: List<Pull>,           // In order of time.
}

// With `only_day`, everything is still checked, but other days' pulls are left out.
pub fn load(folder: Path, only_day: time.Date?) -> Diary {
  horse = parse_file(folder, "horse.txt", text => limits.parse(text))
  trails = parse_file(folder, "trails.csv", text => notes.parse_trails(text))
  haul_notes = parse_file(folder, "hauls.csv", text => notes.parse_hauls(text, trails))
  waiting = parse_file(folder, "waiting.csv", text => notes.parse_waiting(text, trails))
  Diary { limits: horse, trails, waiting, haul_notes, pulls: load_pulls(folder, horse, only_day) }
}

fn parse_file<T: Owned>(folder: Path, name: Str, parse: fn(Str) -> T fails Mistake) -> T {
  contents = io.read("{folder}/{name}")
  text = contents.utf8() else fail Mistake { message: "it must be saved as UTF-8" }.in_file(name)
  parse(text) catch found { fail found.in_file(name) }
}

fn load_pulls(folder: Path, horse: Limits, only_day: time.Date?) -> List<Pull> {
  // Computers leave hidden files on a gauge's memory card.
  names = io.list_names("{folder}/readings").filter(name => not name.starts_with("."))
  var files =
    cores.map(names, name => ("readings/{name}", scan_file(folder, name, horse, only_day)))
  files.sort_by(((_, file)) => (file.start, file.end))

  // A recording that was copied twice would otherwise double the day's workload.
  for index in 1..files.size {
    (earlier_name, earlier) = files[index - 1]
    (later_name, later) = files[index]
    if later.start < earlier.end {
      fail Mistake { message: "it starts before {earlier_name} ends" }.in_file(later_name)
    }
  }

  files.flat_map(((_, file)) => file.pulls)
}

fn scan_file(folder: Path, name: Str, horse: Limits, only_day: time.Date?) -> Scanned {
  var reader = io.reader("{folder}/readings/{name}")
  scan(edit reader, horse, only_day) catch Mistake(found) { fail found.in_file("readings/{name}") }
}

fn scan(edit reader: io.Reader, horse: Limits, only_day: time.Date?) -> Scanned {
  var gauge = Scanner(reader.read_until('\n') else [], horse, only_day)
  loop {
    // Doubling keeps a very long line from being searched over and over.
    wanted = 2 * reader.buffered().size + 1
    if reader.fill(wanted) < wanted { return gauge.finish(reader.buffered()) }
    reader.skip(gauge.add(reader.buffered()))
  }
}
