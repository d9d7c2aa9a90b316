// Reads a diary's folder. No other module touches files.
import cores
import io
import ./limits { Limits }
import ./mistake { Mistake }
import ./notes { HaulNote, Trail, WaitingLog }
import ./pulls { Pull }
import ./recording

pub data Diary {
  limits: Limits,
  trails: List<Trail>,
  waiting: List<WaitingLog>,
  haul_notes: List<HaulNote>,  // In order of time.
  pulls: List<Pull>,           // In order of time.
}

pub fn load(folder: Path) -> Diary {
  horse = parse_file(folder, "horse.txt", text => limits.parse(text))
  trails = parse_file(folder, "trails.csv", text => notes.parse_trails(text))
  haul_notes = parse_file(folder, "hauls.csv", text => notes.parse_hauls(text, trails))
  waiting = parse_file(folder, "waiting.csv", text => notes.parse_waiting(text, trails))
  Diary { limits: horse, trails, waiting, haul_notes, pulls: load_pulls(folder, horse) }
}

fn parse_file<T: Owned>(folder: Path, name: Str, parse: fn(Str) -> T fails Mistake) -> T {
  contents = io.read("{folder}/{name}")
  text = contents.utf8() else fail Mistake { message: "it must be saved as UTF-8" }.in_file(name)
  parse(text) catch found { fail found.in_file(name) }
}

// What's kept of a recording once its readings have been scanned.
type Scanned { name: Text, start: Moment, end: Moment, pulls: List<Pull> }

fn load_pulls(folder: Path, horse: Limits) -> List<Pull> {
  // Computers leave hidden files on a gauge's memory card.
  names = io.list_names("{folder}/readings").filter(name => not name.starts_with("."))
  var files = cores.map(names, name => scan_file(folder, name, horse))
  files.sort_by(file => (file.start, file.end))

  // A recording that was copied twice would otherwise double the day's workload.
  for index in 1..files.size {
    earlier = files[index - 1]
    later = files[index]
    if later.start < earlier.end {
      fail Mistake { message: "it starts before {earlier.name} ends" }.in_file(later.name)
    }
  }

  files.flat_map(file => file.pulls)
}

fn scan_file(folder: Path, file_name: Str, horse: Limits) -> Scanned {
  name = "readings/{file_name}"
  var reader = io.reader("{folder}/readings/{file_name}")
  recorded = recording.read(() => reader.next()) catch Mistake(found) { fail found.in_file(name) }
  Scanned { name, start: recorded.start, end: recorded.end(), pulls: pulls.find(recorded, horse) }
}
