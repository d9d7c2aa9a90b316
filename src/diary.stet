// Reads a diary's folder. No other module touches files.
import cores
import io
import time
import ./latest_hauls
import ./limits { Limits }
import ./matcher { Matcher, Matches }
import ./mistake { Mistake }
import ./note_files
import ./notes { HaulNote, Trail, WaitingLog }
import ./pulls { Pull }
import ./recording { Header }
import ./scanner { Scanned, Scanner }
import ./simple_hauls { SimpleReader }
import ./workload { Day, Workload }

pub type Diary {
  pub readonly limits: Limits,
  pub readonly trails: List<Trail>,
  pub readonly waiting: List<WaitingLog>,
  pub readonly days: List<Day>,  // In order of time.
  pub readonly matches: Matches,
}
  claim notes.each_has_one_trail(@waiting, @trails) and latest_hauls.is_in_order(@matches.hauls)

pub fn load(folder: Path) -> Diary {
  Written { horse, trails, haul_notes, waiting } = read_written(folder, keeps_hauls: true)
  (worked, matched) = fold_recordings(
    folder,
    horse,
    none,
    (Workload(), Matcher(haul_notes)),
    (edit sums, take recorded) => {
      sums.0.add(recorded.pulls)
      sums.1.add(recorded)
    },
  )

  Diary { limits: horse, trails, waiting, days: worked.days(), matches: matched.finish() }
}

// The pulls that start on one day, in order of time, and the limits that they were measured by. It
// checks the whole diary, as `load` does.
pub fn load_pulls(folder: Path, day: time.Date) -> (List<Pull>, Limits) {
  horse = read_written(folder, keeps_hauls: false).horse
  var found = fold_recordings(folder, horse, day, List<Pull>(), (edit so_far, take recorded) => {
    so_far.append(take recorded.pulls)
  })

  found.sort_by(pull => pull.start)
  (found, horse)
}

// What the owner has written down.
type Written {
  horse: Limits,
  trails: List<Trail>,
  haul_notes: List<HaulNote>,
  waiting: List<WaitingLog>,
}
  claim notes.are_in_order(@haul_notes) and notes.each_has_one_trail(@waiting, @trails)

// Without `keeps_hauls`, they're all checked, but `haul_notes` may be empty.
fn read_written(folder: Path, keeps_hauls: Bool) -> Written {
  horse = parse_file(folder, "horse.txt", text => limits.parse(text))
  trails = parse_file(folder, "trails.csv", text => note_files.parse_trails(text))
  can_skip_hauls = not keeps_hauls and passes_quick_check(folder, trails)
  haul_notes = if can_skip_hauls { List<HaulNote>() } else { read_hauls(folder, trails) }
  waiting = parse_file(folder, "waiting.csv", text => note_files.parse_waiting(text, trails))
  Written { horse, trails, haul_notes, waiting }
}

fn read_hauls(folder: Path, trails: [Trail]) -> List<HaulNote> {
  claim if succeeds { notes.are_in_order(result) }

  read_simple_hauls(folder, trails)
    else parse_file(folder, "hauls.csv", text => note_files.parse_hauls(text, trails))
}

// Returns none if anything is unusual or wrong. Reading the file whole then says what, if anything.
fn read_simple_hauls(folder: Path, trails: [Trail]) -> List<HaulNote>? {
  claim if result is some(haul_notes) { notes.are_in_order(haul_notes) }

  {
    file = io.open("{folder}/hauls.csv")
    var reader = SimpleReader(trails)
    reader.reserve_for(file.size())
    file.fail_if_changed(() => file.each_line(line => reader.add(line)))
    reader.finish()
  } catch _ {
    none
  }
}

// Checks hauls.csv while holding just two rows at a time. That only works for a simple file whose
// rows are in order of time, so one that doesn't pass may still be right.
fn passes_quick_check(folder: Path, trails: [Trail]) -> Bool {
  {
    file = io.open("{folder}/hauls.csv")
    var reader = SimpleReader(trails)
    file.fail_if_changed(() => file.each_line(line => {
      reader.add(line)
      reader.forget_earlier_rows()
    }))

    _ = reader.finish()
    true
  } catch _ {
    false
  }
}

fn parse_file<T: Owned>(folder: Path, name: Str, parse: fn(Str) -> T fails Mistake) -> T {
  contents = io.read("{folder}/{name}")
  text = contents.utf8() else fail Mistake { message: "it must be saved as UTF-8" }.in_file(name)
  parse(text) catch found { fail found.in_file(name) }
}

// Scans the recordings on all cores, and passes each to `add`, so that its pulls needn't be kept.
fn fold_recordings<S: Owned>(
  folder: Path,
  horse: Limits,
  only_day: time.Date?,
  take initial: S,
  add: concurrent fn(edit S, take Scanned),
) -> S {
  // Computers leave hidden files on a gauge's memory card.
  names = io.list_names("{folder}/readings").filter(name => not name.starts_with("."))
  (total, times) = cores.fold(
    names,
    :in_order,
    (initial, List<(Moment, Moment)>()),
    name => scan_file(folder, name, horse, only_day),
    (edit so_far, take recorded) => {
      so_far.1.push((recorded.start, recorded.end))
      add(edit so_far.0, recorded)
    },
  )

  refuse_overlaps(names, times)
  total
}

// A recording that was copied twice would otherwise double the day's workload.
fn refuse_overlaps(names: [Text], times: [(Moment, Moment)]) {
  claim if succeeds and times.all(((start, end)) => start <= end) {
    every j in 0..times.size {
      every i in 0..j { times[i].1 <= times[j].0 or times[j].1 <= times[i].0 }
    }
  }

  in_order = times.sorted_indexes((a, b) => a < b)
  for index in 1..in_order.size {
    invariant if times.all(((start, end)) => start <= end) {
      every j in 0..min(index, in_order.size) {
        every i in 0..j { times[in_order[i]].1 <= times[in_order[j]].0 }
      }
    }

    (earlier, later) = (in_order[index - 1], in_order[index])
    if times[later].0 < times[earlier].1 {
      message = "it starts before readings/{names[earlier]} ends"
      fail Mistake { message }.in_file("readings/{names[later]}")
    }
  }
}

fn scan_file(folder: Path, name: Str, horse: Limits, only_day: time.Date?) -> Scanned {
  var pieces = Pieces.open("{folder}/readings/{name}")
  scan(edit pieces, horse, only_day) catch Mistake(found) { fail found.in_file("readings/{name}") }
}

fn scan(edit pieces: Pieces, horse: Limits, only_day: time.Date?) -> Scanned {
  proved require pieces.offset == 0 and pieces.from == 0 and pieces.to == 0
  claim never uses files except [files.read]
  claim every contents: List<u8> {
    if succeeds and io.holds((old pieces).file.name, contents) {
      (old pieces).size <= contents.size
        and is_scan_of_file(result, contents[..(old pieces).size], horse, only_day)
    }
  }

  spec name = pieces.file.name
  while not pieces.is_last() and not pieces.text().has('\n') {
    invariant pieces.file.name == name
      and pieces.size == (old pieces).size
      and pieces.from == 0
      and pieces.offset == pieces.to
      and pieces.is_in_range()
    invariant every contents: List<u8> {
      if io.holds(name, contents) { pieces.shows(contents) }
    }

    pieces.read_more()
  }

  (first_line, _) = pieces.text().cut('\n')
  spec heading = first_line
  var gauge = Scanner(first_line, horse, only_day)
  pieces.from = min(first_line.size + 1, pieces.to)
  spec body = pieces.from
  while not pieces.is_last() {
    invariant gauge.is_ready()
      and gauge.horse == horse
      and gauge.only_day == only_day
      and gauge.header == Header.parse(heading)
    invariant every contents: List<u8> {
      if io.holds(name, contents) {
        pieces.shows(contents)
          and body <= pieces.used()
          and gauge.text == contents[body..pieces.used()]
          and heading == contents[..contents.first_items(pieces.size).find_or_end('\n')]
          and body == min(heading.size + 1, pieces.size)
      }
    }

    pieces.from += gauge.add(pieces.text())
    pieces.read_more()
  }

  gauge.finish(pieces.text())
}

spec fn is_scan_of_file(
  scanned: Scanned,
  contents: [u8],
  horse: Limits,
  only_day: time.Date?,
) -> Bool {
  end = contents.find_or_end('\n')
  body = contents[min(end + 1, contents.size)..]
  Header.parse(contents[..end]) returns header and scanned.is_scan_of(body, header, horse, only_day)
}

// This is four times what an io.Reader takes at once, and still stays in a core's own cache.
const piece_size = 1 << 18

// A file that's being read, and the part of its text that hasn't been used yet.
type Pieces {
  file: io.File,
  size: Size,  // This is as it was when it was opened, since the gauge may still be adding to it.
  offset: Size = 0,
  buffer: List<u8> = [],
  from: Size = 0,
  to: Size = 0,
}

spec fn Pieces.is_in_range(self) -> Bool {
  @from <= @to <= @buffer.size and @to - @from <= @offset <= @size
}

spec fn Pieces.used(self) -> Int { @offset - (@to - @from) }

spec fn Pieces.shows(self, contents: [u8]) -> Bool {
  @is_in_range() and @offset <= contents.size and @buffer[@from..@to] == contents[@used()..@offset]
}

fn Pieces.open(path: Path) -> Pieces {
  file = io.open(path)
  stat = file.stat()
  if stat.kind is :folder { fail file.error(:is_folder) }
  Pieces { file, size: stat.size }
}

fn Pieces.is_last(self) -> Bool { @offset == @size }

fn Pieces.text(self) -> [u8] { @buffer[@from..@to] }

fn Pieces.read_more(edit self) {
  unused = @to - @from
  @buffer.copy_items(@from, 0, unused)

  // Doubling keeps a very long line from being searched over and over.
  wanted = min(max(piece_size, unused), @size - @offset)

  // The spare room saves growing it again for a few unused lines.
  if unused + wanted > @buffer.size { @buffer.grow_to(unused + wanted + 1024, 0) }
  got = @file.read_at(@offset, edit @buffer[unused..unused + wanted])
  if got < wanted { fail @file.error(:busy) }  // The file has become shorter.

  (@from, @to) = (0, unused + got)
  @offset += got
}
