// One file from the gauge: a header such as "2027-01-06 08:00:00 50 Hz", and then the readings.
import streams
import system
import time
import ./force { Reading }
import ./mistake { Mistake }
import ./reading_lines

// Readings in a second. At the highest rate, a reading still lasts for a Duration's smallest step.
pub type Rate = Int where 1 <= it <= 1_000_000

// Every Moment in the diary is the logger's own clock time, treated as if it were UTC.
pub data Recording { start: Moment, rate: Rate, readings: List<Reading> }

pub fn Recording.duration_of(self, reading_count: Int) -> Duration { 1s * reading_count / @rate }

pub fn Recording.time_at(self, position: Size) -> Moment { @start + @duration_of(position) }

pub fn Recording.end(self) -> Moment { @time_at(@readings.size) }

// Only this much text is held at once, so that it's still in the cache when it's decoded.
const batch_bytes = 1 << 16

// `next_chunk` returns the file's next bytes, or none at its end.
pub fn read<E>(next_chunk: fn() -> List<u8>? fails E) -> Recording {
  var batches = streams.LineReader.new_batching(system.no_limit, batch_bytes)
  if not next_batch(edit batches, next_chunk) { fail bad_header() }

  (header, rest) = batches.line_with_ending().cut('\n')
  var recording = parse_header(header) else fail bad_header()
  var line_count = 1
  if rest is some(lines) { recording.add_lines(lines, edit line_count) }
  while next_batch(edit batches, next_chunk) {
    recording.add_lines(batches.line_with_ending(), edit line_count)
  }

  recording
}

fn next_batch<E>(edit batches: streams.LineReader, next_chunk: fn() -> List<u8>? fails E) -> Bool {
  batches.next(next_chunk) catch streams.LineTooLong(_) { panic("lines were given no limit") }
}

fn Recording.add_lines(edit self, lines: [u8], edit line_count: Int) {
  var at: Size = 0, out = [i16(0); 4096]
  while at < lines.size {
    decoded = reading_lines.decode(lines, at, edit out) catch bad {
      fail Mistake.on_line(line_count + bad.line, "expected whole newtons, from -32768 to 32767")
    }

    @readings.extend(out[..decoded.count])
    line_count += decoded.lines
    at = decoded.end
  }
}

fn parse_header(line: [u8]) -> Recording? {
  text = try line.utf8()
  [day, clock, rate, "Hz"] = text.trim_prefix("\u{feff}").words().list() else return none
  date = try time.Date.parse(day)
  start = date.at(try time.TimeOfDay.parse(clock))
  Recording { start, rate: try Rate.of(try rate.to_int()), readings: [] }
}

fn bad_header() -> Mistake {
  Mistake.on_line(1, "expected the start and the rate, as in 2027-01-06 08:00:00 50 Hz")
}
