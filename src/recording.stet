// One file from the gauge: a header such as "2027-01-06 08:00:00 50 Hz", and then the readings.
import time
import ./force { Reading }
import ./mistake { Mistake }

// Readings in a second. At the highest rate, a reading still lasts for a Duration's smallest step.
pub type Rate = Int where 1 <= it <= 1_000_000

// Times are exact for this many readings, which would fill a file of 500 GB. Far beyond it, a
// Duration or a Moment would be clamped.
pub const most_readings = 250_000_000_000

// Every Moment in the diary is the logger's own clock time, treated as if it were UTC.
// A date has four digits, so it's well short of the last Moment.
pub data Header { start: Moment, rate: Rate } where start.micros() <= 1 << 58

pub fn Header.parse(line: [u8]) -> Header { parse_header(line) else fail bad_header() }

// It's rounded down to a microsecond.
pub fn Header.duration_of(self, reading_count: Int) -> Duration {
  claim if 0 <= reading_count <= most_readings {
    result.micros() == 1_000_000 * reading_count / @rate
  }

  1s * reading_count / @rate
}

pub fn Header.time_at(self, position: Size) -> Moment {
  claim if position <= most_readings {
    result.micros() == @start.micros() + 1_000_000 * position / @rate
  }

  @start + @duration_of(position)
}

// A part of a recording, which follows its first `skipped` readings.
pub data Batch { header: Header, skipped: Size = 0, readings: [Reading] }

// `position` counts from the start of the batch.
pub fn Batch.time_at(self, position: Size) -> Moment { @header.time_at(@skipped + position) }

fn parse_header(line: [u8]) -> Header? {
  text = try line.utf8()
  [day, clock, rate, "Hz"] = text.trim_prefix("\u{feff}").words().list() else return none
  date = try time.Date.parse(day)
  Header { start: date.at(try time.TimeOfDay.parse(clock)), rate: try Rate.of(try rate.to_int()) }
}

fn bad_header() -> Mistake {
  Mistake.on_line(1, "expected the start and the rate, as in 2027-01-06 08:00:00 50 Hz")
}
