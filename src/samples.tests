// Inputs and plain versions that several modules' tests share.
import time
import ./force { Reading }
import ./limits { Limits, StretchSeconds }
import ./matcher { Matcher, Matches }
import ./notes { HaulNote, Route }
import ./reading_lines { BadReading }
import ./pulls { Pull }
import ./recording { Batch, Header }
import ./scanner { Scanned }

pub const sample_limits = """
  sustained_limit_n = 1500  # about 150 kgf
  peak_limit_n = 3000

  longest_pull_s = 60
  breather_s = 20
  rest_min = 2
  rest_percent = 150
  daily_pulling_min = 30
  workday_min = 240

  """

// These are the limits that example/horse.txt has to set.
pub const owners_limits = """
  sustained_limit_n = 1500
  peak_limit_n = 3200
  longest_pull_s = 90
  breather_s = 30
  rest_min = 4
  rest_percent = 150
  daily_pulling_min = 60
  workday_min = 300

  """

pub fn horse() -> Limits {
  limits.parse(sample_limits) catch _ { panic("the sample is valid") }
}

// Reads a time such as "2027-01-06 08:00:00".
pub fn moment(text: Str) -> Moment {
  time.parse("{text.replace(" ", "T")}Z") else panic("the sample is valid")
}

// Each step is a number of seconds, and the force during them.
pub fn recorded(steps: [(Int, Int)], rate: Size = 10) -> List<Reading> {
  steps.flat_map(((seconds, force)) => List.filled(rate * seconds, i16(force)))
}

pub fn recorded_pulls(
  start: Str,
  steps: [(Int, Int)],
  stretch_s: StretchSeconds? = none,
) -> List<Pull> {
  scanned(moment(start), steps, stretch_s).pulls
}

pub fn scanned(start: Moment, steps: [(Int, Int)], stretch_s: StretchSeconds? = none) -> Scanned {
  (header, readings) = (Header { start, rate: 10 }, recorded(steps))
  found = pulls.find(Batch { header, readings }, Limits { ..horse(), stretch_s })
  Scanned { start, end: header.time_at(readings.size), pulls: found }
}

// Matches the notes with one recording, which starts at 08:00.
pub fn matched(
  haul_notes: [HaulNote],
  steps: [(Int, Int)],
  stretch_s: StretchSeconds? = none,
) -> Matches {
  var matcher = Matcher(haul_notes)
  matcher.add(scanned(moment("2027-01-06 08:00:00"), steps, stretch_s))
  matcher.finish()
}

// A haul of 200 kg down a dry trail of 30 m, between two times such as "08:00".
pub fn noted(from: Str, to: Str) -> HaulNote {
  HaulNote {
    line: 2,
    from: moment("2027-01-06 {from}:00"),
    to: moment("2027-01-06 {to}:00"),
    route: Frozen.of(Route { trail: "Ridge", ground: "dry" }),
    trail_m: 30,
    kilograms: 200,
  }
}

// Appends a reading for each line that isn't blank, and returns the number of lines.
pub fn plain_decode(text: [u8], edit readings: List<Reading>) -> Int {
  lines = text.split_inclusive('\n')
  for index, line in lines {
    if line.trim().is_empty() { continue }
    if line.trim().to_int() is some(number) and -32_768 <= number <= 32_767 {
      readings.push(i16(number))
    } else {
      fail BadReading { line: index + 1 }
    }
  }

  lines.size
}
