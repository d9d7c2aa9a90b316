// How the reports write times, tables and sections.
import printf
import time
import unicode

// A time of day to the second, such as 08:04:31.
pub fn clock(moment: Moment) -> Text {
  now = time.time_of_day(moment)
  "{now.hour.zero_pad(2)}:{now.minute.zero_pad(2)}:{now.second.zero_pad(2)}"
}

// A time of day such as 07:30, from the minutes since some midnight.
pub fn hours_and_minutes(minutes: Int) -> Text {
  "{(minutes / 60 % 24).zero_pad(2)}:{(minutes % 60).zero_pad(2)}"
}

// A length of time to the nearest second, such as 45s, 2m05s or 1h02m05s.
pub fn length(duration: Duration) -> Text {
  seconds = (duration + 500ms).seconds()
  if seconds < 60 { return "{seconds}s" }
  ending = "{(seconds % 60).zero_pad(2)}s"
  minutes = seconds / 60
  if minutes < 60 {
    "{minutes}m{ending}"
  } else {
    "{minutes / 60}h{(minutes % 60).zero_pad(2)}m{ending}"
  }
}

// Time above a limit. It's rounded up, so that the briefest jolt still shows.
pub fn overload(duration: Duration) -> Text {
  if duration == 0s { return "-" }
  if duration >= 1m { return length(duration.round_up(1s)) }
  tenths = duration.round_up(100ms) / 100ms
  "{tenths / 10}.{tenths % 10}s"
}

// The first `text_columns` are aligned left, and the numbers after them are aligned right.
pub fn columns(
  take headings: List<Text>,
  take rows: List<List<Text>>,
  text_columns: Int = 1,
) -> List<Text> {
  alignments = List.filled_by(headings.size, column => {
    if column < text_columns { unicode.Align.left } else { unicode.Align.right }
  })

  rows.insert(0, headings)
  unicode.format_table(rows, alignments).lines().map(line => Text(line))
}

// The lines may hold names from the owner's notes.
pub fn section(title: Str, lines: [Text]) -> Text {
  var text = "{title}\n"
  text.reserve(lines.sum(line => line.size + "  \n".size))
  for line in lines {
    if not line.is_empty() { text.add("  {printf.replace_control_chars(line)}") }
    text.push('\n')
  }

  text
}

expect hours_and_minutes(1439) == "23:59"
expect hours_and_minutes(1440) == "00:00"
expect length(59.4s) == "59s"
expect length(59.5s) == "1m00s"
expect length(3725s) == "1h02m05s"
expect overload(0s) == "-"
expect overload(1us) == "0.1s"
expect overload(60.1s) == "1m01s"
