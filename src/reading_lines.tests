import sim
import ./samples

// Returns the number of lines.
fn decode_all(text: [u8], edit readings: List<Reading>, room: Size = 1000) -> Int {
  var out = List.filled(room, i16(0)), at: Size = 0, line_count = 0
  while at < text.size {
    done = decode(text, at, edit out) catch bad { fail BadReading { line: line_count + bad.line } }
    readings.extend(out[..done.count])
    line_count += done.lines
    at = done.end
  }

  line_count
}

fn decoded(text: [u8]) -> List<Reading> {
  var readings = List<Reading>()
  _ = decode_all(text, edit readings)
  readings
}

test "the lanes decode every reading but the very lowest by themselves" {
  ending = each("\n", "\r\n")
  numbers = List.filled_by(2 * 32_767 + 1, index => i16(index - 32_767))
  text = "0\n0\n0\n{numbers.map(number => "{number}{ending}").join("")}{"0\n".repeat(32)}"
  var values = List.filled(numbers.size + 2 * row_room, i16(0))
  expect decode_rows(text, lead, edit values).count >= numbers.size
  expect values[..numbers.size] == numbers
}

test "an unusual line in a row is still read" {
  (line, reading) = each(("-32768", -32_768), ("0000000012", 12), (" 7", 7), ("+7", 7), ("\n5", 5))
  padding = " ".repeat(each(0, unusual_run))
  around = "10\n".repeat(200)
  expect decoded("{around}{line}{padding}\n{around}")[199..202] == [10, i16(reading), 10]
}

test "spaces, blank lines and a missing last newline are fine" {
  expect decoded(" 12 \r\n\n+7\n000000003\n-4") == [12, 7, 3, -4]
}

test "a bad line is refused by its number, in a row or after the last one" {
  bad = each(
    "32768",
    "-32769",
    "100012",
    "65537",
    "1-2",
    "1.5",
    "1 2",
    "-",
    "--1",
    "1:",
    "/1",
    "1\r2",
    "é",
  )
  before = each(0, 21, 70, 172, 173)
  text = "{"10\n".repeat(before)}{bad}\n{"10\n".repeat(each(0, 40, 200))}"
  expect decoded(text) fails BadReading { line: before + 1 }
}

test "damaged text decodes as it does in the plain version" (
  numbers: List<i16>,
  damage: List<(u16, u8)>,
) {
  var text = numbers.map(number => "{number}\n-3\r\n1200\n").join("").into_bytes()
  text.extend("0\n".repeat(256))
  for (at, byte) in damage.first_items(2) { text[Int(at) % text.size] = byte }

  var fast = List<Reading>(), slow = List<Reading>()
  room = sim.one_of([row_room, 1000])
  fast_lines = decode_all(text, edit fast, room) catch bad { -bad.line }
  plain_lines = samples.plain_decode(text, edit slow) catch bad { -bad.line }
  expect fast_lines == plain_lines

  // A call that fails doesn't say how many readings it had stored.
  expect if plain_lines < 0 { slow.starts_with(fast) } else { fast == slow }
}

test "a line is read or refused wherever it falls in a row" {
  line = each("-32767\r", "32768", "123456", "1\r2", "1-2", "-", "-\r", "\r", "5\r\r", "")
  shift = each(0..stride)
  text =
    "0\n0\n0\n{"0\n".repeat(20 + shift / 2)}{"1".repeat(1 + shift % 2)}\n{line}\n{"7\n".repeat(40)}"
  var slow = List<Reading>()
  _ = samples.plain_decode(text, edit slow) catch bad {
    expect decoded(text) fails bad
    return
  }

  expect decoded(text) == slow
}
