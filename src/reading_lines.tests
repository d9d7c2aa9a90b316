fn decoded(text: [u8]) -> List<Reading> {
  var readings = List<Reading>()
  _ = decode(text, edit readings)
  readings
}

test "the lanes decode every reading but the very lowest by themselves" {
  ending = each("", "\r")
  numbers = List.filled_by(2 * 32_767 + 1, index => i16(index - 32_767))
  words = numbers.map(number => "9999999\n{number}{ending}".bytes.last_items(8).load_be64(0))
  var values = List.filled(words.size, i16(0))
  expect decode_words(words, edit values)
  expect values == numbers
}

test "an unusual line in a window is still read" {
  (line, reading) = each(("-32768", -32_768), ("0000000012", 12), (" 7", 7), ("+7", 7), ("\n5", 5))
  padding = " ".repeat(each(0, window))
  around = "10\n".repeat(200)
  expect decoded("{around}{line}{padding}\n{around}")[199..202] == [10, i16(reading), 10]
}

test "spaces, blank lines and a missing last newline are fine" {
  expect decoded(" 12 \r\n\n+7\n000000003\n-4") == [12, 7, 3, -4]
}

test "a bad line is refused by its number, in a window or after the last one" {
  bad = each(
    "32768",
    "-32769",
    "100012",
    "65537",
    "1-2",
    "1.5",
    "1 2",
    "-",
    "--1",
    "1:",
    "/1",
    "1\r2",
    "é",
  )
  before = each(0, 21, 70, 172, 173)
  text = "{"10\n".repeat(before)}{bad}\n{"10\n".repeat(each(0, 40, 200))}"
  expect decoded(text) fails BadReading { line: before + 1 }
}

test "damaged text decodes as it does in the plain version" (
  numbers: List<i16>,
  damage: List<(u16, u8)>,
) {
  var text = numbers.map(number => "{number}\n-3\r\n1200\n").join("").into_bytes()
  text.extend("0\n".repeat(window / 2))
  for (at, byte) in damage.first_items(2) { text[Int(at) % text.size] = byte }

  var fast = List<Reading>(), plain = List<Reading>()
  fast_lines = decode(text, edit fast) catch bad { -bad.line }
  plain_lines = plain_decode(text, edit plain) catch bad { -bad.line }
  expect (fast_lines, fast) == (plain_lines, plain)
}
