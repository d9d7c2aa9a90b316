fn decoded(text: [u8]) -> List<Reading> {
  var readings = List<Reading>()
  _ = decode(text, edit readings)
  readings
}

test "the fast path decodes every reading that the gauge can give" {
  ending = each("", "\r")
  for number in -32_768..=32_767 {
    line = "{number}{ending}"
    word = "{line}\n99999999".bytes.load_le64(0)
    expect decode_word(word, line.size) == i16(number)
  }
}

test "spaces, blank lines and a missing last newline are fine" {
  expect decoded(" 12 \r\n\n+7\n000000003\n-4") == [12, 7, 3, -4]
}

test "a bad line is refused by its number, in a block or after the last one" {
  bad = each("32768", "-32769", "1.5", "1 2", "-", "--1", "1:", "/1", "1\r2", "é")
  before = each(0, 21, 70)
  text = "{"10\n".repeat(before)}{bad}\n{"10\n".repeat(each(0, 40))}"
  expect decoded(text) fails BadReading { line: before + 1 }
}

test "damaged text decodes as it does in the plain version" (
  numbers: List<i16>,
  damage: List<(u16, u8)>,
) {
  var text = numbers.map(number => "{number}\n-3\r\n1200\n").join("").into_bytes()
  text.extend("0\n".repeat(40))
  for (at, byte) in damage.first_items(2) { text[Int(at) % text.size] = byte }

  var fast = List<Reading>(), plain = List<Reading>()
  fast_lines = decode(text, edit fast) catch bad { -bad.line }
  plain_lines = plain_decode(text, edit plain) catch bad { -bad.line }
  expect (fast_lines, fast) == (plain_lines, plain)
}
