import random

// Decodes what follows a first line.
fn decoded(lines: Str) -> List<Reading> {
  var out = List.filled(lines.size, i16(0))
  done = decode("100\n{lines}", 4, edit out)
  copy out[..done.count]
}

test "each layout has a slot of its own" {
  expect all_layouts().size == 520
  expect all_layouts().all(newlines => layouts.newlines[slot_of(newlines)] == newlines)
}

test "every number of three or four digits is decoded here, in any order" {
  var numbers = List.filled_by(9900, index => i16(100 + index))
  if each(false, true) {
    for _ in 0..9 { numbers.extend(copy numbers[..900]) }
    var rng = random.new(1)
    rng.shuffle(edit numbers)
  }

  found = decoded(numbers.map(number => "{number}\n").join(""))
  expect found.size > numbers.size - 16 and numbers.starts_with(found)
}

test "it stops before any other line, wherever that falls in a row" {
  line = each("", "1", "99", "10000", "-99", "-999", "999\r", "12:4", "1/3", "é1")
  (long, short) = (each(0..4), each(0..30))
  before = "{"1000\n".repeat(long)}{"100\n".repeat(short)}"
  expect decoded("{before}{line}\n{"100\n".repeat(20)}").size <= long + short
  expect decoded("{"1000\n".repeat(short)}{line}\n{"1000\n".repeat(20)}").size <= short
}
