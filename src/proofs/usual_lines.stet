// Vector code sees a few neighboring bytes at a time, and not lines. These say what it can find out
// in that way, and show that it's enough to know what the lines mean.
import ../force { Reading }
import ../lines { decodes_as, reading_on, starts_a_line }

pub spec fn is_digit(byte: u8) -> Bool { '0' <= byte <= '9' }

pub spec fn is_digit_at(text: [u8], at: Int) -> Bool { 0 <= at < text.size and is_digit(text[at]) }

// A usual line has an optional minus, some digits and an optional CR.
pub spec fn may_follow(before: u8, byte: u8) -> Bool {
  (is_digit(byte) and (is_digit(before) or before == '\n' or before == '-'))
    or (byte == '\n' and (is_digit(before) or before == '\r'))
    or (byte == '-' and before == '\n')
    or (byte == '\r' and is_digit(before))
}

pub spec fn is_usual_at(text: [u8], at: Int) -> Bool {
  1 <= at < text.size and may_follow(text[at - 1], text[at])
}

pub spec fn are_usual(text: [u8], from: Int, to: Int) -> Bool {
  every at in from..to { is_usual_at(text, at) }
}

pub spec fn ends_a_number(text: [u8], at: Int) -> Bool {
  is_digit_at(text, at - 1) and not is_digit_at(text, at)
}

// The value of the digits that come just before `end`.
pub spec fn magnitude(text: [u8], end: Int) -> Int {
  decreases end
  claim result >= 0

  if is_digit_at(text, end - 1) {
    10 * magnitude(text, end - 1) + Int(text[end - 1]) - 48
  } else {
    0
  }
}

pub spec fn is_negative(text: [u8], end: Int) -> Bool {
  decreases end

  if is_digit_at(text, end - 1) { is_negative(text, end - 1) } else { text.get(end - 1) == '-' }
}

pub spec fn number_before(text: [u8], end: Int) -> Int {
  if is_negative(text, end) { -magnitude(text, end) } else { magnitude(text, end) }
}

// The numbers whose last digit is followed by a byte in `from..to`.
pub spec fn numbers_ending(text: [u8], from: Int, to: Int) -> List<Int> {
  decreases to - from

  if to <= from { return [] }
  earlier = numbers_ending(text, from, to - 1)
  if ends_a_number(text, to - 1) { earlier + [number_before(text, to - 1)] } else { earlier }
}

pub spec fn are_numbers(readings: [Reading], numbers: [Int]) -> Bool {
  readings.size == numbers.size and every i, reading in readings { Int(reading) == numbers[i] }
}

pub proof fn numbers_join(text: [u8], from: Int, at: Int, to: Int) {
  require from <= at <= to
  claim numbers_ending(text, from, to)
    == numbers_ending(text, from, at) + numbers_ending(text, at, to)
  decreases to - at

  if at < to { numbers_join(text, from, at, to - 1) }
}

pub proof fn no_numbers(text: [u8], from: Int, to: Int) {
  require every at in from..to { not ends_a_number(text, at) }
  claim numbers_ending(text, from, to) == []
  decreases to - from

  if from < to { no_numbers(text, from, to - 1) }
}

// A usual line that has begun has had no number's end yet, unless it has got as far as its CR.
pub proof fn line_so_far(text: [u8], start: Int, to: Int) {
  require 1 <= start < to <= text.size, text[start - 1] == '\n', are_usual(text, start, to)
  require every i in start..to { text[i] != '\n' }

  spec first = start + Int(text[start] == '-')
  spec end = to - Int(text[to - 1] == '\r')
  claim every i in first..end { is_digit(text[i]) }
  claim first < end or (to == first and end == to)
  claim numbers_ending(text, start, end) == []

  decreases to

  if start < to - 1 { line_so_far(text, start, to - 1) }
}

proof fn digits_are_read(text: [u8], first: Int, end: Int) {
  require 1 <= first <= end <= text.size, not is_digit(text[first - 1])
  require every i in first..end { is_digit(text[i]) }
  claim magnitude(text, end) == value_of_digits(text[first..end], 10)
  claim is_negative(text, end) == (text[first - 1] == '-')

  if first < end { digits_are_read(text, first, end - 1) }
}

proof fn usual_line_is_read(text: [u8], start: Int, to: Int) {
  require 1 <= start < to <= text.size, text[start - 1] == '\n', text[to - 1] == '\n'
  require are_usual(text, start, to), every i in start..to - 1 { text[i] != '\n' }
  claim parsed_int(text[start..to].trim()) is some(number)
    and numbers_ending(text, start, to) == [number]

  line_so_far(text, start, to - 1)
  first = start + Int(text[start] == '-')
  end = to - 1 - Int(text[to - 2] == '\r')
  digits_are_read(text, first, end)
}

// Usual lines each have a number, and no others.
pub proof fn usual_lines_decode(text: [u8], from: Int, to: Int, readings: [Reading]) {
  require 1 <= from <= to, starts_a_line(text, from), starts_a_line(text, to)
  require are_usual(text, from, to), are_numbers(readings, numbers_ending(text, from, to))
  claim decodes_as(text[from..to], readings.size, readings)
  claim readings.size == text[from..to].count(byte => byte == '\n')
  decreases to

  if from == to { return }

  start = from + 1 + (text[from..to - 1].find_last('\n') else -1)
  usual_line_is_read(text, start, to)
  numbers_join(text, from, start, to)
  count = readings.size - 1
  usual_lines_decode(text, from, start, readings[..count])
  prove reading_on(text[start..to]) == readings[count]
  prove text[start..to - 1].count(byte => byte == '\n') == 0
}
