// Lemmas for the decoders, which store the numbers that end in each row.
import ../force { Reading }
import ../lines { decodes_as, starts_a_line }
import ./usual_lines {
  are_numbers, are_usual, ends_a_number, is_usual_at, line_so_far, number_before, numbers_ending,
  numbers_join, usual_lines_decode,
}

// The bytes from `start` to `at` are usual, and these are the numbers that ended among them.
pub spec fn is_read_to(text: [u8], start: Int, at: Int, readings: [Reading]) -> Bool {
  1 <= start <= at <= text.size
    and text[start - 1] == '\n'
    and are_usual(text, start, at)
    and are_numbers(readings, numbers_ending(text, start, at))
}

// How many of the bits below `k` are set.
pub spec fn rank(bits: u64, k: Int) -> Int {
  decreases k
  claim 0 <= result <= max(k, 0)

  if k <= 0 { 0 } else { rank(bits, k - 1) + Int(has_bit(bits, k - 1)) }
}

pub proof fn rank_grows(bits: u64, k: Int, later: Int) {
  require 0 <= k < later
  claim rank(bits, k) + Int(has_bit(bits, k)) <= rank(bits, later)

  if k + 1 < later { rank_grows(bits, k, later - 1) }
}

pub proof fn rank_counts_ones(bits: u64, k: Int) {
  require 0 <= k < 64
  claim rank(bits, k) == (bits & ((u64(1) << k) - 1)).count_ones()

  if k == 0 { return }
  rank_counts_ones(bits, k - 1)
  one_more_bit(bits, k - 1)
}

proof fn one_more_bit(bits: u64, k: Int) {
  require 0 <= k < 63
  claim (bits & ((u64(1) << (k + 1)) - 1)).count_ones()
    == (bits & ((u64(1) << k) - 1)).count_ones() + Int(has_bit(bits, k))
}

pub proof fn rank_splits(bits: u64, from: Int, part: u64, k: Int) {
  require 0 <= from, 0 <= k, every j in 0..k { has_bit(part, j) == has_bit(bits, from + j) }
  claim rank(bits, from + k) == rank(bits, from) + rank(part, k)

  if k > 0 { rank_splits(bits, from, part, k - 1) }
}

// `ends` has a bit for each of `size` bytes from `at`, and `values` are their numbers.
pub spec fn are_numbers_at(text: [u8], at: Int, size: Int, ends: u64, values: [Reading]) -> Bool {
  values.size == rank(ends, size) and every k in 0..size {
    has_bit(ends, k) == ends_a_number(text, at + k)
      and if has_bit(ends, k) {
        rank(ends, k) < values.size and Int(values[rank(ends, k)]) == number_before(text, at + k)
      }
  }
}

proof fn numbers_are_in_order(
  text: [u8],
  at: Int,
  size: Int,
  ends: u64,
  values: [Reading],
  k: Int,
) {
  require 0 <= k <= size, are_numbers_at(text, at, size, ends, values)
  claim rank(ends, k) <= values.size
    and are_numbers(values[..rank(ends, k)], numbers_ending(text, at, at + k))

  if k > 0 { numbers_are_in_order(text, at, size, ends, values, k - 1) }
}

pub proof fn row_is_read(
  text: [u8],
  start: Int,
  at: Int,
  size: Int,
  ends: u64,
  earlier: [Reading],
  values: [Reading],
) {
  require is_read_to(text, start, at, earlier), 0 <= size <= text.size - at
  require are_usual(text, at, at + size), are_numbers_at(text, at, size, ends, values)
  claim is_read_to(text, start, at + size, earlier + values)

  numbers_are_in_order(text, at, size, ends, values, size)
  numbers_join(text, start, at, at + size)
}

// Rows may stop partway through a line, whose number hasn't been stored unless its CR has come.
pub proof fn read_lines_decode(text: [u8], start: Int, at: Int, end: Int, readings: [Reading]) {
  require is_read_to(text, start, at, readings)
  require if text[at - 1] == '\r' {
    is_usual_at(text, at) and end == at + 1
  } else {
    1 <= end <= at and text[end - 1] == '\n' and every i in end..at { text[i] != '\n' }
  }

  claim start <= end
    and starts_a_line(text, end)
    and decodes_as(text[start..end], readings.size, readings)
  claim (end == start) == readings.is_empty()

  if end < at {
    line_so_far(text, end, at)
    numbers_join(text, start, end, at)
  }

  usual_lines_decode(text, start, end, readings)
}
