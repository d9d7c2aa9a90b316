// Shows that a row's masks and shuffles find the numbers that end in it.
part of reading_lines

spec fn is_row_at(row: Row, text: [u8], at: Int) -> Bool {
  0 <= at and at + 64 <= text.size and every k in 0..64 { row[k] == text[at + k] }
}

spec fn are_masks_of(row: Row, digits: u64, minuses: u64) -> Bool {
  every k in 0..64 {
    has_bit(digits, k) == is_digit(row[k]) and has_bit(minuses, k) == (row[k] == '-')
  }
}

spec fn has_five_before(bits: u64, end: Int) -> Bool {
  has_bit(bits, end - 1)
    and has_bit(bits, end - 2)
    and has_bit(bits, end - 3)
    and has_bit(bits, end - 4)
    and has_bit(bits, end - 5)
}

spec fn is_usual_row(row: Row, digits: u64) -> Bool {
  every k in lead..64 {
    may_follow(row[k - 1], row[k]) and not (has_five_before(digits, k) and has_bit(digits, k - 6))
  }
}

spec fn is_sign_mask(negative: u64, digits: u64, minuses: u64) -> Bool {
  every k in 1..64 {
    if has_bit(digits, k) {
      has_bit(negative, k)
        == (has_bit(minuses, k - 1) or (has_bit(digits, k - 1) and has_bit(negative, k - 1)))
    }
  }
}

proof fn carry_marks_negatives(digits: u64, minuses: u64) {
  require every k in 0..64 { not (has_bit(digits, k) and has_bit(minuses, k)) }
  claim is_sign_mask(digits & ~(digits +% (minuses <<% 1)), digits, minuses) by bits
}

spec fn is_marked(byte: u8) -> Bool {
  byte == edge_mark
    or byte <= 9
    or negative_mark <= byte <= negative_mark + 9
    or byte == edge_mark + negative_mark
}

spec fn is_marking_of(marked: Row, row: Row, negative: u64) -> Bool {
  every k in 0..64 {
    is_marked(marked[k])
      and (marked[k] < edge_mark) == is_digit(row[k])
      and if is_digit(row[k]) {
        Int(marked[k] & 0x0f) == Int(row[k]) - 48
          and (marked[k] & negative_mark != 0) == has_bit(negative, k)
      }
  }
}

// The marked bytes up to a number's last digit, with the last first.
spec fn marked_value(
  ones: u8,
  tens: u8,
  hundreds: u8,
  thousands: u8,
  fifth: u8,
  has_five: Bool,
) -> Int {
  var size = 0
  if has_five and fifth < edge_mark { size = Int(fifth & 0x0f) }
  size = if thousands < edge_mark { 10 * size + Int(thousands & 0x0f) } else { 0 }
  size = if hundreds < edge_mark { 10 * size + Int(hundreds & 0x0f) } else { 0 }
  size = if tens < edge_mark { 10 * size + Int(tens & 0x0f) } else { 0 }
  size = if ones < edge_mark { 10 * size + Int(ones & 0x0f) } else { 0 }
  if ones & negative_mark != 0 { -size } else { size }
}

spec fn marked_back(marked: Row, last: u8, steps: u8) -> u8 { marked[Int((last -% steps) & 63)] }

spec fn value_at(marked: Row, last: u8, has_five: Bool) -> Int {
  marked_value(
    marked_back(marked, last, 0),
    marked_back(marked, last, 1),
    marked_back(marked, last, 2),
    marked_back(marked, last, 3),
    marked_back(marked, last, 4),
    has_five,
  )
}

spec fn byte_in(word: u64, k: Int) -> Int {
  require 0 <= k < 8

  Int((word >> (8 * k)) & 0xff)
}

// `word` has four marked bytes, and `digits` has those that come before its first edge.
spec fn are_digits_of(digits: Row, bytes: Row, edges: u32, at: Int) -> Bool {
  require 0 <= at <= 60

  one = bytes[at] < edge_mark
  two = one and bytes[at + 1] < edge_mark
  three = two and bytes[at + 2] < edge_mark
  four = three and bytes[at + 3] < edge_mark
  (edges == 0) == four
    and digits[at] == (if one { bytes[at] & 0x0f } else { 0 })
    and digits[at + 1] == (if two { bytes[at + 1] & 0x0f } else { 0 })
    and digits[at + 2] == (if three { bytes[at + 2] & 0x0f } else { 0 })
    and digits[at + 3] == (if four { bytes[at + 3] & 0x0f } else { 0 })
}

proof fn word_is_cut_at_its_edge(digits: Row, bytes: Row, at: Int) {
  require 0 <= at <= 60

  spec word = bytes.load_le32(at)
  spec edges = word & 0x8080_8080

  require is_marked(bytes[at]),
    is_marked(bytes[at + 1]),
    is_marked(bytes[at + 2]),
    is_marked(bytes[at + 3])
  require digits.load_le32(at) == word & (edges -% 1) & 0x0f0f_0f0f

  claim are_digits_of(digits, bytes, edges, at)
}

proof fn marked_number_is_read(
  text: [u8],
  at: Int,
  row: Row,
  digits: u64,
  minuses: u64,
  negative: u64,
  marked: Row,
  has_five: Bool,
  end: Int,
) {
  require is_row_at(row, text, at), are_masks_of(row, digits, minuses), is_usual_row(row, digits)
  require is_sign_mask(negative, digits, minuses), is_marking_of(marked, row, negative)
  require lead <= end < 64, has_bit(digits, end - 1), has_five or not has_five_before(digits, end)
  claim value_at(marked, u8(end - 1), has_five) == number_before(text, at + end)

  prove every steps in 0..5 {
    marked_back(marked, u8(end - 1), u8(steps)) == marked[end - 1 - steps]
  }

  prove every k in end - 6..end {
    is_digit_at(text, at + k) == has_bit(digits, k) and row[k] == text[at + k]
  }

  unfold usual_lines.magnitude(text, at + end) 6
  unfold usual_lines.is_negative(text, at + end) 6
  prove usual_lines.is_negative(text, at + end) == has_bit(negative, end - 1)
}

// The bit for a number's end is that of the byte after its last digit.
spec fn end_bits(digits: u64) -> u64 { ((digits <<% 1) & ~digits) >> lead }

spec fn are_apart(bits: u64) -> Bool {
  every k in 0..64 { not (has_bit(bits, k) and has_bit(bits, k + 1)) }
}

proof fn apart_bits_are_few(bits: u64, k: Int) {
  require 0 <= k <= 64, are_apart(bits)
  claim 2 * rank(bits, k) <= k + Int(has_bit(bits, k - 1))

  if k > 0 { apart_bits_are_few(bits, k - 1) }
}

spec fn are_ends_of(ends: Row, bits: u64, size: Int) -> Bool {
  every k in 0..size {
    if has_bit(bits, k) { rank(bits, k) < 64 and ends[rank(bits, k)] == k + lead - 1 }
  }
}

proof fn piece_is_listed(bits: u64, piece: Int, before: Row, after: Row) {
  require 0 <= piece < 5, are_apart(bits), are_ends_of(before, bits, 12 * piece)

  spec first = 12 * piece
  spec count = rank(bits, first)
  spec word =
    positions_of[Int((bits >> first) & 0xfff)] +% u64(first + lead - 1) * 0x0101_0101_0101_0101

  require count <= 56, every i in 0..count { after[i] == before[i] }
  require every i in 0..8 { after[count + i] == byte_in(word, i) }

  claim are_ends_of(after, bits, 12 * piece + 12)

  part = (bits >> first) & 0xfff
  prove every k in 0..12 { has_bit(part, k) == has_bit(bits, first + k) }
  positions = positions_of[Int(part)]
  prove are_positions_of(positions, part)
  prove every k in 0..first + 12 {
    if has_bit(bits, k) { rank(bits, k) < 64 and after[rank(bits, k)] == k + lead - 1 }
  } by {
    if k < first {
      row_lemmas.rank_grows(bits, k, first)
    } else {
      row_lemmas.rank_splits(bits, first, part, k - first)
      row_lemmas.rank_counts_ones(part, k - first)
      prove byte_in(positions, rank(part, k - first)) == k - first
      offset_is_added(positions, piece, rank(part, k - first))
    }
  }
}

proof fn offset_is_added(positions: u64, piece: Int, i: Int) {
  require 0 <= piece < 5, 0 <= i < 8, positions & 0xf0f0_f0f0_f0f0_f0f0 == 0

  spec word = positions +% u64(12 * piece + lead - 1) * 0x0101_0101_0101_0101
  claim byte_in(word, i) == byte_in(positions, i) + 12 * piece + lead - 1
}

proof fn row_is_decoded(
  text: [u8],
  start: Int,
  at: Int,
  row: Row,
  digits: u64,
  minuses: u64,
  negative: u64,
  marked: Row,
  ends: Row,
  earlier: [Reading],
  values: [Reading],
) {
  require is_read_to(text, start, at, earlier)
  require is_row_at(row, text, at - lead),
    are_masks_of(row, digits, minuses),
    is_usual_row(row, digits)
  require is_sign_mask(negative, digits, minuses), is_marking_of(marked, row, negative)
  require are_ends_of(ends, end_bits(digits), stride), values.size == rank(end_bits(digits), stride)
  require every i, value in values {
    value == value_at(marked, ends[i], runs_of_five(digits) != 0)
  }

  claim is_read_to(text, start, at + stride, earlier + values) and is_usual_at(text, at + stride)

  bits = end_bits(digits)

  prove every k in 0..stride {
    has_bit(bits, k) == usual_lines.ends_a_number(text, at + k)
      and if has_bit(bits, k) {
        rank(bits, k) < values.size and Int(values[rank(bits, k)]) == number_before(text, at + k)
      }
  } by {
    if has_bit(bits, k) {
      row_lemmas.rank_grows(bits, k, stride)
      marked_number_is_read(
        text,
        at - lead,
        row,
        digits,
        minuses,
        negative,
        marked,
        runs_of_five(digits) != 0,
        k + lead,
      )
    }
  }

  row_lemmas.row_is_read(text, start, at, stride, bits, earlier, values)
}

// `size` is how long the line at `at` is, without its newline.
proof fn next_line_is_read(
  text: [u8],
  start: Int,
  at: Int,
  size: Int,
  line_count: Int,
  readings: [Reading],
) {
  require 0 <= start <= at < text.size,
    starts_a_line(text, at),
    decodes_as(text[start..at], line_count, readings)
  require size == text[at..].find_or_end('\n')

  spec to = min(at + size + 1, text.size)
  spec line = text[at..to]
  claim line.trim() == text[at..at + size].trim() and (to == text.size or starts_a_line(text, to))
  claim if lines.is_bad(line) {
    is_first_bad_line(line_count + 1, text[start..])
  } else {
    decodes_as(text[start..to], line_count + 1, readings + line_lemmas.reading_if_any(line))
  }

  if lines.is_bad(line) {
    line_lemmas.bad_line_comes_first(text, at, to)
    line_lemmas.bad_line_follows_good_ones(text, start, at, line_count, readings, 1)
  } else {
    line_lemmas.decodings_join(
      text,
      start,
      at,
      to,
      line_count,
      readings,
      1,
      line_lemmas.reading_if_any(line),
    )
  }
}
