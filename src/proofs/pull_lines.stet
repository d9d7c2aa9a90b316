// Shows that each kind of row stores the numbers of its lines.
part of pull_lines

// A newline counts as a zero.
spec fn digit_at(text: [u8], at: Int) -> Int {
  if is_digit_at(text, at) { Int(text[at]) - 48 } else { 0 }
}

spec fn four_digits_before(text: [u8], end: Int) -> Int {
  digit_at(text, end - 1)
    + 10 * digit_at(text, end - 2)
    + 100 * digit_at(text, end - 3)
    + 1000 * digit_at(text, end - 4)
}

proof fn short_number_is_read(text: [u8], end: Int) {
  require is_digit_at(text, end - 1), is_digit_at(text, end - 2), is_digit_at(text, end - 3)
  require text.get(end - 4) == '\n' or (is_digit_at(text, end - 4) and text.get(end - 5) == '\n')
  claim number_before(text, end) == four_digits_before(text, end)
}

spec fn is_even_line(text: [u8], at: Int, digit_count: Int, reading: Reading) -> Bool {
  text.get(at + digit_count) == '\n'
    and is_digit_at(text, at)
    and is_digit_at(text, at + 1)
    and is_digit_at(text, at + 2)
    and is_digit_at(text, at + digit_count - 1)
    and reading == four_digits_before(text, at + digit_count)
}

proof fn even_line_is_read(
  text: [u8],
  start: Int,
  at: Int,
  digit_count: Int,
  earlier: [Reading],
  reading: Reading,
) {
  require 3 <= digit_count <= 4, is_read_to(text, start, at, earlier), text[at - 1] == '\n'
  require is_even_line(text, at, digit_count, reading)
  claim is_read_to(text, start, at + digit_count + 1, earlier + [reading])

  end = at + digit_count
  usual_lines.numbers_join(text, start, at, end)
}

proof fn even_lines_are_read(
  text: [u8],
  start: Int,
  at: Int,
  digit_count: Int,
  earlier: [Reading],
  values: [Reading],
) {
  require 3 <= digit_count <= 4, is_read_to(text, start, at, earlier), text[at - 1] == '\n'
  require every line, value in values {
    is_even_line(text, at + line * (digit_count + 1), digit_count, value)
  }

  spec end = at + values.size * (digit_count + 1)
  claim is_read_to(text, start, end, earlier + values) and text[end - 1] == '\n'

  last = values.size - 1
  if last < 0 { return }
  even_lines_are_read(text, start, at, digit_count, earlier, values[..last])
  even_line_is_read(
    text,
    start,
    at + last * (digit_count + 1),
    digit_count,
    earlier + values[..last],
    values[last],
  )
}

// Lines in this half have three or four digits.
spec fn is_layout(newlines: u64, places: [u8; 32]) -> Bool {
  ends = newlines >> lead
  rank(ends, half) <= 8 and rank(ends, half) == ends.count_ones() and every k in 0..half {
    (has_bit(newlines, k)
        or has_bit(newlines, k + 1)
        or has_bit(newlines, k + 2)
        or has_bit(newlines, k + 3)
        or has_bit(newlines, k + 4))
      and has_bit(ends, k) == has_bit(newlines, k + lead)
      and if has_bit(ends, k) {
        not (has_bit(newlines, k + 1) or has_bit(newlines, k + 2) or has_bit(newlines, k + 3))
          and rank(ends, k) < rank(ends, half)
          and every j in 0..4 { Int(places[4 * rank(ends, k) + j]) == k + 3 - j }
      }
  }
}

proof fn slot_has_a_layout(slot: Int, newlines: u64) {
  require 0 <= slot < 1 << slot_bits, layouts.newlines[slot] == newlines, newlines < 1 << half_span
  claim is_layout(newlines, layouts.places[slot])

  sound_layout_is_one(newlines, layouts.places[slot])
}

proof fn sound_layout_is_one(newlines: u64, places: [u8; 32]) {
  require newlines < 1 << half_span, is_sound_layout(newlines, places)
  claim is_layout(newlines, places)

  ends = newlines >> lead
  row_lemmas.rank_counts_ones(ends, half)
  prove ends & ((u64(1) << half) - 1) == ends
  prove every k in 0..half { has_bit(ends, k) == has_bit(newlines, k + lead) }
  prove every k in 0..half {
    has_bit(newlines, k)
      or has_bit(newlines, k + 1)
      or has_bit(newlines, k + 2)
      or has_bit(newlines, k + 3)
      or has_bit(newlines, k + 4)
  } by {
    window_has_bits(newlines, k)
  }

  prove every k in 0..half {
    if has_bit(ends, k) {
      not (has_bit(newlines, k + 1) or has_bit(newlines, k + 2) or has_bit(newlines, k + 3))
        and rank(ends, k) < rank(ends, half)
        and rank(ends, k) < 8
        and every j in 0..4 { Int(places[4 * rank(ends, k) + j]) == k + 3 - j }
    }
  } by {
    window_has_bits(newlines, k + 1)
    window_has_bits(newlines, k + 2)
    window_has_bits(newlines, k + 3)
    row_lemmas.rank_counts_ones(ends, k)
    row_lemmas.rank_grows(ends, k, half)
    prove has_places_of(places, rank(ends, k), k + lead)
  }

  prove every k in 0..half + 1 { rank(ends, k) <= 8 }
}

proof fn window_has_bits(bits: u64, k: Int) {
  require 0 <= k < half_span
  claim ((bits >> k) & 0x1f != 0)
    == (has_bit(bits, k)
      or has_bit(bits, k + 1)
      or has_bit(bits, k + 2)
      or has_bit(bits, k + 3)
      or has_bit(bits, k + 4))
  claim ((bits >> k) & 0x0e != 0)
    == (has_bit(bits, k + 1) or has_bit(bits, k + 2) or has_bit(bits, k + 3))
}

// The line that `at` is in has had at most four bytes, and no CR.
spec fn is_in_short_line(text: [u8], at: Int) -> Bool {
  text.get(at - 1) != '\r' and any i in at - 5..at { text.get(i) == '\n' }
}

spec fn is_half_at(text: [u8], at: Int, newlines: u64) -> Bool {
  0 <= at and at + half_span <= text.size and every k in 0..half_span {
    if has_bit(newlines, k) { text[at + k] == '\n' } else { is_digit_at(text, at + k) }
  }
}

// Each of the half's numbers has been worked out from the four bytes before its newline.
spec fn are_values_of(values: [Reading], text: [u8], at: Int, newlines: u64) -> Bool {
  ends = newlines >> lead
  values.size == rank(ends, half) and every k in 0..half {
    if has_bit(ends, k) {
      rank(ends, k) < values.size
        and values[rank(ends, k)] == four_digits_before(text, at + lead + k)
    }
  }
}

proof fn half_is_read(
  text: [u8],
  start: Int,
  at: Int,
  newlines: u64,
  places: [u8; 32],
  earlier: [Reading],
  values: [Reading],
) {
  require is_read_to(text, start, at + lead, earlier), is_in_short_line(text, at + lead)
  require is_half_at(text, at, newlines),
    is_layout(newlines, places),
    are_values_of(values, text, at, newlines)
  claim is_read_to(text, start, at + half_span, earlier + values)
    and is_in_short_line(text, at + half_span)

  ends = newlines >> lead
  prove every k in 0..half {
    usual_lines.is_usual_at(text, at + lead + k)
      and has_bit(ends, k) == usual_lines.ends_a_number(text, at + lead + k)
      and if has_bit(ends, k) {
        number_before(text, at + lead + k) == four_digits_before(text, at + lead + k)
      }
  } by {
    if has_bit(ends, k) {
      prove k == 0 or has_bit(newlines, k - 1) or has_bit(newlines, k)
      short_number_is_read(text, at + lead + k)
    }
  }

  row_lemmas.row_is_read(text, start, at + lead, half, ends, earlier, values)
  prove has_bit(newlines, 29)
    or has_bit(newlines, 30)
    or has_bit(newlines, 31)
    or has_bit(newlines, 32)
    or has_bit(newlines, 33)
}

// `side` is 0 for the left half of a row, and 1 for the right.
proof fn half_has_values(
  text: [u8],
  at: Int,
  side: Int,
  newlines: u64,
  places: [u8; 32],
  digits: Row,
  readings: [i16; 16],
) {
  require 0 <= side <= 1,
    is_layout(newlines, places),
    every k in 0..64 { digits[k] == digit_at(text, at + k) }
  require every number in 0..8 {
    readings[8 * side + number] == gathered(digits, places, number, half * side)
  }

  claim are_values_of(
    readings[8 * side..8 * side + rank(newlines >> lead, half)],
    text,
    at + half * side,
    newlines,
  )

  ends = newlines >> lead
  prove every k in 0..half {
    if has_bit(ends, k) {
      readings[8 * side + rank(ends, k)] == four_digits_before(text, at + half * side + lead + k)
    }
  } by {
    number = rank(ends, k)

    prove readings[8 * side + number] == gathered(digits, places, number, half * side)
  }
}

proof fn mixed_row_is_read(
  text: [u8],
  start: Int,
  at: Int,
  newlines: u64,
  left_places: [u8; 32],
  right_places: [u8; 32],
  digits: Row,
  readings: [i16; 16],
  earlier: [Reading],
) {
  spec left = newlines & ((1 << half_span) - 1)
  spec right = newlines >> half

  require 0 <= at,
    at + 64 <= text.size,
    is_read_to(text, start, at + lead, earlier),
    is_in_short_line(text, at + lead)
  require every k in 0..64 {
    if has_bit(newlines, k) { text[at + k] == '\n' } else { is_digit_at(text, at + k) }
  }

  require every k in 0..64 { digits[k] == digit_at(text, at + k) }
  require is_layout(left, left_places), is_layout(right, right_places)
  require every k in 0..8 { readings[k] == gathered(digits, left_places, k, 0) }
  require every k in 0..8 { readings[8 + k] == gathered(digits, right_places, k, half) }

  spec in_left = (left >> lead).count_ones()
  spec in_right = (newlines >> lead).count_ones() - in_left
  claim in_left <= 8
    and 0 <= in_right <= 8
    and is_read_to(text, start, at + 64, earlier + readings[..in_left] + readings[8..8 + in_right])
  claim is_in_short_line(text, at + 64)

  halves_of(newlines)
  prove is_half_at(text, at, left)
  prove is_half_at(text, at + half, right)
  half_has_values(text, at, 0, left, left_places, digits, readings)
  half_has_values(text, at, 1, right, right_places, digits, readings)
  half_is_read(text, start, at, left, left_places, earlier, readings[..in_left])
  half_is_read(
    text,
    start,
    at + half,
    right,
    right_places,
    earlier + readings[..in_left],
    readings[8..8 + in_right],
  )
}

proof fn halves_of(newlines: u64) {
  spec left = newlines & ((1 << half_span) - 1)
  spec right = newlines >> half
  claim every k in 0..half_span {
    has_bit(left, k) == has_bit(newlines, k) and has_bit(right, k) == has_bit(newlines, half + k)
  }

  claim (newlines >> lead).count_ones()
    == (left >> lead).count_ones() + (right >> lead).count_ones()
}

spec fn gathered(digits: Row, places: [u8; 32], number: Int, offset: Int) -> Int {
  require 0 <= number < 8, 0 <= offset <= half

  Int(digits[Int((places[4 * number + 0] +% u8(offset)) & 63)])
    + 10 * Int(digits[Int((places[4 * number + 1] +% u8(offset)) & 63)])
    + 100 * Int(digits[Int((places[4 * number + 2] +% u8(offset)) & 63)])
    + 1000 * Int(digits[Int((places[4 * number + 3] +% u8(offset)) & 63)])
}

// `to` goes on from `from`, and leaves the readings before it alone.
spec fn goes_on_from(
  from: Decoded,
  to: Decoded,
  text: [u8],
  before: [Reading],
  out: [Reading],
) -> Bool {
  from.end <= to.end
    and starts_a_line(text, to.end)
    and from.count <= to.count <= out.size
    and to.lines == to.count
    and from.count <= before.size
    and out[..from.count] == before[..from.count]
    and decodes_as(text[from.end..to.end], to.count - from.count, out[from.count..to.count])
}

proof fn decoding_goes_on(
  text: [u8],
  start: Int,
  size: Int,
  from: Decoded,
  to: Decoded,
  before: [Reading],
  out: [Reading],
) {
  require 0 <= start <= from.end,
    size <= text.size,
    starts_a_line(text, from.end),
    0 <= size,
    from.lines == from.count
  require is_decoding_of(text[start..from.end], from, before),
    goes_on_from(from, to, text[..size], before, out)
  claim is_decoding_of(text[start..to.end], to, out)

  line_lemmas.decodings_join(
    text,
    start,
    from.end,
    to.end,
    from.count,
    before[..from.count],
    to.count - from.count,
    out[from.count..to.count],
  )
}
