// Lemmas about cutting a text between its lines.
import ../force { Reading }
import ../lines {
  decodes_as, is_bad, is_first_bad_line, lines_in, reading_on, readings_in, starts_a_line,
}

pub proof fn lines_join(text: [u8], from: Int, at: Int, to: Int) {
  require 0 <= from <= at <= to <= text.size, at == from or at == to or starts_a_line(text, at)
  claim lines_in(text[from..to]) == lines_in(text[from..at]) + lines_in(text[at..to])
  decreases to

  if at == from or at == to { return }
  start = at + 1 + (text[at..to - 1].find_last('\n') else -1)
  lines_join(text, from, at, start)
}

pub proof fn nothing_decodes() { claim decodes_as([], 0, []) }

pub proof fn decodings_join(
  text: [u8],
  from: Int,
  at: Int,
  to: Int,
  first_count: Int,
  first: [Reading],
  second_count: Int,
  second: [Reading],
) {
  require 0 <= from <= at <= to <= text.size, at == from or at == to or starts_a_line(text, at)
  require decodes_as(text[from..at], first_count, first),
    decodes_as(text[at..to], second_count, second)
  claim decodes_as(text[from..to], first_count + second_count, first + second)

  lines_join(text, from, at, to)
}

pub spec fn reading_if_any(line: [u8]) -> List<Reading> {
  if reading_on(line) is some(reading) { [reading] } else { [] }
}

pub proof fn bad_line_comes_first(text: [u8], start: Int, to: Int) {
  require 0 <= start < to <= text.size, every i in start..to - 1 { text[i] != '\n' }
  require to == text.size or starts_a_line(text, to), is_bad(text[start..to])
  claim is_first_bad_line(1, text[start..])

  lines_join(text, start, to, text.size)
}

pub proof fn bad_line_follows_good_ones(
  text: [u8],
  from: Int,
  at: Int,
  line_count: Int,
  readings: [Reading],
  line_number: Int,
) {
  require 0 <= from <= at <= text.size, at == from or starts_a_line(text, at)
  require decodes_as(text[from..at], line_count, readings),
    is_first_bad_line(line_number, text[at..])
  claim is_first_bad_line(line_count + line_number, text[from..])

  lines_join(text, from, at, text.size)
}

// The same, for a text that comes in pieces.
pub proof fn pieces_join(
  earlier: [u8],
  first_count: Int,
  first: [Reading],
  piece: [u8],
  second_count: Int,
  second: [Reading],
) {
  require piece.is_empty() or starts_a_line(earlier, earlier.size)
  require decodes_as(earlier, first_count, first), decodes_as(piece, second_count, second)
  claim decodes_as(earlier + piece, first_count + second_count, first + second)
  claim readings_in(earlier) == first
    and readings_in(piece) == second
    and readings_in(earlier + piece) == first + second

  text = earlier + piece
  decodings_join(text, 0, earlier.size, text.size, first_count, first, second_count, second)
}

pub proof fn bad_line_is_in_the_next_piece(
  earlier: [u8],
  line_count: Int,
  piece: [u8],
  line_number: Int,
) {
  require starts_a_line(earlier, earlier.size),
    decodes_as(earlier, line_count, readings_in(earlier))
  require is_first_bad_line(line_number, piece)
  claim is_first_bad_line(line_count + line_number, earlier + piece)

  text = earlier + piece
  bad_line_follows_good_ones(text, 0, earlier.size, line_count, readings_in(earlier), line_number)
}
