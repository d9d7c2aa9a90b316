// Lemmas about cutting a text between its lines.
import ../force { Reading }
import ../lines {
  decodes_as, is_bad, is_first_bad_line, lines_in, reading_on, readings_in, starts_a_line,
}

pub proof fn lines_join(text: [u8], from: Int, at: Int, to: Int) {
  require 0 <= from <= at <= to <= text.size, at == from or at == to or starts_a_line(text, at)
  claim lines_in(text[from..to]) == lines_in(text[from..at]) + lines_in(text[at..to])
  decreases to

  if at == from or at == to { return }
  start = at + 1 + (text[at..to - 1].find_last('\n') else -1)
  prove every i in start..to - 1 { text[i] != '\n' }
  one_more_line(text, from, start, to)
  one_more_line(text, at, start, to)
  lines_join(text, from, at, start)
}

pub proof fn one_more_line(text: [u8], from: Int, start: Int, to: Int) {
  require 0 <= from <= start < to <= text.size, start == from or text[start - 1] == '\n'
  require every i in start..to - 1 { text[i] != '\n' }
  claim lines_in(text[from..to]) == lines_in(text[from..start]) + [text[start..to]]

  part = text[from..to]
  prove 1 + (part[..part.size - 1].find_last('\n') else -1) == start - from
  prove part[..start - from] == text[from..start] and part[start - from..] == text[start..to]
}

pub proof fn nothing_decodes() {
  claim decodes_as([], 0, [])

  unfold decodes_as([], 0, [])
}

pub proof fn decodings_join(
  text: [u8],
  from: Int,
  at: Int,
  to: Int,
  first_count: Int,
  first: [Reading],
  second_count: Int,
  second: [Reading],
) {
  require 0 <= from <= at <= to <= text.size, at == from or at == to or starts_a_line(text, at)
  require decodes_as(text[from..at], first_count, first),
    decodes_as(text[at..to], second_count, second)
  claim decodes_as(text[from..to], first_count + second_count, first + second)

  unfold decodes_as(text[from..at], first_count, first)
  unfold decodes_as(text[at..to], second_count, second)
  unfold decodes_as(text[from..to], first_count + second_count, first + second)
  lines_join(text, from, at, to)
}

pub spec fn reading_if_any(line: [u8]) -> List<Reading> {
  if reading_on(line) is some(reading) { [reading] } else { [] }
}

pub proof fn one_line_decodes(text: [u8], start: Int, to: Int) {
  require 0 <= start < to <= text.size, every i in start..to - 1 { text[i] != '\n' }
  require not is_bad(text[start..to])

  spec readings = reading_if_any(text[start..to])
  claim decodes_as(text[start..to], 1, readings)

  one_more_line(text, start, start, to)
  prove lines_in(text[start..to]) == [text[start..to]]
  prove readings_in(text[start..to]) == readings
  unfold decodes_as(text[start..to], 1, readings)
}

// Trimming takes off just the space around these bytes.
pub proof fn trims_to(line: [u8], from: Int, to: Int) {
  require 0 <= from < to <= line.size, not line[from].is_space(), not line[to - 1].is_space()
  require every i in 0..from { line[i].is_space() }
  require every i in to..line.size { line[i].is_space() }
  claim line.trim() == line[from..to]

  prove spaces_from(line, 0) == from
  prove spaces_back(line, from, line.size) == to
}

pub proof fn newline_is_trimmed(line: [u8]) {
  claim (line + ['\n']).trim() == line.trim()

  from = spaces_from(line, 0)
  to = spaces_back(line, from, line.size)
  spaces_run_from(line, 0)
  spaces_run_back(line, from, line.size)
  if from < to {
    trims_to(line + ['\n'], from, to)
  } else {
    prove every byte in line + ['\n'] { byte.is_space() }
    prove spaces_from(line + ['\n'], 0) == line.size + 1
  }
}

proof fn spaces_run_from(line: [u8], start: Int) {
  require 0 <= start <= line.size
  claim every i in start..spaces_from(line, start) { line[i].is_space() }
  decreases line.size - start

  if start < line.size { spaces_run_from(line, start + 1) }
}

proof fn spaces_run_back(line: [u8], start: Int, end: Int) {
  require 0 <= start <= end <= line.size
  claim every i in spaces_back(line, start, end)..end { line[i].is_space() }

  if start < end { spaces_run_back(line, start, end - 1) }
}

pub proof fn bad_line_comes_first(text: [u8], start: Int, to: Int) {
  require 0 <= start < to <= text.size, every i in start..to - 1 { text[i] != '\n' }
  require to == text.size or starts_a_line(text, to), is_bad(text[start..to])
  claim is_first_bad_line(1, text[start..])

  one_more_line(text, start, start, to)
  lines_join(text, start, to, text.size)
  prove lines_in(text[start..])[0] == text[start..to]
  unfold is_first_bad_line(1, text[start..])
}

pub proof fn bad_line_follows_good_ones(
  text: [u8],
  from: Int,
  at: Int,
  line_count: Int,
  readings: [Reading],
  line_number: Int,
) {
  require 0 <= from <= at <= text.size, at == from or starts_a_line(text, at)
  require decodes_as(text[from..at], line_count, readings),
    is_first_bad_line(line_number, text[at..])
  claim is_first_bad_line(line_count + line_number, text[from..])

  unfold decodes_as(text[from..at], line_count, readings)
  unfold is_first_bad_line(line_number, text[at..])
  unfold is_first_bad_line(line_count + line_number, text[from..])
  lines_join(text, from, at, text.size)
  prove is_bad(lines_in(text[from..])[line_count + line_number - 1])
  prove every i in 0..line_count + line_number - 1 { not is_bad(lines_in(text[from..])[i]) }
}

// The same, for a text that comes in pieces.
pub proof fn pieces_join(
  earlier: [u8],
  first_count: Int,
  first: [Reading],
  piece: [u8],
  second_count: Int,
  second: [Reading],
) {
  require piece.is_empty() or starts_a_line(earlier, earlier.size)
  require decodes_as(earlier, first_count, first), decodes_as(piece, second_count, second)
  claim decodes_as(earlier + piece, first_count + second_count, first + second)
  claim readings_in(earlier) == first
    and readings_in(piece) == second
    and readings_in(earlier + piece) == first + second

  text = earlier + piece
  prove text[..earlier.size] == earlier
    and text[earlier.size..text.size] == piece
    and text[..text.size] == text
  decodings_join(text, 0, earlier.size, text.size, first_count, first, second_count, second)
  unfold decodes_as(earlier, first_count, first)
  unfold decodes_as(piece, second_count, second)
  unfold decodes_as(text, first_count + second_count, first + second)
}

pub proof fn bad_line_is_in_the_next_piece(
  earlier: [u8],
  line_count: Int,
  piece: [u8],
  line_number: Int,
) {
  require starts_a_line(earlier, earlier.size),
    decodes_as(earlier, line_count, readings_in(earlier))
  require is_first_bad_line(line_number, piece)
  claim is_first_bad_line(line_count + line_number, earlier + piece)

  text = earlier + piece
  prove text[..earlier.size] == earlier and text[earlier.size..] == piece
  bad_line_follows_good_ones(text, 0, earlier.size, line_count, readings_in(earlier), line_number)
}

pub proof fn readings_take_bytes(text: [u8], line_count: Int, readings: [Reading]) {
  require decodes_as(text, line_count, readings)
  claim readings.size <= line_count <= text.size

  unfold decodes_as(text, line_count, readings)
}
