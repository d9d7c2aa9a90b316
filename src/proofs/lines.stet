// Lemmas about cutting a text between its lines.
import ../force { Reading }
import ../lines { decodes_as, is_bad, lines_in, reading_on, readings_in, starts_a_line }

pub proof fn lines_join(text: [u8], from: Int, at: Int, to: Int) {
  require 0 <= from <= at <= to <= text.size, at == from or at == to or starts_a_line(text, at)
  claim lines_in(text[from..to]) == lines_in(text[from..at]) + lines_in(text[at..to])
  decreases to

  if at == from or at == to { return }
  start = at + 1 + (text[at..to - 1].find_last('\n') else -1)
  prove every i in start..to - 1 { text[i] != '\n' }
  one_more_line(text, from, start, to)
  one_more_line(text, at, start, to)
  lines_join(text, from, at, start)
}

pub proof fn one_more_line(text: [u8], from: Int, start: Int, to: Int) {
  require 0 <= from <= start < to <= text.size, start == from or text[start - 1] == '\n'
  require every i in start..to - 1 { text[i] != '\n' }
  claim lines_in(text[from..to]) == lines_in(text[from..start]) + [text[start..to]]

  part = text[from..to]
  prove 1 + (part[..part.size - 1].find_last('\n') else -1) == start - from
  prove part[..start - from] == text[from..start] and part[start - from..] == text[start..to]
}

pub proof fn nothing_decodes() {
  claim decodes_as([], 0, [])

  unfold decodes_as([], 0, [])
}

pub proof fn decodings_join(
  text: [u8],
  from: Int,
  at: Int,
  to: Int,
  first_count: Int,
  first: [Reading],
  second_count: Int,
  second: [Reading],
) {
  require 0 <= from <= at <= to <= text.size, at == from or at == to or starts_a_line(text, at)
  require decodes_as(text[from..at], first_count, first),
    decodes_as(text[at..to], second_count, second)
  claim decodes_as(text[from..to], first_count + second_count, first + second)

  unfold decodes_as(text[from..at], first_count, first)
  unfold decodes_as(text[at..to], second_count, second)
  unfold decodes_as(text[from..to], first_count + second_count, first + second)
  lines_join(text, from, at, to)
}

pub spec fn reading_if_any(line: [u8]) -> List<Reading> {
  if reading_on(line) is some(reading) { [reading] } else { [] }
}

pub proof fn one_line_decodes(text: [u8], start: Int, to: Int) {
  require 0 <= start < to <= text.size, every i in start..to - 1 { text[i] != '\n' }
  require not is_bad(text[start..to])

  spec readings = reading_if_any(text[start..to])
  claim decodes_as(text[start..to], 1, readings)

  one_more_line(text, start, start, to)
  prove lines_in(text[start..to]) == [text[start..to]]
  prove readings_in(text[start..to]) == readings
  unfold decodes_as(text[start..to], 1, readings)
}

// Trimming takes off just the space around these bytes.
pub proof fn trims_to(line: [u8], from: Int, to: Int) {
  require 0 <= from < to <= line.size, not line[from].is_space(), not line[to - 1].is_space()
  require every i in 0..from { line[i].is_space() }
  require every i in to..line.size { line[i].is_space() }
  claim line.trim() == line[from..to]

  prove spaces_from(line, 0) == from
  prove spaces_back(line, from, line.size) == to
}
