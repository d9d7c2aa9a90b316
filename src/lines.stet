// Says what the lines of a recording mean. Claims use these, and the program never runs them.
import ./force { Reading }

// Each line has its newline, though the last needn't.
pub spec fn lines_in(text: [u8]) -> List<List<u8>> {
  decreases text.size
  claim result.size <= text.size

  if text.is_empty() { return [] }
  start = 1 + (text[..text.size - 1].find_last('\n') else -1)
  lines_in(text[..start]) + [text[start..]]
}

pub spec fn reading_on(line: [u8]) -> Reading? {
  number = try parsed_int(line.trim())
  if -32_768 <= number <= 32_767 { i16(number) } else { none }
}

pub spec fn is_bad(line: [u8]) -> Bool { not line.trim().is_empty() and reading_on(line) is none }

pub spec fn readings_in(text: [u8]) -> List<Reading> {
  lines_in(text).filter_map(line => reading_on(line))
}

// The text has this many lines, none of them is bad, and these are its readings.
pub spec fn decodes_as(text: [u8], line_count: Int, readings: [Reading]) -> Bool {
  opaque

  lines_in(text).size == line_count
    and (every line in lines_in(text) { not is_bad(line) })
    and readings_in(text) == readings
}

// It counts from 1.
pub spec fn is_first_bad_line(line_number: Int, text: [u8]) -> Bool {
  opaque

  lines_in(text).find_where(line => is_bad(line)) == line_number - 1
}

pub spec fn starts_a_line(text: [u8], at: Int) -> Bool {
  0 <= at <= text.size and (at == 0 or text[at - 1] == '\n')
}
