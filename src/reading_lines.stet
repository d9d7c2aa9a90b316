// Turns lines of text into readings.
import masks
import ./force { Reading }
import ./lines { decodes_as }
import ./rows { Row, line_start, numbers_in, row_at, runs_of_five }

// Rows overlap. Each answers for the numbers that end in `stride` of its bytes, and sees enough
// before those for a minus and five digits, and one more byte for the newline after a CR.
const lead = 6
const stride = 63 - lead

// A row's readings are stored 16 at a time, so this is the room that it needs.
pub const row_room = 32

// After an unusual line, this many bytes go one line at a time.
const unusual_run = 512

// `end` is where the next line starts, and `count` is the number of readings that were stored.
pub data Decoded { end: Size, lines: Size, count: Size }

// `line` counts from 1, at the place where decoding started.
pub data BadReading { line: Int }

// Decodes one or more lines from `start`, and stores a reading for each that isn't blank. `text`
// holds whole lines, though the last needn't end with a newline.
pub fn decode(text: [u8], start: Size, edit out: [Reading]) -> Decoded {
  require start < text.size, out.size >= row_room
  require start == 0 or text[start - 1] == '\n'
  tested claim if succeeds { is_decoding_of(text[start..result.end], result, out) }

  if start < lead { return decode_lines(text, start, lead, edit out) }
  usual = decode_rows(text, start, edit out)
  if usual.lines > 0 { usual } else { decode_lines(text, start, start + unusual_run, edit out) }
}

pub spec fn is_decoding_of(text: [u8], decoded: Decoded, out: [Reading]) -> Bool {
  decoded.count <= out.size and decodes_as(text, decoded.lines, out[..decoded.count])
}

fn decode_lines(text: [u8], start: Size, stop: Size, edit out: [Reading]) -> Decoded {
  var done = Decoded { end: start, lines: 0, count: 0 }
  while done.end < min(stop, text.size) and done.count < out.size {
    size = text[done.end..].find_or_end('\n')
    line = text[done.end..done.end + size].trim()
    done.end = min(done.end + size + 1, text.size)
    done.lines += 1
    if line.is_empty() { continue }
    number = line.to_int() else fail BadReading { line: done.lines }
    out[done.count] = Reading.of(number) else fail BadReading { line: done.lines }
    done.count += 1
  }

  done
}

// Decodes lines of the usual kind, which have an optional minus, one to five digits and an optional
// CR. It stops at a row that has anything else, or a reading of -32768.
simd fn decode_rows(text: [u8], start: Size, edit out: [Reading]) -> Decoded {
  require start >= lead

  var at = start, count: Size = 0, ends = [u8(lead); 64]
  while at - lead + 64 <= text.size and count + row_room <= out.size {
    row = row_at(text, at - lead)
    digits = masks.bitmask_x64(k => row[k] -% '0' < 10)
    minuses = masks.bitmask_x64(k => row[k] == '-')
    if not is_usual(row, digits, minuses) { break }

    // A one that's added to a number's first digit carries through all of them.
    negative = digits & ~(digits +% (minuses <<% 1))
    marked = mark(row, negative)
    found = list_ends(((digits <<% 1) & ~digits) >> lead, edit ends)
    has_five = runs_of_five(digits) != 0
    if not convert(marked, ends[..16], has_five, edit out[count..count + 16]) { break }
    if found > 16
        and not convert(marked, ends[16..32], has_five, edit out[count + 16..count + 32]) {
      break
    }

    count += found
    at += stride
  }

  // A line whose CR came just before `at` has been decoded.
  end = if text[at - 1] == '\r' { at + 1 } else { line_start(text, at) }
  Decoded { end, lines: count, count }
}

inline fn is_usual(row: Row, digits: u64, minuses: u64) -> Bool {
  newlines = masks.bitmask_x64(k => row[k] == '\n')
  returns = masks.bitmask_x64(k => row[k] == '\r')

  // These are bytes that can't follow the one before them, which the first byte doesn't have.
  misplaced = (minuses & ~(newlines <<% 1))
    | ((newlines | returns) & ((newlines | minuses) <<% 1))
    | ((returns <<% 1) & ~newlines)
    | ~(digits | minuses | newlines | returns)
  ((misplaced >> 1) | (runs_of_five(digits) & (digits >> 5))) == 0
}

// A marked byte is a digit's value, perhaps with `negative_mark`, or else it's `edge_mark`.
const edge_mark = 0x80
const negative_mark = 0x40

inline fn mark(row: Row, negative: u64) -> Row {
  var marked = [u8(0); 64]
  for k in 0..64 {
    marked[k] = if row[k] -% '0' < 10 { row[k] -% '0' } else { edge_mark }
  }

  for k in 0..64 {
    marked[k] = if (negative >> k) & 1 == 1 { marked[k] | negative_mark } else { marked[k] }
  }

  marked
}

// For each 12 bits, the positions of those that are set, a byte for each. No more than six can be
// the ends of numbers.
const positions_of: List<u64> = List.filled_by(1 << 12, bits => {
  var positions: u64 = 0
  for k in reverse 0..12 {
    if (bits >> k) & 1 == 1 { positions = (positions <<% 8) | u64(k) }
  }

  positions
})

// Stores the position in its row of each number's last digit, and returns how many there are.
inline fn list_ends(after_lead: u64, edit ends: Row) -> Size {
  bits = after_lead & ((1 << stride) - 1)
  for piece in 0..5 {
    first = 12 * piece
    before = (bits & ((u64(1) << first) - 1)).count_ones()
    positions = positions_of[Int((bits >> first) & 0xfff)]
    ends.store_le64(before, positions +% u64(first + lead - 1) * 0x0101_0101_0101_0101)
  }

  bits.count_ones()
}

// Works out the 16 numbers whose last digits are at `ends`. Returns false if one is too large.
inline fn convert(marked: Row, ends: [u8], has_five: Bool, edit out: [Reading]) -> Bool {
  require ends.size == 16, out.size == 16

  // Each number gets a word, whose lowest byte is its last digit.
  var places = [u8(0); 64], bytes = [u8(0); 64], words = [u32(0); 16]
  for k in 0..64 { places[k] = ends[k / 4] -% u8(k % 4) }
  for k in 0..64 { bytes[k] = marked[Int(places[k] & 63)] }
  for k in 0..16 { words[k] = bytes.load_le32(4 * k) }

  // Whatever comes before a number's edge belongs to an earlier line.
  var edges = [u32(0); 16], digits = [u8(0); 64]
  for k in 0..16 { edges[k] = words[k] & 0x8080_8080 }
  for k in 0..16 {
    digits.store_le32(4 * k, words[k] & (edges[k] -% 1) & 0x0f0f_0f0f)
  }

  var values = numbers_in(digits)
  if has_five {
    for k in 0..64 { bytes[k] = marked[Int((places[k] -% 4) & 63)] }
    for k in 0..16 {
      values[k] += if edges[k] == 0 { 10_000 * i32(bytes.load_le32(4 * k) & 0x0f) } else { 0 }
    }

    if masks.bitmask_x16(k => values[k] > 32_767) != 0 { return false }
  }

  for k in 0..16 {
    values[k] = if words[k] & negative_mark != 0 { -values[k] } else { values[k] }
  }

  for k in 0..16 { out[k] = i16.wrap(values[k]) }
  true
}
