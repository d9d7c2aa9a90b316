// Turns lines of text into readings.
part proofs/reading_lines

import masks
import ./force { Reading }
import ./lines { decodes_as, is_first_bad_line, starts_a_line }
import ./proofs/lines as line_lemmas
import ./proofs/rows as row_lemmas { is_read_to, rank }
import ./proofs/usual_lines { is_digit, is_digit_at, is_usual_at, may_follow, number_before }
import ./rows { Row, line_start, numbers_in, row_at, runs_of_five }

// Rows overlap. Each answers for the numbers that end in `stride` of its bytes, and sees enough
// before those for a minus and five digits, and one more byte for the newline after a CR.
const lead = 6
const stride = 63 - lead

// A row's readings are stored 16 at a time, so this is the room that it needs.
pub const row_room = 32

// After an unusual line, this many bytes go one line at a time.
const unusual_run = 512

// `end` is where the next line starts, and `count` is the number of readings that were stored.
pub data Decoded { end: Size, lines: Size, count: Size }

// `line` counts from 1, at the place where decoding started.
pub data BadReading { line: Int }

// Decodes one or more lines from `start`, and stores a reading for each that isn't blank. `text`
// holds whole lines, though the last needn't end with a newline.
pub fn decode(text: [u8], start: Size, edit out: [Reading]) -> Decoded {
  require start < text.size, out.size >= row_room
  require start == 0 or text[start - 1] == '\n'
  claim if succeeds { is_progress(text, start, result, out) }

  // So text that has no bad line is always accepted.
  claim if fails bad { is_first_bad_line(bad.line, text[start..]) }
  claim never panics
  claim terminates

  if start < lead { return decode_lines(text, start, lead, edit out) }
  usual = decode_rows(text, start, edit out)
  if usual.lines > 0 { usual } else { decode_lines(text, start, start + unusual_run, edit out) }
}

pub spec fn is_decoding_of(text: [u8], decoded: Decoded, out: [Reading]) -> Bool {
  decoded.count <= out.size and decodes_as(text, decoded.lines, out[..decoded.count])
}

// One or more whole lines have been decoded.
pub spec fn is_progress(text: [u8], start: Int, decoded: Decoded, out: [Reading]) -> Bool {
  0 <= start < decoded.end
    and (decoded.end == text.size or starts_a_line(text, decoded.end))
    and is_decoding_of(text[start..decoded.end], decoded, out)
}

fn decode_lines(text: [u8], start: Size, stop: Size, edit out: [Reading]) -> Decoded {
  proved require starts_a_line(text, start), start < min(stop, text.size), out.size >= 1
  claim if succeeds { is_progress(text, start, result, out) }
  claim if fails bad { is_first_bad_line(bad.line, text[start..]) }

  var done = Decoded { end: start, lines: 0, count: 0 }
  proof line_lemmas.nothing_decodes()
  while done.end < min(stop, text.size) and done.count < out.size {
    invariant start <= done.end and done.count <= done.lines <= done.end - start
    invariant done.end == text.size or starts_a_line(text, done.end)
    invariant is_decoding_of(text[start..done.end], done, out)
    decreases text.size - done.end

    size = text[done.end..].find_or_end('\n')
    spec earlier = out[..done.count]
    spec whole_line = text[done.end..min(done.end + size + 1, text.size)]
    proof next_line_is_read(text, start, done.end, size, done.lines, earlier)
    line = text[done.end..done.end + size].trim()
    done.end = min(done.end + size + 1, text.size)
    done.lines += 1
    if line.is_empty() {
      prove earlier + line_lemmas.reading_if_any(whole_line) == earlier
      continue
    }

    number = line.to_int() else fail BadReading { line: done.lines }
    out[done.count] = Reading.of(number) else fail BadReading { line: done.lines }
    done.count += 1
    prove earlier + line_lemmas.reading_if_any(whole_line) == out[..done.count]
  }

  done
}

// Decodes lines of the usual kind, which have an optional minus, one to five digits and an optional
// CR. It stops at a row that has anything else, or a reading of -32768.
simd fn decode_rows(text: [u8], start: Size, edit out: [Reading]) -> Decoded {
  require start >= lead
  proved require starts_a_line(text, start)
  claim result.lines == 0 or is_progress(text, start, result, out)

  var at = start, count: Size = 0, ends = [u8(lead); 64]
  while at - lead + 64 <= text.size and count + row_room <= out.size {
    // A row can end partway through a line, and the next row then stores that line's number.
    invariant count <= out.size and is_read_to(text, start, at, out[..count])
    decreases text.size - at

    spec earlier = out[..count]
    row = row_at(text, at - lead)
    digits = masks.bitmask_x64(k => row[k] -% '0' < 10)
    minuses = masks.bitmask_x64(k => row[k] == '-')
    if not is_usual(row, digits, minuses) { break }

    // A one that's added to a number's first digit carries through all of them.
    negative = digits & ~(digits +% (minuses <<% 1))
    proof carry_marks_negatives(digits, minuses)
    marked = mark(row, negative)
    found = list_ends(((digits <<% 1) & ~digits) >> lead, edit ends)
    has_five = runs_of_five(digits) != 0
    if not convert(marked, ends[..16], has_five, edit out[count..count + 16]) { break }
    if found > 16
        and not convert(marked, ends[16..32], has_five, edit out[count + 16..count + 32]) {
      break
    }

    spec values = out[count..count + found]
    proof row_is_decoded(
      text, start, at, row, digits, minuses, negative, marked, ends, earlier, values,
    )
    count += found
    at += stride
  }

  // A line whose CR came just before `at` has been decoded.
  end = if text[at - 1] == '\r' { at + 1 } else { line_start(text, at) }
  proof row_lemmas.read_lines_decode(text, start, at, end, out[..count])
  Decoded { end, lines: count, count }
}

inline fn is_usual(row: Row, digits: u64, minuses: u64) -> Bool {
  proved require are_masks_of(row, digits, minuses)
  claim if result { is_usual_row(row, digits) }

  newlines = masks.bitmask_x64(k => row[k] == '\n')
  crs = masks.bitmask_x64(k => row[k] == '\r')

  // These are bytes that can't follow the one before them, which the first byte doesn't have.
  misplaced = (minuses & ~(newlines <<% 1))
    | ((newlines | crs) & ((newlines | minuses) <<% 1))
    | ((crs <<% 1) & ~newlines)
    | ~(digits | minuses | newlines | crs)
  prove every k in 1..64 {
    has_bit(misplaced, k)
      == ((has_bit(minuses, k) and not has_bit(newlines, k - 1))
        or ((has_bit(newlines, k) or has_bit(crs, k))
          and (has_bit(newlines, k - 1) or has_bit(minuses, k - 1)))
        or (has_bit(crs, k - 1) and not has_bit(newlines, k))
        or not (has_bit(digits, k)
          or has_bit(minuses, k)
          or has_bit(newlines, k)
          or has_bit(crs, k)))
  }

  prove if ((misplaced >> 1) | (runs_of_five(digits) & (digits >> 5))) == 0 {
    (every k in 1..64 { not has_bit(misplaced, k) })
      and every k in lead..64 { not (has_five_before(digits, k) and has_bit(digits, k - 6)) }
  }

  ((misplaced >> 1) | (runs_of_five(digits) & (digits >> 5))) == 0
}

// A marked byte is a digit's value, perhaps with `negative_mark`, or else it's `edge_mark`.
const edge_mark = 0x80
const negative_mark = 0x40

inline fn mark(row: Row, negative: u64) -> Row {
  claim is_marking_of(result, row, negative)

  var marked = [u8(0); 64]
  for k in 0..64 {
    marked[k] = if row[k] -% '0' < 10 { row[k] -% '0' } else { edge_mark }
  }

  for k in 0..64 {
    marked[k] = if (negative >> k) & 1 == 1 { marked[k] | negative_mark } else { marked[k] }
  }

  marked
}

// For each 12 bits, the positions of those that are set, a byte for each. No more than six can be
// the ends of numbers.
const positions_of: PositionTable = List.filled_by(1 << 12, bits => {
  var positions: u64 = 0
  for k in reverse 0..12 {
    if (bits >> k) & 1 == 1 { positions = (positions <<% 8) | u64(k) }
  }

  positions
})

// The build checks every entry, so the proof needn't follow how the table is made.
type PositionTable = List<u64>
  where it.size == 1 << 12 and every bits in 0..1 << 12 { are_positions_of(it[bits], u64(bits)) }

fn are_positions_of(positions: u64, bits: u64) -> Bool {
  positions & 0xf0f0_f0f0_f0f0_f0f0 == 0 and every k in 0..12 {
    earlier = (bits & ((u64(1) << k) - 1)).count_ones()
    (bits >> k) & 1 == 0 or earlier >= 8 or (positions >> (8 * earlier)) & 0xff == u64(k)
  }
}

// Stores the position in its row of each number's last digit, and returns how many there are.
inline fn list_ends(after_lead: u64, edit ends: Row) -> Size {
  proved require are_apart(after_lead)
  claim result == rank(after_lead, stride)
    and result <= row_room
    and are_ends_of(ends, after_lead, stride)

  bits = after_lead & ((1 << stride) - 1)
  prove every k in 0..65 { has_bit(bits, k) == (k < stride and has_bit(after_lead, k)) }
  for piece in 0..5 {
    // A piece stores eight bytes, and the next goes over those that it didn't need.
    invariant are_ends_of(ends, bits, 12 * piece)

    first = 12 * piece
    before = (bits & ((u64(1) << first) - 1)).count_ones()
    positions = positions_of[Int((bits >> first) & 0xfff)]
    spec listed = ends
    proof row_lemmas.rank_counts_ones(bits, first)
    ends.store_le64(before, positions +% u64(first + lead - 1) * 0x0101_0101_0101_0101)
    proof piece_is_listed(bits, piece, listed, ends)
  }

  proof row_lemmas.rank_counts_ones(after_lead, stride)
  proof apart_bits_are_few(after_lead, stride)
  prove every k in 0..stride { rank(bits, k) == rank(after_lead, k) }

  bits.count_ones()
}

// Works out the 16 numbers whose last digits are at `ends`. Returns false if one is too large.
inline fn convert(marked: Row, ends: [u8], has_five: Bool, edit out: [Reading]) -> Bool {
  require ends.size == 16, out.size == 16
  proved require every k in 0..64 { is_marked(marked[k]) }
  claim if result {
    every k in 0..16 { out[k] == value_at(marked, ends[k], has_five) }
  }

  // Each number gets a word, whose lowest byte is its last digit.
  var places = [u8(0); 64], bytes = [u8(0); 64], words = [u32(0); 16]
  for k in 0..64 { places[k] = ends[k / 4] -% u8(k % 4) }
  for k in 0..64 { bytes[k] = marked[Int(places[k] & 63)] }
  for k in 0..16 { words[k] = bytes.load_le32(4 * k) }

  // Whatever comes before a number's edge belongs to an earlier line.
  var edges = [u32(0); 16], digits = [u8(0); 64]
  for k in 0..16 { edges[k] = words[k] & 0x8080_8080 }
  for k in 0..16 {
    invariant every j in 0..k { are_digits_of(digits, bytes, edges[j], 4 * j) }

    digits.store_le32(4 * k, words[k] & (edges[k] -% 1) & 0x0f0f_0f0f)
    proof word_is_cut_at_its_edge(digits, bytes, 4 * k)
  }

  prove every k in 0..16 {
    (words[k] & negative_mark != 0) == (bytes[4 * k] & negative_mark != 0)
  }

  prove every k in 0..64 { digits[k] <= 9 }

  prove every k in 0..16 {
    every j in 0..4 { bytes[4 * k + j] == marked_back(marked, ends[k], u8(j)) }
  }

  var values = numbers_in(digits)
  if has_five {
    for k in 0..64 { bytes[k] = marked[Int((places[k] -% 4) & 63)] }
    prove every k in 0..16 { bytes[4 * k] == marked_back(marked, ends[k], 4) }
    prove every k in 0..16 { bytes.load_le32(4 * k) & 0x0f == bytes[4 * k] & 0x0f }

    for k in 0..16 {
      values[k] += if edges[k] == 0 { 10_000 * i32(bytes.load_le32(4 * k) & 0x0f) } else { 0 }
    }

    if masks.bitmask_x16(k => values[k] > 32_767) != 0 { return false }
  }

  prove every k in 0..16 {
    0 <= values[k] <= 32_767
      and value_at(marked, ends[k], has_five)
        == if words[k] & negative_mark != 0 { -values[k] } else { values[k] }
  }

  for k in 0..16 {
    values[k] = if words[k] & negative_mark != 0 { -values[k] } else { values[k] }
  }

  for k in 0..16 { out[k] = i16.wrap(values[k]) }
  true
}
