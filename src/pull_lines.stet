// Decodes lines that have just three or four digits, as nearly all of a pull's do.
import masks
import ./force { Reading }
import ./reading_lines { Decoded, is_decoding_of }
import ./rows { line_start, numbers_in, prefetch_after, row_at }

// Lines of both lengths are slower, so a run of one length is sought again after this many bytes.
const mixed_run = 2048

// Decodes lines from `start`, until it comes near one of another kind, or the end of `text` or
// `out`.
pub fn decode(text: [u8], start: Size, edit out: [Reading]) -> Decoded {
  require start <= text.size
  require start == 0 or text[start - 1] == '\n'
  tested claim is_decoding_of(text[start..result.end], result, out)

  var done = Decoded { end: start, lines: 0, count: 0 }
  while done.end >= lead and done.end + 64 <= text.size {
    done = if text[done.end + 3] == '\n' {
      decode_even<3>(text, done, edit out)
    } else {
      decode_even<4>(text, done, edit out)
    }

    further = decode_mixed(text.first_items(done.end + mixed_run), done, edit out)
    if further.end == done.end { break }
    done = further
  }

  done
}

// Goes on from `from`, while each line in a row has exactly `digit_count` digits.
simd fn decode_even<digit_count>(text: [u8], from: Decoded, edit out: [Reading]) -> Decoded {
  line_size = digit_count + 1
  line_count = 64 / line_size
  var lowest = [u8(0); 64], range = [u8(255); 64]
  for k in 0..line_count * line_size {
    (lowest[k], range[k]) = if k % line_size == digit_count { ('\n', 0) } else { ('0', 9) }
  }

  var at = from.end, count = from.count
  (last_at, last_count) = (text.size - 64, out.size - 16)
  while at <= last_at and count <= last_count {
    prefetch_after(text, at)
    var digits = row_at(text, at), ordered = [u8(0); 64]
    for k in 0..64 { digits[k] = digits[k] -% lowest[k] }
    if masks.bitmask_x64(k => digits[k] > range[k]) != 0 { break }

    // A line's newline is now a zero, which can serve as its fourth digit.
    for k in 0..64 {
      line = min(k / 4, line_count - 1)
      ordered[k] = digits[line * line_size + (digit_count - 1 - k % 4).floor_mod(line_size)]
    }

    numbers = numbers_in(ordered)
    for k in 0..16 { out[count + k] = i16.wrap(numbers[k]) }
    count += line_count
    at += line_count * line_size
  }

  Decoded { end: at, lines: count, count }
}

// Each half of a row answers for the newlines in `half` bytes, and sees the four bytes before them.
const lead = 4
const half = 30
const half_span = lead + half

// Half a row of these lines can only be laid out in 520 ways, so a table says where their digits
// are.
simd fn decode_mixed(text: [u8], from: Decoded, edit out: [Reading]) -> Decoded {
  require from.end >= lead

  var at = from.end - lead, count = from.count
  (last_at, last_count) = (text.size - 64, out.size - 16)
  while at <= last_at and count <= last_count {
    prefetch_after(text, at)
    row = row_at(text, at)
    newlines = masks.bitmask_x64(k => row[k] == '\n')
    (left, right) = (newlines & ((1 << half_span) - 1), newlines >> half)
    (left_slot, right_slot) = (slot_of(left), slot_of(right))
    if layouts.newlines[left_slot] != left or layouts.newlines[right_slot] != right { break }

    // The newline before a number of three digits serves as its leading zero.
    var digits = [u8(0); 64], places = [u8(0); 64], ordered = [u8(0); 64]
    for k in 0..64 {
      digits[k] = if row[k] == '\n' { 0 } else { row[k] -% '0' }
    }

    if masks.bitmask_x64(k => digits[k] > 9) != 0 { break }

    for k in 0..32 { places[k] = layouts.places[left_slot][k] }
    for k in 0..32 { places[32 + k] = layouts.places[right_slot][k] +% half }
    for k in 0..64 { ordered[k] = digits[Int(places[k] & 63)] }

    numbers = numbers_in(ordered)
    var readings = [i16(0); 16]
    for k in 0..16 { readings[k] = i16.wrap(numbers[k]) }

    // Each half has room for eight, and the right half's go over those that the left didn't use.
    in_left = (left >> lead).count_ones()
    for k in 0..8 { out[count + k] = readings[k] }
    for k in 0..8 { out[count + in_left + k] = readings[8 + k] }
    count += (newlines >> lead).count_ones()
    at += 2 * half
  }

  Decoded { end: line_start(text, at + lead), lines: count, count }
}

const slot_bits = 12

// This multiplier was found by a search. It gives each layout a slot of its own, as a test checks.
inline fn slot_of(newlines: u64) -> Size {
  Int((newlines *% 0x3060_0609_0b5b_4739) >> (64 - slot_bits))
}

// For each slot, a half's newlines, and the places of its numbers' digits, each from last to first.
type Layouts { newlines: [u64; 1 << slot_bits], places: [[u8; 32]; 1 << slot_bits] }

const layouts = tabulate_layouts()

fn tabulate_layouts() -> Layouts {
  // No half has 64 newlines, so nothing matches an empty slot.
  var all = Layouts {
    newlines: [u64.max_value(); 1 << slot_bits],
    places: [[u8(0); 32]; 1 << slot_bits],
  }

  for newlines in all_layouts() {
    slot = slot_of(newlines)
    all.newlines[slot] = newlines
    var count = 0
    for end in lead..half_span {
      if (newlines >> end) & 1 == 0 { continue }
      for k in 0..4 { all.places[slot][4 * count + k] = u8(end - 1 - k) }
      count += 1
    }
  }

  all
}

// Every way that newlines can fall in a half, with three or four bytes between them.
fn all_layouts() -> List<u64> {
  var found = List<u64>()
  for first in 0..5 { found.append(layouts_from(u64(1) << first, first)) }
  found
}

fn layouts_from(newlines: u64, last: Size) -> List<u64> {
  var found: List<u64> = if last + 5 >= half_span { [newlines] } else { [] }
  for next in last + 4..min(last + 6, half_span) {
    found.append(layouts_from(newlines | (u64(1) << next), next))
  }

  found
}
