// Decodes lines that have just three or four digits, as nearly all of a pull's do.
part proofs/pull_lines

import masks
import ./lines { decodes_as, starts_a_line }
import ./proofs/lines as line_lemmas
import ./proofs/rows as row_lemmas { is_read_to, rank }
import ./proofs/usual_lines { is_digit_at, number_before }
import ./force { Reading }
import ./reading_lines { Decoded, is_decoding_of }
import ./rows { Row, line_start, numbers_in, prefetch_after, row_at }

// Lines of both lengths are slower, so a run of one length is sought again after this many bytes.
const mixed_run = 2048

// Decodes lines from `start`, until it comes near one of another kind, or the end of `text` or
// `out`.
pub fn decode(text: [u8], start: Size, edit out: [Reading]) -> Decoded {
  require start <= text.size
  require start == 0 or text[start - 1] == '\n'
  claim start <= result.end and starts_a_line(text, result.end)
  claim is_decoding_of(text[start..result.end], result, out)
  claim never panics
  claim terminates

  var done = Decoded { end: start, lines: 0, count: 0 }
  while done.end >= lead and done.end + 64 <= text.size {
    // Each decoder takes over at the start of a line.
    invariant starts_a_line(text, done.end) and is_decoding_of(text[start..done.end], done, out)

    spec (at_first, out_at_first) = (done, out)
    done = if text[done.end + 3] == '\n' {
      decode_even<3>(text, done, edit out)
    } else {
      decode_even<4>(text, done, edit out)
    }

    proof decoding_goes_on(text, start, text.size, at_first, done, out_at_first, out)
    spec out_so_far = out
    further = decode_mixed(text.first_items(done.end + mixed_run), done, edit out)
    proof decoding_goes_on(
      text,
      start,
      min(done.end + mixed_run, text.size),
      done,
      further,
      out_so_far,
      out,
    )
    if further.end == done.end { break }
    done = further
  }

  done
}

// Goes on from `from`, while each line in a row has exactly `digit_count` digits.
simd fn decode_even<digit_count>(text: [u8], from: Decoded, edit out: [Reading]) -> Decoded {
  proved require 3 <= digit_count <= 4,
    from.end >= 1,
    starts_a_line(text, from.end),
    from.count <= out.size
  claim goes_on_from(from, result, text, old out, out)

  line_size = digit_count + 1
  line_count = 64 / line_size
  var lowest = [u8(0); 64], range = [u8(255); 64]
  for k in 0..line_count * line_size {
    (lowest[k], range[k]) = if k % line_size == digit_count { ('\n', 0) } else { ('0', 9) }
  }

  var at = from.end, count = from.count
  (last_at, last_count) = (text.size - 64, out.size - 16)
  while at <= last_at and count <= last_count {
    invariant is_read_to(text, from.end, at, out[from.count..count]) and text[at - 1] == '\n'

    prefetch_after(text, at)
    var digits = row_at(text, at), ordered = [u8(0); 64]
    for k in 0..64 { digits[k] = digits[k] -% lowest[k] }
    if masks.bitmask_x64(k => digits[k] > range[k]) != 0 { break }
    prove every k in 0..line_count * line_size {
      digits[k] == digit_at(text, at + k)
        and if k % line_size == digit_count {
          text[at + k] == '\n'
        } else {
          is_digit_at(text, at + k)
        }
    }

    // A line's newline is now a zero, which can serve as its fourth digit.
    for k in 0..64 {
      line = min(k / 4, line_count - 1)
      ordered[k] = digits[line * line_size + (digit_count - 1 - k % 4).floor_mod(line_size)]
    }

    prove every k in 0..64 { ordered[k] <= 9 }
    numbers = numbers_in(ordered)
    prove every line in 0..line_count {
      is_even_line(text, at + line * line_size, digit_count, i16.wrap(numbers[line]))
    }

    spec before = out
    for k in 0..16 { out[count + k] = i16.wrap(numbers[k]) }
    proof even_lines_are_read(
      text,
      from.end,
      at,
      digit_count,
      before[from.count..count],
      out[count..count + line_count],
    )
    count += line_count
    at += line_count * line_size
  }

  proof row_lemmas.read_lines_decode(text, from.end, at, at, out[from.count..count])
  Decoded { end: at, lines: count, count }
}

// Each half of a row answers for the newlines in `half` bytes, and sees the four bytes before them.
const lead = 4
const half = 30
const half_span = lead + half

// Half a row of these lines can only be laid out in 520 ways, so a table says where their digits
// are.
simd fn decode_mixed(text: [u8], from: Decoded, edit out: [Reading]) -> Decoded {
  require from.end >= lead
  proved require starts_a_line(text, from.end), from.count <= out.size
  claim goes_on_from(from, result, text, old out, out)

  var at = from.end - lead, count = from.count
  (last_at, last_count) = (text.size - 64, out.size - 16)
  while at <= last_at and count <= last_count {
    invariant is_read_to(text, from.end, at + lead, out[from.count..count])
      and is_in_short_line(text, at + lead)

    prefetch_after(text, at)
    row = row_at(text, at)
    newlines = masks.bitmask_x64(k => row[k] == '\n')
    (left, right) = (newlines & ((1 << half_span) - 1), newlines >> half)
    (left_slot, right_slot) = (slot_of(left), slot_of(right))
    if layouts.newlines[left_slot] != left or layouts.newlines[right_slot] != right { break }

    // The newline before a number of three digits serves as its leading zero.
    var digits = [u8(0); 64]
    for k in 0..64 {
      digits[k] = if row[k] == '\n' { 0 } else { row[k] -% '0' }
    }

    if masks.bitmask_x64(k => digits[k] > 9) != 0 { break }

    prove every k in 0..64 { digits[k] <= 9 and digits[k] == digit_at(text, at + k) }
    prove every k in 0..64 {
      if has_bit(newlines, k) { text[at + k] == '\n' } else { is_digit_at(text, at + k) }
    }

    readings = gather(digits, left_slot, right_slot)
    spec before = out
    proof slot_has_a_layout(left_slot, left)
    proof slot_has_a_layout(right_slot, right)

    // Each half has room for eight, and the right half's go over those that the left didn't use.
    in_left = (left >> lead).count_ones()
    for k in 0..8 { out[count + k] = readings[k] }
    for k in 0..8 { out[count + in_left + k] = readings[8 + k] }
    spec total = (newlines >> lead).count_ones()
    proof mixed_row_is_read(
      text,
      from.end,
      at,
      newlines,
      layouts.places[left_slot],
      layouts.places[right_slot],
      digits,
      readings,
      before[from.count..count],
    )
    prove out[from.count..count + total]
      == before[from.count..count] + readings[..in_left] + readings[8..8 + total - in_left]
    count += (newlines >> lead).count_ones()
    at += 2 * half
  }

  end = line_start(text, at + lead)
  proof row_lemmas.read_lines_decode(text, from.end, at + lead, end, out[from.count..count])
  Decoded { end, lines: count, count }
}

// Works out eight numbers for each half of a row, though it may have fewer lines.
inline fn gather(digits: Row, left_slot: Slot, right_slot: Slot) -> [i16; 16] {
  proved require every k in 0..64 { digits[k] <= 9 }
  claim every k in 0..8 {
    result[k] == gathered(digits, layouts.places[left_slot], k, 0)
  }

  claim every k in 0..8 {
    result[8 + k] == gathered(digits, layouts.places[right_slot], k, half)
  }

  var places = [u8(0); 64], ordered = [u8(0); 64], readings = [i16(0); 16]
  for k in 0..32 { places[k] = layouts.places[left_slot][k] }
  for k in 0..32 { places[32 + k] = layouts.places[right_slot][k] +% half }
  for k in 0..64 { ordered[k] = digits[Int(places[k] & 63)] }

  numbers = numbers_in(ordered)
  for k in 0..16 { readings[k] = i16.wrap(numbers[k]) }
  prove every k in 0..16 { readings[k] == rows.number_at(ordered, 4 * k) }
  readings
}

const slot_bits = 12

type Slot = Int where 0 <= it < 1 << slot_bits

// This multiplier was found by a search. It gives each layout a slot of its own, as a test checks.
inline fn slot_of(newlines: u64) -> Slot {
  Int((newlines *% 0x3060_0609_0b5b_4739) >> (64 - slot_bits))
}

// For each slot, a half's newlines, and the places of its numbers' digits, each from last to first.
// The build checks every slot, so the proof needn't follow how the table is made.
type Layouts { newlines: [u64; 1 << slot_bits], places: [[u8; 32]; 1 << slot_bits] }
  where every slot in 0..1 << slot_bits {
    newlines[slot] == u64.max_value() or is_sound_layout(newlines[slot], places[slot])
  }

// Newlines come four or five bytes apart, and each number's places are the four bytes before one.
fn is_sound_layout(newlines: u64, places: [u8; 32]) -> Bool {
  (every k in 0..half { (newlines >> k) & 0x1f != 0 })
    and (every k in 0..half_span { (newlines >> k) & 1 == 0 or (newlines >> k) & 0x0e == 0 })
    and every k in 0..half {
      ((newlines >> lead) >> k) & 1 == 0
        or has_places_of(places, ((newlines >> lead) & ((u64(1) << k) - 1)).count_ones(), k + lead)
    }
}

fn has_places_of(places: [u8; 32], number: Int, end: Int) -> Bool {
  0 <= number < 8 and every k in 0..4 { Int(places[4 * number + k]) + 1 + k == end }
}

const layouts = tabulate_layouts()

fn tabulate_layouts() -> Layouts {
  // No half has 64 newlines, so nothing matches an empty slot.
  var slots = [u64.max_value(); 1 << slot_bits], places = [[u8(0); 32]; 1 << slot_bits]
  for newlines in all_layouts() {
    slot = slot_of(newlines)
    slots[slot] = newlines
    var count = 0
    for end in lead..half_span {
      if (newlines >> end) & 1 == 0 { continue }
      for k in 0..4 { places[slot][4 * count + k] = u8(end - 1 - k) }
      count += 1
    }
  }

  Layouts { newlines: slots, places }
}

// Every way that newlines can fall in a half, with three or four bytes between them.
fn all_layouts() -> List<u64> {
  var found = List<u64>()
  for first in 0..5 { found.append(layouts_from(u64(1) << first, first)) }
  found
}

fn layouts_from(newlines: u64, last: Size) -> List<u64> {
  var found: List<u64> = if last + 5 >= half_span { [newlines] } else { [] }
  for next in last + 4..min(last + 6, half_span) {
    found.append(layouts_from(newlines | (u64(1) << next), next))
  }

  found
}
