// Passes over lines whose readings are plainly below some level. It checks and counts them, but
// doesn't work out their values, which don't matter while the traces are slack.
part proofs/slack_lines

import masks
import ./lines { decodes_as, readings_in, starts_a_line }
import ./proofs/usual_lines {
  are_usual, is_digit, is_digit_at, magnitude, may_follow, numbers_ending,
}
import ./rows { Row, line_start, prefetch_after, row_at, row_of, runs_of_five }

// A row answers for `stride` bytes. Rows overlap by four, so any five digits are together in one.
const lead = 3
const stride = 60

// A lane counts the newlines of this many rows in its low four bits.
const group_size = 15

// `end` is where the next line starts.
pub data Skimmed { end: Size, lines: Size }

// Passes over lines from `start` that each hold a reading below `level`. It may stop at any line,
// and soon does if one is unusual or has five digits.
pub fn skim(text: [u8], start: Size, level: Int) -> Skimmed {
  require start <= text.size, level >= 1
  require start == 0 or text[start - 1] == '\n'
  claim start <= result.end <= text.size
  claim result.end == start or text[result.end - 1] == '\n'
  claim are_all_below(text[start..result.end], result.lines, level)
  claim never panics
  claim terminates

  if start <= lead { return Skimmed { end: start, lines: 0 } }
  skim_in_rows(text, start, level)
}

// Each line has a reading, and it's below the level.
pub spec fn are_all_below(text: [u8], line_count: Int, level: Int) -> Bool {
  readings = readings_in(text)
  decodes_as(text, line_count, readings)
    and readings.size == line_count
    and every reading in readings { reading < level }
}

// How far rows have got, which may be partway through a line.
type Progress { at: Size, lines: Size }

simd fn skim_in_rows(text: [u8], start: Size, level: Int) -> Skimmed {
  require start > lead, level >= 1
  proved require starts_a_line(text, start)
  claim start <= result.end and starts_a_line(text, result.end)
  claim are_all_below(text[start..result.end], result.lines, level)

  spec goal = Goal { start, level }
  proof ceiling_is_low_enough(level)

  // The commonest cases only need a count of digits, in lines that have no CR.
  var done = Progress { at: start, lines: 0 }
  if level >= 10_000 {
    skim_while(text, edit done, false, proof_only(goal), row => five_digits_in(row))
  } else if level >= 100 {
    skim_while(text, edit done, false, proof_only(goal), row => three_digits_in(row))
  }

  // A number is below the level if it's shorter, or as long with a lower first digit.
  more_digits = min(level.ilog10(), 3)
  first_digit = u8('0' + min(level / 10.pow(more_digits), 10))
  prove more_digits == more_digits_of(level) and first_digit == first_digit_of(level)
  skim_while(
    text,
    edit done,
    true,
    proof_only(goal),
    row => high_digits_in(row, first_digit, more_digits),
  )

  end = line_start(text, done.at)
  proof skimmed_lines_are_below(text, goal, done, end)
  Skimmed { end, lines: done.lines }
}

inline fn five_digits_in(row: Row) -> u64 {
  claim if result == 0 { has_no_number_from(row, ':', 3) }

  runs_of_five(digits_in(row))
}

inline fn three_digits_in(row: Row) -> u64 {
  claim if result == 0 { has_no_number_from(row, '0', 2) }

  digits = digits_in(row)
  digits & (digits >> 1) & (digits >> 2)
}

inline fn high_digits_in(row: Row, first_digit: u8, more_digits: Int) -> u64 {
  require 0 <= more_digits <= 3
  claim if result == 0 { has_no_number_from(row, first_digit, more_digits) }

  (second, third) = (min(1, more_digits), min(2, more_digits))
  digits = digits_in(row)
  high = masks.bitmask_x64(k => row[k] >= first_digit)
  high_or_later = high | (digits & (digits <<% 1))
  found = high_or_later & (digits >> second) & (digits >> third) & (digits >> more_digits)
  prove every k in 0..64 {
    has_bit(found, k)
      == ((has_bit(high, k) or (has_bit(digits, k) and has_bit(digits, k - 1)))
        and has_bit(digits, k + second)
        and has_bit(digits, k + third)
        and has_bit(digits, k + more_digits))
  }

  found
}

// Other bytes that are this high get their whole group refused.
inline fn digits_in(row: Row) -> u64 {
  claim every k in 0..64 { has_bit(result, k) == (row[k] >= '0') }

  masks.bitmask_x64(k => row[k] >= '0')
}

// Goes on until `too_high` sets a bit for a row, or a group of rows has an unusual line.
inline fn skim_while(
  text: [u8],
  edit done: Progress,
  allows_cr: Bool,
  goal: ProofOnly<Goal>,
  too_high: fn(Row) -> u64,
) {
  require done.at > lead
  proved require goal.is_met_by(text, done, allows_cr)
  proved require every row: Row {
    if too_high(row) == 0 { goal.lets_through(row) }
  }

  claim goal.is_met_by(text, done, allows_cr)

  loop {
    invariant done.at > lead and goal.is_met_by(text, done, allows_cr)

    var faults = [u8(0); 64], sums = [u8(0); 64], at = done.at - lead
    stop = min(at + group_size * stride, text.size - 63)
    spec var row_count = 0
    proof no_newlines_yet(sums)
    while at < stop {
      invariant 0 <= row_count <= group_size
        and at + lead == done.at + row_count * stride
        and at + lead <= text.size
      invariant every k in 0..64 { sums[k] & 0x0f <= row_count }
      invariant if are_faultless(faults) {
        goal.is_met_to(text, at + lead, done.lines + newlines_in(sums, 64), allows_cr)
      }

      prefetch_after(text, at)
      (row, before) = (row_at(text, at), row_at(text, at - 1))
      if too_high(row) != 0 { break }
      spec (old_faults, old_sums) = (faults, sums)
      check_row(row, before, allows_cr, edit faults, edit sums)
      proof if are_faultless(faults) {
        prove are_faultless(old_faults)
        one_more_row(text, goal, at, done.lines, row, old_sums, sums, allows_cr)
      }

      spec row_count += 1
      at += stride
    }

    if has_fault(faults) { return }
    is_full = at + lead == done.at + group_size * stride
    done = Progress { at: at + lead, lines: done.lines + Int(count_newlines(sums)) }
    if not is_full { return }
  }
}

inline fn check_row(row: Row, before: Row, allows_cr: Bool, edit faults: Row, edit sums: Row) {
  claim every k in 0..64 {
    if faults[k] & 0xf0 == 0 {
      (old faults)[k] & 0xf0 == 0 and passes(before[k], row[k], allows_cr)
    }
  }

  claim every k in 0..64 {
    if (old sums)[k] & 0x0f < 15 {
      sums[k] & 0x0f == ((old sums)[k] & 0x0f) + Int(row[k] & 63 == '\n')
    }
  }

  for k in 0..64 {
    faults[k] |= fault_of(before[k], row[k], allows_cr)
    sums[k] = sums[k] +% rule_of(row[k], allows_cr)
  }

  prove every k in 0..64 {
    (if faults[k] & 0xf0 == 0 {
      (old faults)[k] & 0xf0 == 0 and passes(before[k], row[k], allows_cr)
    })
      and if (old sums)[k] & 0x0f < 15 {
        sums[k] & 0x0f == ((old sums)[k] & 0x0f) + Int(row[k] & 63 == '\n')
      }
  } by {
    rules_are_right(before[k], row[k], allows_cr, (old faults)[k], (old sums)[k])
  }
}

inline fn rule_of(byte: u8, allows_cr: Bool) -> u8 {
  if allows_cr { rules_with_cr[Int(byte & 63)] } else { rules[Int(byte & 63)] }
}

inline fn fault_of(before: u8, byte: u8, allows_cr: Bool) -> u8 {
  rule = rule_of(byte, allows_cr)
  if allows_cr { (rule & kinds[Int(before & 63)]) | (byte & 0xc0) } else { rule & (before ^ 0x10) }
}

inline fn has_fault(faults: Row) -> Bool {
  claim result or are_faultless(faults)

  masks.bitmask_x64(k => faults[k] & 0xf0 != 0) != 0
}

inline fn count_newlines(sums: Row) -> u64 {
  claim result == newlines_in(sums, 64)

  var newlines: u64 = 0
  for k in 0..64 { newlines += u64(sums[k] & counted_lanes[k]) }
  newlines
}

const counted_lanes = row_of(k => if lead <= k < lead + stride { 0x0f } else { 0 })

// A byte's rule has the bits that the kind of the byte before it mustn't have, and a 1 if it's a
// newline. With no CRs, a byte's kind is just itself with 0x10 flipped: a digit has 0x20, a newline
// has 0x10, a minus has both, and a byte beyond the table has 0x40 or 0x80.
const rules = row_of(byte => rule_for(byte))

table rule_for(byte: u8) -> u8 {
  '0'..='9' => 0xc0
  '\n'      => 0xd1
  '-'       => 0xe0
  else      => 0xf0
}

// With CRs, the kinds need a table of their own.
const rules_with_cr = row_of(byte => rule_with_cr_for(byte))
const kinds = row_of(byte => kind_of(byte))

table rule_with_cr_for(byte: u8) -> u8 {
  '0'..='9' => 0x80
  '\n'      => 0x51
  '-'       => 0xe0
  '\r'      => 0xd0
  else      => 0xf0
}

table kind_of(byte: u8) -> u8 {
  '\n'      => 0x10
  '0'..='9' => 0x20
  '-'       => 0x40
  '\r'      => 0x80
  else      => 0xf0
}
