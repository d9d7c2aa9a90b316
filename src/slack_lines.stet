// Passes over lines whose readings are plainly below some level. It checks and counts them, but
// doesn't work out their values, which don't matter while the traces are slack.
import masks
import ./rows { Row, line_start, prefetch_after, row_at, row_of, runs_of_five }

// A row answers for `stride` bytes. Rows overlap by four, so any five digits are together in one.
const lead = 3
const stride = 60

// A lane counts the newlines of this many rows in its low four bits.
const group_size = 15

// `end` is where the next line starts.
pub data Skimmed { end: Size, lines: Size }

// Passes over lines from `start` that each hold a reading below `level`. It may stop at any line,
// and soon does if one is unusual or has five digits.
pub fn skim(text: [u8], start: Size, level: Int) -> Skimmed {
  require start <= text.size, level >= 1
  require start == 0 or text[start - 1] == '\n'
  tested claim start <= result.end <= text.size
  claim result.end == start or text[result.end - 1] == '\n'
  tested claim are_all_below(text[start..result.end], result.lines, level)

  if start <= lead { return Skimmed { end: start, lines: 0 } }
  skim_in_rows(text, start, level)
}

spec fn are_all_below(text: [u8], line_count: Size, level: Int) -> Bool {
  lines = text.split_inclusive('\n')
  lines.size == line_count and every line in lines {
    line.trim().to_int() is some(number) and -32_768 <= number < min(level, 32_768)
  }
}

// How far rows have got, which may be partway through a line.
type Progress { at: Size, lines: Size }

simd fn skim_in_rows(text: [u8], start: Size, level: Int) -> Skimmed {
  require start > lead, level >= 1

  // The commonest cases only need a count of digits, in lines that have no CR.
  var done = Progress { at: start, lines: 0 }
  if level >= 10_000 {
    skim_while(text, edit done, false, row => runs_of_five(digits_in(row)))
  } else if level >= 100 {
    skim_while(text, edit done, false, row => {
      digits = digits_in(row)
      digits & (digits >> 1) & (digits >> 2)
    })
  }

  // A number is below the level if it's shorter, or as long with a lower first digit.
  more_digits = min(level.ilog10(), 3)
  first_digit = u8('0' + min(level / 10.pow(more_digits), 10))
  (second, third) = (min(1, more_digits), min(2, more_digits))
  skim_while(text, edit done, true, row => {
    digits = digits_in(row)
    high_or_later = masks.bitmask_x64(k => row[k] >= first_digit) | (digits & (digits <<% 1))
    high_or_later & (digits >> second) & (digits >> third) & (digits >> more_digits)
  })

  Skimmed { end: line_start(text, done.at), lines: done.lines }
}

// Other bytes that are this high get their whole group refused.
inline fn digits_in(row: Row) -> u64 { masks.bitmask_x64(k => row[k] >= '0') }

// Goes on until `too_high` sets a bit for a row, or a group of rows has an unusual line.
inline fn skim_while(text: [u8], edit done: Progress, allows_cr: Bool, too_high: fn(Row) -> u64) {
  require done.at > lead

  loop {
    var faults = [u8(0); 64], sums = [u8(0); 64], at = done.at - lead
    stop = min(at + group_size * stride, text.size - 63)
    while at < stop {
      prefetch_after(text, at)
      (row, before) = (row_at(text, at), row_at(text, at - 1))
      if too_high(row) != 0 { break }
      for k in 0..64 {
        rule = if allows_cr { rules_with_cr[Int(row[k] & 63)] } else { rules[Int(row[k] & 63)] }
        faults[k] |= if allows_cr {
          (rule & kinds[Int(before[k] & 63)]) | (row[k] & 0xc0)
        } else {
          rule & (before[k] ^ 0x10)
        }

        sums[k] = sums[k] +% rule
      }

      at += stride
    }

    if masks.bitmask_x64(k => faults[k] & 0xf0 != 0) != 0 { return }
    var newlines: u64 = 0
    for k in 0..64 { newlines += u64(sums[k] & counted_lanes[k]) }
    is_full = at + lead == done.at + group_size * stride
    done = Progress { at: at + lead, lines: done.lines + Int(newlines) }
    if not is_full { return }
  }
}

const counted_lanes = row_of(k => if lead <= k < lead + stride { 0x0f } else { 0 })

// A byte's rule has the bits that the kind of the byte before it mustn't have, and a 1 if it's a
// newline. With no CRs, a byte's kind is just itself with 0x10 flipped: a digit has 0x20, a newline
// has 0x10, a minus has both, and a byte beyond the table has 0x40 or 0x80.
const rules = row_of(byte => rule_for(byte))

table rule_for(byte: u8) -> u8 {
  '0'..='9' => 0xc0
  '\n'      => 0xd1
  '-'       => 0xe0
  else      => 0xf0
}

// With CRs, the kinds need a table of their own.
const rules_with_cr = row_of(byte => rule_with_cr_for(byte))
const kinds = row_of(byte => kind_of(byte))

table rule_with_cr_for(byte: u8) -> u8 {
  '0'..='9' => 0x80
  '\n'      => 0x51
  '-'       => 0xe0
  '\r'      => 0xd0
  else      => 0xf0
}

table kind_of(byte: u8) -> u8 {
  '\n'      => 0x10
  '0'..='9' => 0x20
  '-'       => 0x40
  '\r'      => 0x80
  else      => 0xf0
}
