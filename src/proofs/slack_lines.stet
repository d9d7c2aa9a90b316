// Shows that the rows which are skimmed hold only usual lines, with low numbers.
part of slack_lines

spec data Goal { start: Int, level: Int }

// The lowest number that's refused is a first digit and then this many zeros. A first digit of ':'
// stands for ten.
spec fn more_digits_of(level: Int) -> Int {
  if level >= 1000 { 3 } else if level >= 100 { 2 } else if level >= 10 { 1 } else { 0 }
}

spec fn place_of(level: Int) -> Int {
  if level >= 1000 { 1000 } else if level >= 100 { 100 } else if level >= 10 { 10 } else { 1 }
}

spec fn first_digit_of(level: Int) -> Int {
  48
    + if level >= 1000 {
      min(level / 1000, 10)
    } else if level >= 100 {
      level / 100
    } else if level >= 10 {
      level / 10
    } else {
      level
    }
}

spec fn has_digits(row: [u8], from: Int, count: Int) -> Bool {
  is_digit_at(row, from)
    and (count < 2 or is_digit_at(row, from + 1))
    and (count < 3 or is_digit_at(row, from + 2))
    and (count < 4 or is_digit_at(row, from + 3))
    and (count < 5 or is_digit_at(row, from + 4))
}

spec fn has_no_number_from(row: Row, first_digit: Int, more_digits: Int) -> Bool {
  every k in 0..64 {
    not has_digits(row, k, more_digits + 2)
      and not (has_digits(row, k, more_digits + 1) and row[k] >= first_digit)
  }
}

spec fn Goal.lets_through(self, row: Row) -> Bool {
  has_no_number_from(row, first_digit_of(@level), more_digits_of(@level))
}

// The bytes from `start` to `to` are usual, have this many newlines, and have only low numbers.
spec fn Goal.is_met_to(self, text: [u8], to: Int, line_count: Int, allows_cr: Bool) -> Bool {
  lead < @start <= to <= text.size
    and @level >= 1
    and text[@start - 1] == '\n'
    and are_usual(text, @start, to)
    and (allows_cr or text[to - 1] != '\r')
    and line_count == text[@start..to].count(byte => byte == '\n')
    and (to == @start or every end in @start..to + 2 { magnitude(text, end) < min(@level, 10_000) })
}

spec fn Goal.is_met_by(self, text: [u8], done: Progress, allows_cr: Bool) -> Bool {
  @is_met_to(text, done.at, done.lines, allows_cr)
}

spec fn are_faultless(faults: Row) -> Bool {
  every k in 0..64 { faults[k] & 0xf0 == 0 }
}

spec fn newlines_in(sums: Row, lanes: Int) -> Int {
  require lanes <= 64
  decreases lanes
  claim 0 <= result <= 15 * max(lanes, 0)

  if lanes <= lead { return 0 }
  newlines_in(sums, lanes - 1)
    + if lanes <= lead + stride { Int(sums[lanes - 1] & 0x0f) } else { 0 }
}

// Without CRs, a byte is only fully checked along with the one after it.
spec fn passes(before: u8, byte: u8, allows_cr: Bool) -> Bool {
  if allows_cr {
    before >= 64 or may_follow(before, byte)
  } else {
    before < 64 and (not is_plain(before) or (byte & 63 != '\r' and may_follow(before, byte & 63)))
  }
}

spec fn is_plain(byte: u8) -> Bool { is_digit(byte) or byte == '\n' or byte == '-' }

proof fn rules_are_right(before: u8, byte: u8, allows_cr: Bool, faults: u8, sum: u8) {
  claim if (faults | fault_of(before, byte, allows_cr)) & 0xf0 == 0 {
    faults & 0xf0 == 0 and passes(before, byte, allows_cr)
  }

  claim if sum & 0x0f < 15 {
    (sum +% rule_of(byte, allows_cr)) & 0x0f == (sum & 0x0f) + Int(byte & 63 == '\n')
  }
}

proof fn ceiling_is_low_enough(level: Int) {
  require level >= 1
  claim (first_digit_of(level) - 48) * place_of(level) <= min(level, 10_000)
}

proof fn no_newlines_yet(sums: Row) {
  require every k in 0..64 { sums[k] == 0 }
  claim every lanes in 0..65 { newlines_in(sums, lanes) == 0 }
}

proof fn row_is_usual(text: [u8], at: Int, lanes: Int, allows_cr: Bool) {
  require 1 <= at, at + 64 <= text.size, lead <= lanes <= lead + stride
  require is_plain(text[at + lead - 1]) or (allows_cr and text[at + lead - 1] == '\r')
  require every k in 0..64 { passes(text[at + k - 1], text[at + k], allows_cr) }
  claim are_usual(text, at + lead, at + lanes) and (allows_cr or text[at + lanes - 1] != '\r')

  if lanes == lead { return }
  row_is_usual(text, at, lanes - 1, allows_cr)
}

proof fn row_is_counted(text: [u8], at: Int, lanes: Int, before: Row, after: Row) {
  require 0 <= at, at + 64 <= text.size, lead <= lanes <= lead + stride
  require every k in lead..lead + stride {
    after[k] & 0x0f == (before[k] & 0x0f) + Int(text[at + k] == '\n')
  }

  claim newlines_in(after, lanes)
    == newlines_in(before, lanes) + text[at + lead..at + lanes].count(byte => byte == '\n')

  if lanes > lead { row_is_counted(text, at, lanes - 1, before, after) }
}

proof fn number_is_low(text: [u8], goal: Goal, at: Int, row: Row, last: Int) {
  require 0 <= at, at + 64 <= text.size, every k in 0..64 { row[k] == text[at + k] }
  require goal.level >= 1, goal.lets_through(row), last < 64
  require last >= 4 or (last >= 1 and not is_digit(row[last - 1]))
  claim magnitude(text, at + last + 1) < min(goal.level, 10_000)
}

proof fn one_more_row(
  text: [u8],
  goal: Goal,
  at: Int,
  earlier_lines: Int,
  row: Row,
  before: Row,
  after: Row,
  allows_cr: Bool,
) {
  require 1 <= at, at + 64 <= text.size, every k in 0..64 { row[k] == text[at + k] }
  require goal.is_met_to(text, at + lead, earlier_lines + newlines_in(before, 64), allows_cr),
    goal.lets_through(row)
  require every k in 0..64 { passes(text[at + k - 1], row[k], allows_cr) }
  require every k in 0..64 {
    after[k] & 0x0f == (before[k] & 0x0f) + Int(row[k] & 63 == '\n')
  }

  claim goal.is_met_to(text, at + lead + stride, earlier_lines + newlines_in(after, 64), allows_cr)

  row_is_usual(text, at, lead + stride, allows_cr)

  row_is_counted(text, at, lead + stride, before, after)
  prove every end in goal.start..at + lead + stride + 2 {
    magnitude(text, end) < min(goal.level, 10_000)
  } by {
    if end > at + lead + 1 or (at + lead == goal.start and end > goal.start) {
      number_is_low(text, goal, at, row, end - 1 - at)
    }
  }
}

proof fn numbers_are_low(text: [u8], from: Int, to: Int, ceiling: Int) {
  require every end in from..to { magnitude(text, end) < ceiling }
  claim every number in numbers_ending(text, from, to) { -ceiling < number < ceiling }
  decreases to - from

  if from < to { numbers_are_low(text, from, to - 1, ceiling) }
}

proof fn skimmed_lines_are_below(text: [u8], goal: Goal, done: Progress, end: Int) {
  require goal.is_met_by(text, done, true), 1 <= end <= done.at, text[end - 1] == '\n'
  require every i in end..done.at { text[i] != '\n' }
  claim goal.start <= end and are_all_below(text[goal.start..end], done.lines, goal.level)

  numbers_are_low(text, goal.start, end, min(goal.level, 10_000))
  readings =
    numbers_ending(text, goal.start, end).map(number => i16(max(min(number, 10_000), -10_000)))
  usual_lines.usual_lines_decode(text, goal.start, end, readings)
  prove text[end..done.at].count(byte => byte == '\n') == 0
}
