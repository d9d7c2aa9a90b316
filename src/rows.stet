// A row is 64 bytes of a recording's text, which vector code handles all at once.

pub type Row = [u8; 64]

pub inline fn row_at(text: [u8], at: Size) -> Row {
  require at + 64 <= text.size
  claim every k in 0..64 { result[k] == text[at + k] }

  var row = [u8(0); 64]
  for k in 0..64 { row[k] = text[at + k] }
  row
}

// A table with an entry for each lane, or for each byte below 64.
pub fn row_of(entry: fn(u8) -> u8) -> Row {
  var row = [u8(0); 64]
  for k in 0..64 { row[k] = entry(u8(k)) }
  row
}

// Rows are read in order, but the text is in a cache that's some way off.
pub inline fn prefetch_after(text: [u8], at: Size) { text.prefetch(at + 768) }

// Reads each four bytes as a number. They're the values of its digits, with the last digit first.
pub inline fn numbers_in(digits: Row) -> [i32; 16] {
  claim if every k in 0..64 { digits[k] <= 9 } {
    every k in 0..16 { result[k] == number_at(digits, 4 * k) }
  }

  var pairs = [i16(0); 32], numbers = [i32(0); 16]

  // The product's high byte is the pair's high byte times ten, plus its low one.
  for k in 0..32 { pairs[k] = i16((digits.load_le16(2 * k) *% 0x010a) >> 8) }
  prove every k in 0..32 {
    if digits[2 * k] <= 9 and digits[2 * k + 1] <= 9 {
      pairs[k] == Int(digits[2 * k]) + 10 * Int(digits[2 * k + 1])
    }
  }

  for k in 0..16 { numbers[k] = i32(pairs[2 * k]) + 100 * i32(pairs[2 * k + 1]) }
  numbers
}

pub spec fn number_at(digits: Row, at: Int) -> Int {
  require 0 <= at <= 60

  Int(digits[at])
    + 10 * Int(digits[at + 1])
    + 100 * Int(digits[at + 2])
    + 1000 * Int(digits[at + 3])
}

// Bit k is set if bits k to k + 4 are.
pub inline fn runs_of_five(bits: u64) -> u64 {
  pairs = bits & (bits >> 1)
  pairs & (pairs >> 2) & (bits >> 4)
}

// Where the line that holds `at` starts. It can't be the text's first line.
pub fn line_start(text: [u8], at: Size) -> Size {
  claim 1 <= result <= at and text[result - 1] == '\n' and every i in result..at { text[i] != '\n' }

  1 + (text[..at].find_last('\n') else panic("rows begin after a newline"))
}
