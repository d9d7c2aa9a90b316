// A row is 64 bytes of a recording's text, which vector code handles all at once.

pub type Row = [u8; 64]

pub inline fn row_at(text: [u8], at: Size) -> Row {
  require at + 64 <= text.size

  var row = [u8(0); 64]
  for k in 0..64 { row[k] = text[at + k] }
  row
}

// Reads each four bytes as a number. They're the values of its digits, with the last digit first.
pub inline fn numbers_in(digits: Row) -> [i32; 16] {
  var pairs = [i16(0); 32], numbers = [i32(0); 16]

  // The product's high byte is the pair's high byte times ten, plus its low one.
  for k in 0..32 { pairs[k] = i16((digits.load_le16(2 * k) *% 0x010a) >> 8) }
  for k in 0..16 { numbers[k] = i32(pairs[2 * k]) + 100 * i32(pairs[2 * k + 1]) }
  numbers
}
