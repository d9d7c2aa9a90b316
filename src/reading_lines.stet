// Turns lines of text into readings. This is where a large diary spends most of its time.
import hint
import masks
import ./force { Reading }

// Appends a reading for each line that isn't blank, and returns the number of lines. `text` holds
// whole lines, though the last needn't end with a newline.
pub simd fn decode(text: [u8], edit readings: List<Reading>) -> Int {
  tested claim same as plain_decode

  var line_count = 0, start: Size = 0, block: Size = 0

  // The margin lets a line that starts anywhere in the block be loaded as one word.
  while block + 64 + 8 <= text.size {
    var newlines = masks.bitmask_x64(k => text[block + k] == '\n')
    while newlines != 0 {
      end = block + newlines.trailing_zeros()
      line_count += 1
      if decode_word(text.load_le64(start), end - start) is some(reading) {
        readings.push(reading)
      } else {
        hint.cold_path()
        decode_line(text[start..end], line_count, edit readings)
      }

      start = end + 1
      newlines = masks.clear_first_set_bit(newlines)
    }

    block += 64
  }

  while start < text.size {
    end = start + text[start..].find_or_end('\n')
    line_count += 1
    decode_line(text[start..end], line_count, edit readings)
    start = end + 1
  }

  line_count
}

// `line` counts from 1, within the text that was given to `decode`.
pub data BadReading { line: Int }

fn decode_line(text: [u8], line: Int, edit readings: List<Reading>) {
  trimmed = text.trim()
  if trimmed.is_empty() { return }
  number = trimmed.to_int() else fail BadReading { line }
  readings.push(Reading.of(number) else fail BadReading { line })
}

// Decodes the line in the lowest `size` bytes of `word`, all its digits at once. It only knows the
// usual line, which has an optional minus, one to five digits and an optional CR.
inline fn decode_word(word: u64, size: Int) -> Reading? {
  if not (1 <= size <= 7) { return none }
  minus = Int((word & 0xff) == '-')
  carriage_return = Int(((word >> (8 * size - 8)) & 0xff) == '\r')
  digit_count = size - minus - carriage_return
  if not (1 <= digit_count <= 5) { return none }

  // The digits move to the top of the word, which pads the number with leading zeros.
  digits = ((word >> (8 * minus)) ^ 0x3030_3030_3030_3030) <<% (64 - 8 * digit_count)

  // Adding 0x76 sets the top bit of a byte that's more than 9.
  if ((digits | (digits +% 0x7676_7676_7676_7676)) & 0x8080_8080_8080_8080) != 0 { return none }

  pairs = ((digits *% (1 + (10 << 8))) >> 8) & 0x00ff_00ff_00ff_00ff
  fours = ((pairs *% (1 + (100 << 16))) >> 16) & 0x0000_ffff_0000_ffff
  magnitude = Int((fours *% (1 + (10_000 << 32))) >> 32)
  Reading.of(magnitude * (1 - 2 * minus))
}

fn plain_decode(text: [u8], edit readings: List<Reading>) -> Int {
  lines = text.split_inclusive('\n')
  for index, line in lines {
    if line.trim().is_empty() { continue }
    if line.trim().to_int() is some(number) and -32_768 <= number <= 32_767 {
      readings.push(i16(number))
    } else {
      fail BadReading { line: index + 1 }
    }
  }

  lines.size
}
