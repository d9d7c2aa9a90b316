// Turns lines of text into readings. This is where a large diary spends most of its time.
import masks
import ./force { Reading }

// The lines that end within this many bytes are decoded side by side, one in each lane.
const window = 512
const word_size = 8

// Appends a reading for each line that isn't blank, and returns the number of lines. `text` holds
// whole lines, though the last needn't end with a newline.
pub simd fn decode(text: [u8], edit readings: List<Reading>) -> Int {
  tested claim same as plain_decode

  var words = [u64(0); window], values = [i16(0); window]
  var line_count = 0, start: Size = 0
  while start < text.size {
    if start >= word_size and start + window <= text.size {
      (count, next) = gather_line_ends(text[start - word_size..start + window], edit words)
      if count > 0 and decode_words(words[..count], edit values[..count]) {
        readings.extend(values[..count])
        line_count += count
        start += next
        continue
      }
    }

    // The text's first and last lines go one at a time, and so does a window with an unusual line.
    stop = min(if start < word_size { word_size } else { start + window }, text.size)
    while start < stop {
      end = start + text[start..].find_or_end('\n')
      line_count += 1
      decode_line(text[start..end], line_count, edit readings)
      start = end + 1
    }
  }

  line_count
}

// `line` counts from 1, within the text that was given to `decode`.
pub data BadReading { line: Int }

fn decode_line(text: [u8], line: Int, edit readings: List<Reading>) {
  trimmed = text.trim()
  if trimmed.is_empty() { return }
  number = trimmed.to_int() else fail BadReading { line }
  readings.push(Reading.of(number) else fail BadReading { line })
}

// `text` is a window and the word before it. Stores the word that comes before each newline, and
// returns how many there are, and where in the window the next line starts.
inline fn gather_line_ends(text: [u8], edit words: [u64; window]) -> (Size, Size) {
  require text.size == word_size + window

  var count: Size = 0, next: Size = 0
  for block in 0..window by 64 {
    var newlines = masks.bitmask_x64(k => text[word_size + block + k] == '\n')
    while newlines != 0 {
      end = block + newlines.trailing_zeros()
      words[count] = text.load_be64(end)
      count += 1
      next = end + 1
      newlines = masks.clear_first_set_bit(newlines)
    }
  }

  (count, next)
}

// Each word has a line's last byte as its lowest. Returns false unless every line is of the usual
// kind, which is an optional minus, one to five digits and an optional CR.
inline fn decode_words(words: [u64], edit values: [Reading]) -> Bool {
  require values.size == words.size

  var unusual: u64 = 0
  for index, whole_word in words {
    word = if (whole_word & 0xff) == '\r' { whole_word >> 8 } else { whole_word }

    // Adding 0x76 sets the top bit of a byte that's more than 9. A carry only spoils higher bytes.
    bytes = word ^ 0x3030_3030_3030_3030
    others = (bytes | (bytes +% 0x7676_7676_7676_7676)) & 0x0000_8080_8080_8080

    // This is the lowest bit of the byte before the digits, or 0 if there are more than five.
    edge = (others & (0 -% others)) >> 7
    one_before = (edge <<% 8) -% edge
    is_negative = ((word ^ 0x2d2d_2d2d_2d2d_2d2d) & one_before) == 0
    before_line = if is_negative { one_before <<% 8 } else { one_before }

    digits = bytes & (edge -% 1)
    low_four = u32.wrap(digits)
    pairs = (low_four & 0x00ff_00ff) + 10 * ((low_four >> 8) & 0x00ff_00ff)
    magnitude = (pairs & 0xffff) + 100 * (pairs >> 16) + 10_000 * (u32.wrap(digits >> 32) & 0xff)
    values[index] = i16.wrap(if is_negative { 0 -% magnitude } else { magnitude })

    unusual |= others & 0x80                                 // It has no digits.
    unusual |= u64(edge == 0) | u64(magnitude >> 15)         // It's too large.
    unusual |= (word ^ 0x0a0a_0a0a_0a0a_0a0a) & before_line  // There's more on the line.
  }

  unusual == 0
}

fn plain_decode(text: [u8], edit readings: List<Reading>) -> Int {
  lines = text.split_inclusive('\n')
  for index, line in lines {
    if line.trim().is_empty() { continue }
    if line.trim().to_int() is some(number) and -32_768 <= number <= 32_767 {
      readings.push(i16(number))
    } else {
      fail BadReading { line: index + 1 }
    }
  }

  lines.size
}
