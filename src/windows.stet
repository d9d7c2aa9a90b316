// Scans that slide a window of `width` readings along a pull.
import ./force { Reading, Window, is_hardest_of }
import ./plain

// Finds the window with the greatest sum. If several tie, it's the first of them.
pub simd fn find_hardest(readings: [Reading], width: Size, taut: Reading) -> Window {
  require width <= readings.size
  claim same as plain.find_hardest
  claim is_hardest_of(result, readings, width, taut)

  var sum = readings[..width].sum(reading => Int(counted(reading, taut)))
  var hardest = Window { at: 0, sum }
  for at in 0..readings.size - width {
    sum += change_at(readings, at, width, taut)
    if sum > hardest.sum { hardest = Window { at: at + 1, sum } }
  }

  hardest
}

// What a window's sum gains as it moves from `at` to the next reading.
inline fn change_at(readings: [Reading], at: Size, width: Size, taut: Reading) -> i32 {
  counted(readings[at + width], taut) - counted(readings[at], taut)
}

inline fn counted(reading: Reading, taut: Reading) -> i32 {
  if reading >= taut { reading } else { 0 }
}
