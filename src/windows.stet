// Scans that slide a window of `width` readings along a pull.
import ./force { Reading, Window, is_foot_of, is_hardest_of, window_sum }
import ./plain

// A window is still on its climb while it keeps this much of its sum.
const foot_percent = 90

// Finds the window with the greatest sum. If several tie, it's the first of them.
pub simd fn find_hardest(readings: [Reading], width: Size, taut: Reading) -> Window {
  require width <= readings.size
  claim same as plain.find_hardest
  claim is_hardest_of(result, readings, width, taut)

  var sum = readings[..width].sum(reading => Int(counted(reading, taut)))
  var hardest = Window { at: 0, sum }
  for at in 0..readings.size - width {
    sum += change_at(readings, at, width, taut)
    if sum > hardest.sum { hardest = Window { at: at + 1, sum } }
  }

  hardest
}

// Moves a window back to the foot of its climb, and returns where it then begins.
pub simd fn find_foot(readings: [Reading], window: Window, width: Size, taut: Reading) -> Size {
  require window.at + width <= readings.size
  proved require window.sum == window_sum(readings, window.at, width, taut)
  claim result == plain.find_foot(readings, window, width, taut)
  claim is_foot_of(result, window.at, readings, width, taut)

  least = (window.sum * foot_percent).ceil_div(100)
  var foot = window.at, sum = window.sum
  while foot > 0 {
    sum -= change_at(readings, foot - 1, width, taut)
    if sum < least { break }
    foot -= 1
  }

  foot
}

// What a window's sum gains as it moves from `at` to the next reading.
inline fn change_at(readings: [Reading], at: Size, width: Size, taut: Reading) -> i32 {
  counted(readings[at + width], taut) - counted(readings[at], taut)
}

inline fn counted(reading: Reading, taut: Reading) -> i32 {
  if reading >= taut { reading } else { 0 }
}
