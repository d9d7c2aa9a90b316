// Scans that slide a window of `width` readings along a pull.
import ./force { Reading, Window, is_foot_of, is_hardest_of, window_sum }
import ./plain

// A window is still on its climb while it keeps this much of its sum.
const foot_percent = 90

// A window moves this far at once, where none of the places on the way can matter.
const block_size = 32

// Finds the window with the greatest sum. If several tie, it's the first of them.
pub simd fn find_hardest(readings: [Reading], width: Size, taut: Reading) -> Window {
  require width <= readings.size
  claim same as plain.find_hardest
  claim is_hardest_of(result, readings, width, taut)

  last = readings.size - width
  var sum = readings[..width].sum(reading => Int(counted(reading, taut)))
  var hardest = Window { at: 0, sum }
  for from in 0..last by block_size {
    invariant sum == window_sum(readings, from, width, taut)

    // This covers the places that were skipped, too.
    invariant is_hardest_up_to(hardest, from, readings, width, taut)

    if from + block_size <= last {
      ahead = changes_from(readings, from, width, taut)
      if sum + ahead.gained <= hardest.sum {
        sum += ahead.gained - ahead.lost
        continue
      }
    }

    for at in from..min(from + block_size, last) {
      invariant sum == window_sum(readings, at, width, taut)
      invariant is_hardest_up_to(hardest, at, readings, width, taut)

      sum += change_at(readings, at, width, taut)
      if sum > hardest.sum { hardest = Window { at: at + 1, sum } }
    }
  }

  hardest
}

spec fn is_hardest_up_to(
  window: Window,
  last: Int,
  readings: [Reading],
  width: Size,
  taut: Int,
) -> Bool {
  window.at <= last <= readings.size - width
    and window_sum(readings, window.at, width, taut) == window.sum
    and (every i in 0..last + 1 { window_sum(readings, i, width, taut) <= window.sum })
    and every i in 0..window.at { window_sum(readings, i, width, taut) < window.sum }
}

// Moves a window back to the foot of its climb, and returns where it then begins.
pub simd fn find_foot(readings: [Reading], window: Window, width: Size, taut: Reading) -> Size {
  require window.at + width <= readings.size
  proved require window.sum == window_sum(readings, window.at, width, taut)
  claim result == plain.find_foot(readings, window.at, width, taut)
  claim is_foot_of(result, window.at, readings, width, taut)

  least = (window.sum * foot_percent).ceil_div(100)
  var foot = window.at, sum = window.sum
  while foot > 0 {
    invariant 0 <= foot <= window.at and sum == window_sum(readings, foot, width, taut)
    invariant every i in foot..window.at { window_sum(readings, i, width, taut) >= least }

    if foot >= block_size {
      behind = changes_from(readings, foot - block_size, width, taut)
      if sum - behind.gained >= least {
        sum -= behind.gained - behind.lost
        foot -= block_size
        continue
      }
    }

    block_start = max(foot - block_size, 0)
    while foot > block_start {
      sum -= change_at(readings, foot - 1, width, taut)
      if sum < least { return foot }
      foot -= 1
    }
  }

  foot
}

type Changes { gained: Int, lost: Int }

// Adds up the rises and the falls in a window's sum, as it moves a block on from `at`.
inline fn changes_from(readings: [Reading], at: Size, width: Size, taut: Reading) -> Changes {
  require at + block_size + width <= readings.size
  spec first = window_sum(readings, at, width, taut)
  spec last = window_sum(readings, at + block_size, width, taut)
  claim last == first + result.gained - result.lost
  claim every i in at..at + block_size + 1 {
    last - result.gained <= window_sum(readings, i, width, taut) <= first + result.gained
  }

  // Neither can wrap within a block. The wrapping sums only keep guards out of the lanes.
  var gained = i32(0), lost = i32(0)
  for step in 0..block_size {
    invariant 0 <= gained <= 65_535 * step and 0 <= lost <= 65_535 * step
    invariant window_sum(readings, at + step, width, taut) == first + gained - lost
    invariant every i in at..at + step + 1 {
      first - lost <= window_sum(readings, i, width, taut) <= first + gained
    }

    change = change_at(readings, at + step, width, taut)
    gained = gained +% max(change, 0)
    lost = lost +% max(-change, 0)
  }

  Changes { gained, lost }
}

// What a window's sum gains as it moves from `at` to the next reading.
inline fn change_at(readings: [Reading], at: Size, width: Size, taut: Reading) -> i32 {
  require at + width < readings.size
  claim result == window_sum(readings, at + 1, width, taut) - window_sum(readings, at, width, taut)

  counted(readings[at + width], taut) - counted(readings[at], taut)
}

inline fn counted(reading: Reading, taut: Reading) -> i32 {
  if reading >= taut { reading } else { 0 }
}
