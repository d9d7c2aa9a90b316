// The gauge's readings, and what a scan of them finds. Positions count readings from 0.

// A force in newtons. A slack gauge may drift a little below zero.
pub type Reading = i16

// The readings from `start` up to, but not including, `end`.
pub data Span { start: Size, end: Size }

// The spans in `from..to` that begin and end at `level` or more. A dip below it only ends a
// span if it lasts for at least `min_gap` readings.
pub spec fn spans_in(
  readings: [Reading],
  from: Size,
  to: Size,
  level: Int,
  min_gap: Int,
) -> List<Span> {
  require to <= readings.size
  decreases to
  claim every span in result { from <= span.start < span.end <= to }
  claim every span in result {
    readings[span.start] >= level and readings[span.end - 1] >= level
  }

  if to <= from { return [] }
  earlier = spans_in(readings, from, to - 1, level, min_gap)
  if readings[to - 1] < level { return earlier }
  if earlier.last() is some(last) and to - 1 - last.end < min_gap {
    return earlier[..earlier.size - 1] + [Span { start: last.start, end: to }]
  }

  earlier + [Span { start: to - 1, end: to }]
}

// No span reaches across `at`.
pub spec fn rests_before(readings: [Reading], at: Int, level: Int, min_gap: Int) -> Bool {
  at <= readings.size and every i in max(at - min_gap, 0)..at { readings[i] < level }
}

pub data Peak { at: Size, force: Reading }

// A peak is the highest reading, and the first of any equal ones.
pub spec fn is_peak_of(peak: Peak, readings: [Reading]) -> Bool {
  peak.at < readings.size
    and readings[peak.at] == peak.force
    and every i in 0..readings.size { readings[i] <= peak.force }
    and every i in 0..peak.at { readings[i] < peak.force }
}

// Some consecutive readings from `at`, and their sum with the slack ones as 0.
pub data Window { at: Size, sum: Int }

pub spec fn window_sum(readings: [Reading], at: Int, width: Int, taut: Int) -> Int {
  require 0 <= at <= at + width <= readings.size

  readings[at..at + width].sum(each => if each >= taut { Int(each) } else { 0 })
}

// The hardest window has the greatest sum, and is the first of any equal ones.
pub spec fn is_hardest_of(window: Window, readings: [Reading], width: Size, taut: Int) -> Bool {
  window.at + width <= readings.size
    and window_sum(readings, window.at, width, taut) == window.sum
    and every i in 0..readings.size - width + 1 {
      window_sum(readings, i, width, taut) <= window.sum
    }
    and every i in 0..window.at { window_sum(readings, i, width, taut) < window.sum }
}

// The window from `at` keeps 90% of its sum all the way back to `foot`, and can go no further.
pub spec fn is_foot_of(foot: Int, at: Int, readings: [Reading], width: Size, taut: Int) -> Bool {
  if not (0 <= foot <= at <= readings.size - width) { return false }
  sum = window_sum(readings, at, width, taut)
  (every i in foot..at { 10 * window_sum(readings, i, width, taut) >= 9 * sum })
    and (foot == 0 or 10 * window_sum(readings, foot - 1, width, taut) < 9 * sum)
}

pub data Thresholds {
  taut: Reading,  // The horse is pulling at this force or more.
  sustained: Reading,
  peak: Reading,
}

pub data Tally {
  taut_count: Int = 0,
  taut_total: Int = 0,      // The sum of the taut readings.
  over_sustained: Int = 0,  // A reading that equals a limit isn't over it.
  over_peak: Int = 0,
}

pub spec fn is_tally_of(tally: Tally, readings: [Reading], thresholds: Thresholds) -> Bool {
  Thresholds { taut, sustained, peak } = thresholds
  tally.taut_count == readings.count(each => each >= taut)
    and tally.taut_total == readings.sum(each => if each >= taut { Int(each) } else { 0 })
    and tally.over_sustained == readings.count(each => each > sustained)
    and tally.over_peak == readings.count(each => each > peak)
}
