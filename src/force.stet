// The gauge's readings, and what a scan of them finds. Positions count readings from 0.

// A force in newtons. A slack gauge may drift a little below zero.
pub type Reading = i16

// The readings from `start` up to, but not including, `end`.
pub data Span { start: Size, end: Size }

pub data Peak { at: Size, force: Reading }

// A peak is the highest reading, and the first of any equal ones.
pub spec fn is_peak_of(peak: Peak, readings: [Reading]) -> Bool {
  peak.at < readings.size
    and readings[peak.at] == peak.force
    and every i in 0..readings.size { readings[i] <= peak.force }
    and every i in 0..peak.at { readings[i] < peak.force }
}

pub data Thresholds {
  taut: Reading,  // The horse is pulling at this force or more.
  sustained: Reading,
  peak: Reading,
}

pub data Tally {
  taut_count: Int = 0,
  taut_total: Int = 0,      // The sum of the taut readings.
  over_sustained: Int = 0,  // A reading that equals a limit isn't over it.
  over_peak: Int = 0,
}

pub spec fn is_tally_of(tally: Tally, readings: [Reading], thresholds: Thresholds) -> Bool {
  Thresholds { taut, sustained, peak } = thresholds
  tally.taut_count == readings.count(each => each >= taut)
    and tally.taut_total == readings.sum(each => if each >= taut { Int(each) } else { 0 })
    and tally.over_sustained == readings.count(each => each > sustained)
    and tally.over_peak == readings.count(each => each > peak)
}
