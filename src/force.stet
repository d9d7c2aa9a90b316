// The gauge's readings, and what a scan of them finds. Positions count readings from 0.

// A force in newtons. A slack gauge may drift a little below zero.
pub type Reading = i16

// The readings from `start` up to, but not including, `end`.
pub data Span { start: Size, end: Size }

pub data Peak { at: Size, force: Reading }

pub data Thresholds {
  taut: Reading,  // The horse is pulling at this force or more.
  sustained: Reading,
  peak: Reading,
}

pub data Tally {
  taut_count: Int = 0,
  taut_total: Int = 0,      // The sum of the taut readings.
  over_sustained: Int = 0,  // A reading that equals a limit isn't over it.
  over_peak: Int = 0,
}
