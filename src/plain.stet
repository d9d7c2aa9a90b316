// The plain versions of the scans in scans.stet and windows.stet, which take one reading at a time.
// They say what the right answers are, and the program never runs them. Keep them free of the fast
// code.
import ./force {
  Peak, Reading, Span, Tally, Thresholds, Window, is_foot_of, is_hardest_of, is_peak_of,
  is_tally_of, spans_in, window_sum,
}

pub fn tally(readings: [Reading], thresholds: Thresholds) -> Tally {
  claim is_tally_of(result, readings, thresholds)

  var found = Tally {}
  for reading in readings {
    if reading >= thresholds.taut {
      found.taut_count += 1
      found.taut_total += reading
    }

    if reading > thresholds.sustained { found.over_sustained += 1 }
    if reading > thresholds.peak { found.over_peak += 1 }
  }

  found
}

pub fn find_peak(readings: [Reading]) -> Peak {
  require readings.size > 0
  claim is_peak_of(result, readings)

  var peak = Peak { at: 0, force: readings[0] }
  for at, reading in readings {
    if reading > peak.force { peak = Peak { at, force: reading } }
  }

  peak
}

pub fn find_spans(readings: [Reading], level: Reading, min_gap: Size) -> List<Span> {
  require min_gap >= 1
  claim result == spans_in(readings, 0, readings.size, level, min_gap)

  var spans = List<Span>()
  for at, reading in readings {
    if reading < level { continue }
    if spans.last() is some(last) and at - last.end < min_gap {
      spans[spans.size - 1].end = at + 1
    } else {
      spans.push(Span { start: at, end: at + 1 })
    }
  }

  spans
}

pub fn find_hardest(readings: [Reading], width: Size, taut: Reading) -> Window {
  require width <= readings.size
  claim is_hardest_of(result, readings, width, taut)

  var hardest = Window { at: 0, sum: sum_from(readings, 0, width, taut) }
  for at in 0..readings.size - width + 1 {
    sum = sum_from(readings, at, width, taut)
    if sum > hardest.sum { hardest = Window { at, sum } }
  }

  hardest
}

pub fn find_foot(readings: [Reading], at: Size, width: Size, taut: Reading) -> Size {
  require at + width <= readings.size
  claim is_foot_of(result, at, readings, width, taut)

  sum = sum_from(readings, at, width, taut)
  var foot = at
  while foot > 0 and 10 * sum_from(readings, foot - 1, width, taut) >= 9 * sum { foot -= 1 }
  foot
}

fn sum_from(readings: [Reading], at: Size, width: Size, taut: Reading) -> Int {
  require at + width <= readings.size
  claim result == window_sum(readings, at, width, taut)

  readings[at..at + width].sum(each => if each >= taut { Int(each) } else { 0 })
}
