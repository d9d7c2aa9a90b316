// Vector scans over readings. All the arithmetic is on integers, so the order in which the lanes
// are added up can't change an answer.
import masks
import ./force { Peak, Reading, Span, Tally, Thresholds, is_peak_of, is_tally_of, spans_in }
import ./plain
import ./proofs/spans { slack_adds_no_span, span_reaches }

// Over this many readings, a count fits a 16-bit lane and a sum fits a 32-bit one.
const tally_block = 1 << 15

// The search for a peak's position reads one block of this size a second time.
const peak_block = 512

// This is inline so that it's built for the widest vectors that its `simd` caller uses.
pub inline fn tally(readings: [Reading], thresholds: Thresholds) -> Tally {
  claim same as plain.tally
  claim is_tally_of(result, readings, thresholds)

  Thresholds { taut, sustained, peak } = thresholds
  var found = Tally {}
  for start in 0..readings.size by tally_block {
    invariant is_tally_of(found, readings[..start], thresholds)

    block = readings[start..min(start + tally_block, readings.size)]

    // None of these can wrap within a block. The wrapping sums only keep guards out of the lanes.
    var taut_count = u16(0), taut_total = i32(0), over_sustained = u16(0), over_peak = u16(0)
    for at, reading in block {
      invariant taut_count == block[..at].count(each => each >= taut)
      invariant taut_total == block[..at].sum(each => if each >= taut { Int(each) } else { 0 })
      invariant over_sustained == block[..at].count(each => each > sustained)
      invariant over_peak == block[..at].count(each => each > peak)

      taut_count = taut_count +% u16(reading >= taut)
      taut_total = taut_total +% i32(if reading >= taut { reading } else { 0 })
      over_sustained = over_sustained +% u16(reading > sustained)
      over_peak = over_peak +% u16(reading > peak)
    }

    found.taut_count += taut_count
    found.taut_total += taut_total
    found.over_sustained += over_sustained
    found.over_peak += over_peak
  }

  found
}

// Finds the highest reading. If several tie, it's the first of them.
pub simd fn find_peak(readings: [Reading]) -> Peak {
  require readings.size > 0
  claim same as plain.find_peak
  claim is_peak_of(result, readings)

  var highest = readings[0], at: Size = 0
  for start in 0..readings.size by peak_block {
    invariant at <= start
    invariant any i in at..readings.size { readings[i] == highest }
    invariant every i in 0..start { readings[i] <= highest }
    invariant every i in 0..at { readings[i] < highest }

    var block_highest = highest
    for done, reading in readings[start..min(start + peak_block, readings.size)] {
      invariant every i in 0..start + done { readings[i] <= block_highest }
      invariant block_highest == highest
        or any i in start..readings.size { readings[i] == block_highest }

      block_highest = max(block_highest, reading)
    }

    if block_highest > highest { (highest, at) = (block_highest, start) }
  }

  in_block = find_at_least(readings[at..], highest) else panic("the peak is in this block")
  Peak { at: at + in_block, force: highest }
}

// Finds the first reading that's `level` or more.
pub inline fn find_at_least(readings: [Reading], level: Reading) -> Size? {
  claim result == readings.find_where(reading => reading >= level)

  for at in 0..readings.size by 64 {
    reached = mask_at_least(readings, at, level)
    if reached != 0 { return at + reached.trailing_zeros() }
  }

  none
}

// Finds the spans that begin and end at `level` or more. A dip below it only ends a span if
// it lasts for at least `min_gap` readings.
pub simd fn find_spans(readings: [Reading], level: Reading, min_gap: Size) -> List<Span> {
  require min_gap >= 1
  claim same as plain.find_spans
  claim result == spans_in(readings, 0, readings.size, level, min_gap)

  var spans = List<Span>(), at: Size = 0
  while find_at_least(readings[at..], level) is some(offset) {
    invariant at <= readings.size and spans == spans_in(readings, 0, at, level, min_gap)
    invariant if spans.last() is some(last) {
      every i in at..min(last.end + min_gap, readings.size) { readings[i] < level }
    }

    decreases readings.size - at

    // A span reaches as far as it can at each step, so most of a long one is never looked at.
    start = at + offset
    var end = start + 1
    proof slack_adds_no_span(readings, 0, at, start, level, min_gap)
    while find_last_at_least(readings[end..].first_items(min_gap), level) is some(last) {
      // The plain version has the same spans when it gets to `end`.
      invariant end <= readings.size
        and spans_in(readings, 0, end, level, min_gap) == spans + [Span { start, end }]
      decreases readings.size - end

      proof span_reaches(readings, spans, Span { start, end }, end + last + 1, level, min_gap)
      end += last + 1
    }

    spans.push(Span { start, end })
    at = end
  }

  proof slack_adds_no_span(readings, 0, at, readings.size, level, min_gap)
  spans
}

inline fn find_last_at_least(readings: [Reading], level: Reading) -> Size? {
  claim if result is some(last) { last < readings.size and readings[last] >= level }
  claim if result is none {
    every reading in readings { reading < level }
  }

  var end = readings.size
  if end > 0 and readings[end - 1] >= level { return end - 1 }
  while end >= 64 {
    end -= 64
    reached = mask_at_least(readings, end, level)
    if reached != 0 { return end + reached.bit_width() - 1 }
  }

  readings[..end].find_last_where(reading => reading >= level)
}

// Bit k is set if there's a reading at `at + k`, and it's `level` or more.
inline fn mask_at_least(readings: [Reading], at: Size, level: Reading) -> u64 {
  claim every k in 0..64 {
    has_bit(result, k) == (at + k < readings.size and readings[at + k] >= level)
  }

  if at + 64 <= readings.size { return masks.bitmask_x64(k => readings[at + k] >= level) }

  var mask: u64 = 0
  for k, reading in readings[at..] { mask |= u64(reading >= level) << k }
  mask
}
