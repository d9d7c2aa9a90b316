import random

const thresholds = Thresholds { taut: 200, sustained: 1500, peak: 3000 }

test "a reading at a limit is taut, but isn't over the limit" {
  expect tally([-5, 199, 200, 1500, 1501, 3000, 3001], thresholds)
    == Tally { taut_count: 5, taut_total: 9202, over_sustained: 3, over_peak: 1 }
  expect tally([], thresholds) == Tally {}
}

test "the lanes don't overflow at either end of the gauge's range" {
  reading: Reading = each(32_767, -32_768)
  count = 2 * tally_block + 77
  found = tally(List.filled(count, reading), Thresholds { taut: -32_768, sustained: 0, peak: 0 })
  over = if reading > 0 { count } else { 0 }
  expect found == Tally {
    taut_count: count,
    taut_total: count * reading,
    over_sustained: over,
    over_peak: over,
  }
}

test "the first of two equal peaks wins, on either side of a block's edge" {
  at = each(0, 63, 64, 511, 512, 1023, 1024, 1098)
  var readings = List.filled(1100, i16(-7))
  readings[at] = -2
  readings[each(at + 1, 1099)] = -2
  expect find_peak(readings) == Peak { at, force: -2 }
}

test "a gap splits a span once it's long enough, wherever it falls in a mask" {
  first = each(0, 1, 63)
  gap = each(1, 61, 62, 63, 64, 130)
  second = first + gap + 1
  var readings = List.filled(200, i16(0))
  readings[first] = 9
  readings[second] = 9
  expect find_spans(readings, 9, gap + 1) == [Span { start: first, end: second + 1 }]
  expect find_spans(readings, 9, gap)
    == [Span { start: first, end: first + 1 }, Span { start: second, end: second + 1 }]
}

test "the scans match the plain versions on readings that hover at the thresholds" (
  seed: u32,
  gap: u8,
) {
  var rng = random.new(seed), readings: List<Reading> = [0]
  levels = [0, 200, 900, 1500, 3000]
  for _ in 0..rng.below(30) {
    level = levels[rng.below(levels.size)]
    for _ in 0..rng.below(150) { readings.push(i16(level - 1 + rng.below(3))) }
  }

  min_gap = Int(gap) + 1
  expect tally(readings, thresholds) == plain.tally(readings, thresholds)
  expect find_peak(readings) == plain.find_peak(readings)
  expect find_spans(readings, 200, min_gap) == plain.find_spans(readings, 200, min_gap)
}
