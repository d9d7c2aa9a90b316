import random

test "slack counts as nothing, and a window may take up all the readings" {
  expect find_hardest([200, 199, -50, 1000], 4, 200) == Window { at: 0, sum: 1200 }
}

test "the first of two equal windows wins" {
  expect find_hardest([300, 900, 800, 300, 800, 900], 2, 200) == Window { at: 1, sum: 1700 }
}

test "a window that's harder by 1 N is found, wherever it falls in a block" {
  at = each(0..3 * block_size + 6)
  var readings = List.filled(3 * block_size + 7, i16(32_766))
  readings[at..at + 2].fill(32_767)
  expect find_hardest(readings, 2, 200) == Window { at, sum: 65_534 }
}

test "a window that's 1 N short of 90% stops the foot, wherever it falls in a block" {
  at = each(0..3 * block_size + 6)
  var readings = List.filled(3 * block_size + 6, i16(900)) + [1000]
  readings[at] = 899
  expect find_foot(readings, Window { at: readings.size - 1, sum: 1000 }, 1, 200) == at + 1
}

// Runs of readings that are level or nearly so, so that many windows tie.
fn any_readings(edit rng: random.Rng) -> List<Reading> {
  var readings: List<Reading> = [900]
  levels = [-32_768, 0, 199, 810, 900, 900, 1000, 1000, 32_766]
  for _ in 0..rng.below(30) {
    (level, spread) = (levels[rng.below(levels.size)], 1 + rng.below(2))
    for _ in 0..rng.below(100) { readings.push(i16(level + rng.below(spread))) }
  }

  readings
}

test "the hardest window is the plain version's" (seed: u32) {
  var rng = random.new(seed)
  readings = any_readings(edit rng)
  width = 1 + rng.below(min(readings.size, 150))
  expect find_hardest(readings, width, 200) == plain.find_hardest(readings, width, 200)
}

test "the foot is as far back as a window keeps 90% of its sum, without a break" {
  readings: List<Reading> = [1000, each(899, 900), 900, 950, 1000]
  expect find_foot(readings, Window { at: 4, sum: 1000 }, 1, 200)
    == if readings[1] == 900 { 0 } else { 2 }
}

test "the foot is the plain version's" (seed: u32) {
  var rng = random.new(seed)
  readings = any_readings(edit rng)
  width = 1 + rng.below(min(readings.size, 150))
  at = rng.below(readings.size - width + 1)
  window = Window { at, sum: plain.find_hardest(readings[at..at + width], width, 200).sum }
  expect find_foot(readings, window, width, 200) == plain.find_foot(readings, at, width, 200)
}
