import random
import ./samples { horse, moment }

// Hands the text over as diary.stet does, with `chunk_size` more bytes each time.
fn scan_in_chunks(
  text: [u8],
  chunk_size: Size,
  limits: Limits = horse(),
  only_day: time.Date? = none,
) -> Scanned {
  (first_line, rest) = text.cut('\n')
  lines = rest else ""
  var gauge = Scanner(first_line, limits, only_day), at: Size = 0
  for end in chunk_size..lines.size by chunk_size { at += gauge.add(lines[at..end]) }
  gauge.finish(lines[at..])
}

// Decodes every line, and only then looks for pulls.
fn plain_scan(text: [u8], limits: Limits) -> Scanned {
  (first_line, rest) = text.cut('\n')
  header = Header.parse(first_line)
  var readings = List<Reading>()
  _ = samples.plain_decode(rest else "", edit readings) catch bad {
    fail Mistake.on_line(1 + bad.line, "expected whole newtons, from -32768 to 32767")
  }

  Scanned {
    start: header.start,
    end: header.time_at(readings.size),
    pulls: pulls.find(Batch { header, readings }, limits),
  }
}

fn expect_plain_answer(text: [u8], chunk_size: Size, limits: Limits, only_day: time.Date? = none) {
  var wanted = plain_scan(text, limits) catch mistake {
    expect scan_in_chunks(text, chunk_size, limits, only_day) fails mistake
    return
  }

  if only_day is some(day) { wanted.pulls.retain(pull => pull.date() == day) }
  expect scan_in_chunks(text, chunk_size, limits, only_day) == wanted
}

test "a recording reads the same however its file is cut into chunks" {
  scanned = scan_in_chunks("\u{feff}2027-01-06 08:00 2 Hz\r\n-3\r\n1250\r\n40", each(1..40))
  [pull] = scanned.pulls else panic("expected one pull")
  expect scanned.start == moment("2027-01-06 08:00:00")
  expect scanned.end - scanned.start == 1.5s
  expect (pull.start - scanned.start, pull.duration(), pull.highest.force) == (0.5s, 0.5s, 1250)
}

test "a bad reading is found by its line, even in a later batch" {
  text = "2027-01-06 08:00 50 Hz\n{"1234\n".repeat(30_000)}\nERR\n"
  expect scan_in_chunks(text, 4096) fails Mistake {
    message: "line 30003: expected whole newtons, from -32768 to 32767",
  }
}

test "only the pull that's under way is held, however the slack is written" {
  var gauge = Scanner("2027-01-06 08:00 50 Hz", horse())
  _ = gauge.add("{"1234\n".repeat(1000)}{each("1\n", " 1\n").repeat(2000)}".repeat(20))
  expect gauge.buffer.size <= 3 * batch_size
}

test "a rest ends a pull just when it's long enough, wherever a batch ends" {
  rest = each(2999, 3000)
  first = each(batch_size - 3000, batch_size - 20, 3 * batch_size)
  text = "2027-01-06 08:00 1000 Hz\n{"900\n".repeat(first)}{"0\n".repeat(rest)}{"900\n".repeat(99)}"
  expect scan_in_chunks(text, 1000).pulls.size == if rest == 3000 { 2 } else { 1 }
  expect_plain_answer(text, 1000, horse())
}

test "one day's pulls are found whole, though they or their rests pass midnight" {
  // Midnight is 5,000 readings in.
  (first, rest) = each((2000, 3000), (2001, 2999), (2001, 3000), (1999, 3000), (9000, 3000))
  text =
    "2027-01-06 23:59:55 1000 Hz\n{"900\n".repeat(first)}{"0\n".repeat(rest)}{"900\n".repeat(999)}"
  expect_plain_answer(text, 300, horse(), time.Date.parse("2027-01-0{each(5..9)}"))
}

// Runs of readings in the ranges that the decoders tell apart, with gaps near the shortest rest.
fn any_lines(edit rng: random.Rng, rate: Int, taut: Int) -> List<u8> {
  ranges = [
    (-9, 9),
    (-99, 99),
    (-99, 99),
    (-300, taut - 1),
    (taut - 1, taut),
    (100, 999),
    (950, 1050),
    (950, 1050),
    (1000, 9999),
    (9990, 10_010),
    (-32_768, 32_767),
  ]

  ending = if rng.below(4) == 0 { "\r\n" } else { "\n" }
  var text = ""
  for _ in 0..rng.below(25) {
    (low, high) = ranges[rng.below(ranges.size)]
    count = if rng.below(2) == 0 { 3 * rate - rng.below(2) } else { rng.below(700) }
    for _ in 0..count { text.add("{low + rng.below(high - low + 1)}{ending}") }
  }

  text.into_bytes()
}

test "the pulls, or the first bad line, are those of the plain version" (seed: u32) {
  var rng = random.new(seed)
  rate = [1, 7, 100][rng.below(3)]
  taut_n = [1, 10, 99, 100, 101, 200, 200, 200, 999, 1000, 9999, 10_001][rng.below(12)]
  limits = Limits {
    ..horse(),
    taut_n,
    sustained_limit_n: taut_n + 800,
    peak_limit_n: taut_n + 3000,
  }

  var lines = any_lines(edit rng, rate, taut_n)
  for _ in 0..min(rng.below(3), lines.size) {
    at = rng.below(lines.size)
    lines[at] = if rng.below(5) == 0 { u8(rng.below(256)) } else { "\n\r- 019"[rng.below(7)] }
  }

  text = concat(["2027-01-06 23:59:30 {rate} Hz\n", lines])
  chunk_size = 1 + rng.below(9000)
  expect_plain_answer(text, chunk_size, limits)
  expect_plain_answer(text, chunk_size, limits, time.Date.parse("2027-01-0{5 + rng.below(4)}"))
}
