import sim
import ./plain
import ./recording { Header }
import ./samples { horse, moment, recorded_pulls }

const eight = "2027-01-06 08:00:00"

test "a pull has a starting peak, a sustained effort and time above each limit" {
  start = moment(eight)
  steps = [(5, -2), (1, 900), (1, 2800), (1, 1400), (18, 1000), (2, 3100), (5, 0)]
  [pull] = recorded_pulls(eight, steps) else panic("expected one pull")
  expect (pull.start, pull.end) == (start + 5s, start + 28s)
  expect pull.total == 29_300
  expect pull.starting_peak == Spike { at: start + 6s, force: 2800 }
  expect pull.highest == Spike { at: start + 26s, force: 3100 }
  expect pull.sustained == Effort { force: 1222, time: 19s }
  expect (pull.over_sustained_limit, pull.over_peak_limit) == (3s, 2s)
  expect pull.jerks == [pull.highest]
  expect not pull.is_cut_off
}

test "an early jolt ends the start, even if the load breaks loose later" {
  pull = recorded_pulls(eight, [(1, 1400), (4, 500), (1, 3600), (35, 1200)])[0]
  expect pull.starting_peak == Spike { at: pull.start, force: 1400 }
  expect pull.jerks == [Spike { at: pull.start + 5s, force: 3600 }]
}

test "a snag counts as the start of a pull that was lighter than its mean until then" {
  pull = recorded_pulls(eight, [(40, 1000), (1, 2500), (59, 1000)])[0]
  expect pull.starting_peak == Spike { at: pull.start + 40s, force: 2500 }
  expect pull.sustained == Effort { force: 1000, time: 57s }
  expect pull.jerks.is_empty()
}

test "a force of just 175% of the sustained effort is a jerk" {
  // The spike and the dip after it leave a sustained effort of 1000 N.
  force = each(1749, 1750)
  pull = recorded_pulls(eight, [(3, 2000), (9, 1000), (1, force), (1, 2000 - force), (9, 1000)])[0]
  expect pull.sustained?.force == 1000
  expect pull.jerks.size == if force == 1750 { 1 } else { 0 }
}

test "a stretch's foot may be in the start, but not before its pull" {
  pull = recorded_pulls(eight, [(5, 0), (3, 2000), (30, 1000)], stretch_s: 10)[0]
  expect pull.hardest_stretch == Stretch { at: pull.start + 3s, force: 1000, foot: pull.start }
}

test "a jerk must also be just 150% of the hardest stretch" {
  force = each(3001, 3002)
  steps = [(3, 2000), (10, 2001), (30, 800), (1, force), (30, 800)]
  expect recorded_pulls(eight, steps)[0].jerks.size == 2
  expect recorded_pulls(eight, steps, stretch_s: 10)[0].jerks.size == Int(force == 3002)
}

test "a climb doesn't join the jerks on it into one" {
  steps = [(3, 2000), (90, 500), (1, 4000), (20, 2000), (1, 3900), (30, 500)]
  expect recorded_pulls(eight, steps, stretch_s: 10)[0].jerks.map(jerk => jerk.force)
    == [4000, 3900]
}

test "a pull that's too short for a stretch keeps its jerks" {
  steps = [(3, 2000), (4, 800), (1, 2000), (4, 800)]
  found = recorded_pulls(eight, steps, stretch_s: 10)
  expect found == recorded_pulls(eight, steps) and found[0].jerks.size == 1
}

test "a moment of slack neither ends a pull nor makes it look easier" {
  found = recorded_pulls(eight, [(10, 1000), (2, 0), (10, 1000), (3, 199), (1, 200)])
  expect found.map(pull => pull.duration()) == [22s, 1s]
  expect found.map(pull => pull.sustained) == [Effort { force: 1000, time: 17s }, none]
}

test "a pull at either end of a recording is cut off" {
  steps = [(2, 0), (9, 900), (3, 0), (9, 900), (3, 0), (9, 900), (2, 0)]
  expect recorded_pulls(eight, steps).map(pull => pull.is_cut_off) == [true, false, true]
}

test "an empty or slack recording has no pulls" {
  expect recorded_pulls(eight, [(each(0, 60), 12)]).is_empty()
}

table Level | force: Int {
  slack     | -3
  taut      | 200
  at_limit  | 1500
  hard      | 1501
  jolt      | 3001
}

test "every taut reading is counted in exactly one pull" (steps: List<(u8, Level)>) {
  readings = steps.flat_map(((count, level)) => List.filled(count % 40, i16(level.force)))
  found = find(Batch { header: Header { start: moment(eight), rate: 10 }, readings }, horse())
  expect found.sum(pull => pull.over_sustained_limit) == 100ms * readings.count(n => n > 1500)
  expect found.sum(pull => pull.over_peak_limit) == 100ms * readings.count(n => n > 3000)
  expect found.sum(pull => pull.total.units)
    == 100 * readings.filter(n => n >= 200).sum(n => Int(n))
  for index in 1..found.size { expect found[index].start - found[index - 1].end >= 3s }
}

// The rule for where a pull's start ends, taken one reading at a time and with no rounding.
fn plain_end_of_start(batch: Batch, pull: Span) -> Size {
  taut = batch.readings[pull.start..pull.end].filter(n => n >= 200)
  total = taut.sum(n => Int(n))
  var at = pull.start
  while Int(batch.readings[at]) * taut.size < total { at += 1 }
  min(at + 3 * batch.header.rate, pull.end)
}

fn plain_spike(batch: Batch, start: Size, end: Size) -> Spike {
  peak = plain.find_peak(batch.readings[start..end])
  Spike { at: batch.time_at(start + peak.at), force: peak.force }
}

fn plain_stretch(batch: Batch, pull: Span, split: Size, stretch_s: Int?) -> Stretch? {
  width = (try stretch_s) * batch.header.rate
  if split + width > pull.end { return none }
  hardest = plain.find_hardest(batch.readings[split..pull.end], width, 200)
  in_pull = split - pull.start + hardest.at
  foot = plain.find_foot(batch.readings[pull.start..pull.end], in_pull, width, 200)
  Stretch {
    at: batch.time_at(split + hardest.at),
    force: i16(hardest.sum.ceil_div(width)),
    foot: batch.time_at(pull.start + foot),
  }
}

test "a pull's start, and what follows it, match a plain calculation" (steps: List<(u8, Level)>) {
  readings = steps.flat_map(((count, level)) => List.filled(count % 40, i16(level.force)))
  rate = sim.one_of([1, 2, 10, 25])
  batch = Batch { header: Header { start: moment(eight), rate }, readings }
  stretch_s: StretchSeconds? = sim.one_of([none, 5, 7])
  found = find(batch, Limits { ..horse(), stretch_s })
  spans = plain.find_spans(readings, 200, 3 * rate)
  expect found.size == spans.size
  for index, pull in found {
    span = spans[index]
    split = plain_end_of_start(batch, span)
    expect pull.starting_peak == plain_spike(batch, span.start, split)
    expect pull.highest == plain_spike(batch, span.start, span.end)

    all_taut = readings[span.start..span.end].filter(n => n >= 200)
    expect pull.mean_force == all_taut.sum(n => Int(n)).ceil_div(all_taut.size)
    expect (pull.taut_count, pull.reading_count, pull.rate)
      == (all_taut.size, span.end - span.start, rate)

    stretch = plain_stretch(batch, span, split, stretch_s)
    expect pull.hardest_stretch == stretch

    body = readings[split..span.end]
    taut = body.filter(n => n >= 200)
    if taut.is_empty() {
      expect pull.sustained is none and pull.jerks.is_empty()
      continue
    }

    force = taut.sum(n => Int(n)).ceil_div(taut.size)
    expect pull.sustained == Effort { force, time: 1s * taut.size / rate }
    level = max(force * 175, Int(stretch?.force else 0) * 150).ceil_div(100)
    jerks = plain.find_spans(body, i16(level), rate)
    expect pull.jerks == jerks.map(jerk => plain_spike(batch, split + jerk.start, split + jerk.end))
  }
}
