// Divides a recording into pulls, and measures each of them. The time between pulls is rest.
import time
import ./figures {
  are_all_pulls, ends_at_rest, count_each_once, are_spikes_of, is_effort_of, is_measure_of,
  is_spike_of, is_stretch_of,
}
import ./force { Peak, Reading, Span, Tally, Thresholds, Window, spans_in }
import ./limits { Limits, StretchSeconds }
import ./proofs/batches { finished_pulls_are_all }
import ./proofs/overloads { pulls_count_each_once }
import ./proofs/spikes {
  higher_spike_wins, no_jerk_above_the_peak, slack_has_no_spike, start_reaches_the_mean,
}
import ./recording { Batch, Rate }
import ./scans
import ./windows

// The traces go slack for a moment when a log slides or bounces, which isn't a rest.
const shortest_rest_s = 3

// Once the horse has leaned in, breaking a load loose takes this long.
const break_loose_s = 3

// A force of this many percent of a pull's sustained effort is a jerk: the load caught on
// something.
const jerk_percent = 175

// Strides on a climb can reach that too, so a jerk must also be this much of the hardest stretch.
const jerk_percent_of_stretch = 150

pub type NewtonSeconds = Decimal(3)

pub data Spike { at: Moment, force: Reading }

// The mean force after a pull's start, rounded up, and how long the traces were taut for.
pub data Effort { force: Int, time: Duration } where time >= 0s

// `stretch_s` seconds of a pull. Its force is their mean with slack as 0, rounded up.
pub data Stretch {
  at: Moment,
  force: Reading,
  foot: Moment,  // If it's on a climb, this is where that begins.
}

pub data Pull {
  start: Moment,
  end: Moment,
  reading_count: Size,  // With `rate`, this is its exact length. Its times are whole microseconds.
  rate: Rate,
  total: NewtonSeconds,
  starting_peak: Spike,
  highest: Spike,
  sustained: Effort?,         // This is none if the pull was all start.
  hardest_stretch: Stretch?,  // This is none without `stretch_s`, or that long after the start.
  jerks: List<Spike>,
  over_sustained_limit: Duration,
  over_peak_limit: Duration,
  mean_force: Reading,  // Of all its taut readings, rounded up.
  taut_count: Int,
  is_cut_off: Bool,  // The gauge was switched on or off too close to the pull to be sure of it.
} where start <= end and over_sustained_limit >= 0s and over_peak_limit >= 0s

pub fn Pull.duration(self) -> Duration { @end - @start }

pub fn Pull.stretch_force(self) -> Int? { Int((try @hardest_stretch).force) }

// A pull that passes midnight belongs to the day that it started on.
pub fn Pull.date(self) -> time.Date { time.date(@start) }

pub spec fn are_in_order(some_pulls: [Pull]) -> Bool {
  every j in 0..some_pulls.size {
    every i in 0..j { some_pulls[i].start <= some_pulls[j].start }
  }
}

// The sustained effort of several pulls, in which a longer one counts for more.
pub data EffortSum { newton_micros: Int = 0, time: Duration = 0s }

pub fn EffortSum.add(edit self, pull: Pull) {
  effort = pull.sustained else return
  @newton_micros += effort.force * effort.time.micros()
  @time += effort.time
}

// This is none if the pulls were all start.
pub fn EffortSum.mean_force(self) -> Int? {
  if @time == 0s { none } else { @newton_micros.ceil_div(@time.micros()) }
}

// Finds the pulls in a batch that doesn't begin during one, and ends where its recording does.
pub fn find(batch: Batch, limits: Limits) -> List<Pull> {
  spec readings = batch.readings
  claim are_all_pulls(result, readings, batch.skipped, batch.header, limits)
  claim count_each_once(result, readings, batch.header.rate, limits) by {
    pulls_count_each_once(result, readings, batch.skipped, batch.header, limits)
  }

  thresholds = thresholds_of(limits)
  spans = scans.find_spans(batch.readings, thresholds.taut, shortest_rest(batch.header.rate))
  spans.map(span => measure(batch, span, thresholds, limits.stretch_s))
}

// Like `find`, when more readings may follow. It leaves out a pull that they could lengthen, and
// also returns how many readings come before that.
pub fn find_finished(batch: Batch, limits: Limits) -> (List<Pull>, Size) {
  spec readings = batch.readings
  spec header = batch.header
  claim result.1 <= readings.size and ends_at_rest(readings[..result.1], header, limits)
  claim are_all_pulls(result.0, readings[..result.1], batch.skipped, header, limits)
  claim if ends_at_rest(readings, header, limits) { result.1 == readings.size }

  thresholds = thresholds_of(limits)
  rest = shortest_rest(batch.header.rate)
  var spans = scans.find_spans(batch.readings, thresholds.taut, rest)
  var used = batch.readings.size
  if spans.last() is some(last) and batch.readings.size - last.end < rest {
    used = last.start
    spans.truncate(spans.size - 1)
  }

  finished = spans.map(span => measure(batch, span, thresholds, limits.stretch_s))
  proof finished_pulls_are_all(finished, spans, readings, used, batch.skipped, header, limits)
  (finished, used)
}

// This many slack readings in a row end a pull.
pub fn shortest_rest(rate: Rate) -> Size { shortest_rest_s * rate }

fn thresholds_of(limits: Limits) -> Thresholds {
  Thresholds {
    taut: i16(limits.taut_n),
    sustained: i16(limits.sustained_limit_n),
    peak: i16(limits.peak_limit_n),
  }
}

simd fn measure(
  batch: Batch,
  span: Span,
  thresholds: Thresholds,
  stretch_s: StretchSeconds?,
) -> Pull {
  proved require thresholds.taut >= 1
  spec pulled = batch.readings[span.start..span.end]
  spec first = batch.skipped + span.start
  spec header = batch.header
  claim is_measure_of(result, pulled, first, header, thresholds, stretch_s)
  claim result.is_cut_off == (min(first, batch.readings.size - span.end) < 3 * header.rate)

  // However long the horse leans in, the starting peak is never below the pull's mean taut force,
  // or any reading in its first 3 s.
  spec taut = pulled.filter(reading => reading >= thresholds.taut)
  claim result.starting_peak.force * taut.size >= taut.sum()
  claim every reading in pulled.first_items(3 * header.rate) {
    result.starting_peak.force >= reading
  }

  readings = batch.readings[span.start..span.end]
  in_pull = scans.tally(readings, thresholds)
  start = Span {
    start: span.start,
    end: span.start + start_size(readings, in_pull, batch.header.rate),
  }

  body = Span { start: start.end, end: span.end }
  spec split = start.end - start.start
  prove split == figures.size_of_start(pulled, thresholds.taut, header.rate)
  prove batch.readings[body.start..body.end] == pulled[split..]
  in_start = scans.tally(batch.readings[start.start..start.end], thresholds)
  taut_in_body = in_pull.taut_count - in_start.taut_count
  prove taut_in_body == figures.taut_count(pulled[split..], thresholds.taut)
  prove in_pull.taut_total - in_start.taut_total
    == figures.taut_total(pulled[split..], thresholds.taut)
  sustained: Effort? = if taut_in_body == 0 {
    none
  } else {
    Effort {
      force: (in_pull.taut_total - in_start.taut_total).ceil_div(taut_in_body),
      time: batch.header.duration_of(taut_in_body),
    }
  }

  prove is_effort_of(sustained, pulled[split..], thresholds.taut, header)
  starting_peak = highest_in(batch, start)
  proof start_reaches_the_mean(starting_peak, pulled, first, header, thresholds.taut)
  hardest_stretch =
    hardest_stretch_in(batch, span, start.end - span.start, thresholds.taut, stretch_s)
  var highest = starting_peak, jerks = List<Spike>()
  if sustained is some(effort) {
    later_peak = highest_in(batch, body)
    proof higher_spike_wins(starting_peak, later_peak, pulled, split, first, header)
    if later_peak.force > highest.force { highest = later_peak }
    jerk_level = least_jerk(effort, hardest_stretch)
    if later_peak.force >= jerk_level { jerks = jerks_in(batch, body, Reading(jerk_level)) }
    proof no_jerk_above_the_peak(later_peak, pulled[split..], first + split, header, jerk_level)
  } else {
    proof slack_has_no_spike(starting_peak, pulled, split, first, header, thresholds.taut)
  }

  margin = min(batch.skipped + span.start, batch.readings.size - span.end)
  Pull {
    start: batch.time_at(span.start),
    end: batch.time_at(span.end),
    reading_count: readings.size,
    rate: batch.header.rate,
    total: impulse_of(in_pull.taut_total, batch.header.rate),
    starting_peak,
    highest,
    sustained,
    hardest_stretch,
    jerks,
    over_sustained_limit: batch.header.duration_of(in_pull.over_sustained),
    over_peak_limit: batch.header.duration_of(in_pull.over_peak),
    mean_force: Reading(in_pull.taut_total.ceil_div(in_pull.taut_count)),
    taut_count: in_pull.taut_count,
    is_cut_off: margin < shortest_rest(batch.header.rate),
  }
}

fn impulse_of(taut_total: Int, rate: Rate) -> NewtonSeconds {
  claim if taut_total >= 0 { result.units == figures.thousandths(taut_total, rate) }

  NewtonSeconds(taut_total).div(rate, :half_up)
}

// How many of a pull's readings are its start. The gauge can't tell when the load begins to move,
// so the horse is taken to be leaning in until the force first reaches the pull's mean.
fn start_size(readings: [Reading], in_pull: Tally, rate: Rate) -> Size {
  spec reaching = readings.find_where(each => each * in_pull.taut_count >= in_pull.taut_total)
  claim in_pull.taut_count > 0
  claim reaching is some(at) and result == min(at + 3 * rate, readings.size)

  // Readings are whole, so one reaches the exact mean just when it reaches this.
  level = Reading(in_pull.taut_total.ceil_div(in_pull.taut_count))
  leaning = scans.find_at_least(readings, level) else panic("some reading reaches the mean")
  min(leaning + break_loose_s * rate, readings.size)
}

// The pull's first `split` readings are its start.
fn hardest_stretch_in(
  batch: Batch,
  pull: Span,
  split: Size,
  taut: Reading,
  stretch_s: StretchSeconds?,
) -> Stretch? {
  require pull.start + split <= pull.end <= batch.readings.size
  spec pulled = batch.readings[pull.start..pull.end]
  claim is_stretch_of(
    result,
    pulled,
    split,
    batch.skipped + pull.start,
    batch.header,
    taut,
    stretch_s,
  )

  width = (try stretch_s) * batch.header.rate
  readings = batch.readings[pull.start..pull.end]
  if readings.size - split < width { return none }
  in_body = windows.find_hardest(readings[split..], width, taut)
  hardest = Window { at: split + in_body.at, sum: in_body.sum }
  Stretch {
    at: batch.time_at(pull.start + hardest.at),
    force: Reading(hardest.sum.ceil_div(width)),
    foot: batch.time_at(pull.start + windows.find_foot(readings, hardest, width, taut)),
  }
}

fn least_jerk(effort: Effort, hardest: Stretch?) -> Int {
  claim result == figures.least_jerk(effort, hardest)

  by_effort = (effort.force * jerk_percent).ceil_div(100)
  stretch = hardest else return by_effort
  max(by_effort, (Int(stretch.force) * jerk_percent_of_stretch).ceil_div(100))
}

fn jerks_in(batch: Batch, body: Span, level: Reading) -> List<Spike> {
  spec readings = batch.readings[body.start..body.end]
  spec wanted = spans_in(readings, 0, readings.size, level, batch.header.rate)
  claim are_spikes_of(result, wanted, readings, batch.skipped + body.start, batch.header)

  one_second = batch.header.rate
  spans = scans.find_spans(batch.readings[body.start..body.end], level, one_second)
  spans.map(span => {
    highest_in(batch, Span { start: body.start + span.start, end: body.start + span.end })
  })
}

fn highest_in(batch: Batch, span: Span) -> Spike {
  require span.start < span.end
  spec readings = batch.readings[span.start..span.end]
  claim is_spike_of(result, readings, batch.skipped + span.start, batch.header)

  Peak { at, force } = scans.find_peak(batch.readings[span.start..span.end])
  Spike { at: batch.time_at(span.start + at), force }
}
