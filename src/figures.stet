// Says what a pull's figures have to be, a reading at a time and in exact arithmetic. Claims use
// these, and the program never runs them. They have their own numbers, so that a slip in one of the
// constants in pulls.stet is noticed.
part proofs/figures

import time
import ./force {
  Peak, Reading, Span, Thresholds, Window, is_foot_of, is_hardest_of, is_peak_of, rests_before,
  spans_in,
}
import ./limits { Limits, StretchSeconds }
import ./pulls { Effort, Pull, Spike, Stretch }
import ./recording { Header, most_readings }

// A pull runs from one taut reading to the last before 3 s of slack.
pub spec fn pull_spans(readings: [Reading], header: Header, horse: Limits) -> List<Span> {
  require readings.size <= 1 << 56

  spans_in(readings, 0, readings.size, horse.taut_n, 3 * header.rate)
}

// These are all of the readings' pulls, in order. `skipped` readings came before them.
pub spec fn are_all_pulls(
  found: [Pull],
  readings: [Reading],
  skipped: Int,
  header: Header,
  horse: Limits,
) -> Bool {
  opaque

  readings.size <= 1 << 56
    and are_pulls_at(found, pull_spans(readings, header, horse), readings, skipped, header, horse)
}

// The same for a whole recording, but with `only_day`, they're just those that start on it.
pub spec fn are_wanted_pulls(
  found: [Pull],
  readings: [Reading],
  header: Header,
  horse: Limits,
  only_day: time.Date?,
) -> Bool {
  opaque

  if readings.size > 1 << 56 { return false }
  spans =
    pull_spans(readings, header, horse).filter(span => is_wanted(span.start, header, only_day))
  are_pulls_at(found, spans, readings, 0, header, horse)
}

pub spec fn is_wanted(start: Int, header: Header, only_day: time.Date?) -> Bool {
  only_day is none or date_at(start, header) == only_day
}

pub spec fn date_at(position: Int, header: Header) -> time.Date {
  opaque

  time.date(header.time_at(position.clamp(0, 1 << 56)))
}

// No reading that follows can lengthen one of their pulls.
pub spec fn ends_at_rest(readings: [Reading], header: Header, horse: Limits) -> Bool {
  rests_before(readings, readings.size, horse.taut_n, 3 * header.rate)
}

pub spec fn are_pulls_at(
  found: [Pull],
  spans: [Span],
  readings: [Reading],
  skipped: Int,
  header: Header,
  horse: Limits,
) -> Bool {
  found.size == spans.size
    and every i, span in spans { is_pull_at(found[i], span, readings, skipped, header, horse) }
}

pub spec fn is_pull_at(
  pull: Pull,
  span: Span,
  readings: [Reading],
  skipped: Int,
  header: Header,
  horse: Limits,
) -> Bool {
  first = skipped + span.start
  span.start <= span.end <= readings.size
    and is_measure_of(
      pull,
      readings[span.start..span.end],
      first,
      header,
      thresholds_for(horse),
      horse.stretch_s,
    )
    and pull.is_cut_off == (min(first, readings.size - span.end) < 3 * header.rate)
}

pub spec fn thresholds_for(horse: Limits) -> Thresholds {
  Thresholds {
    taut: i16(horse.taut_n),
    sustained: i16(horse.sustained_limit_n),
    peak: i16(horse.peak_limit_n),
  }
}

// Wherever the pulls begin and end, their times above a limit add up to that of all the readings.
pub spec fn count_each_once(found: [Pull], readings: [Reading], rate: Int, horse: Limits) -> Bool {
  sustained = found.sum(pull => pull.over_sustained_limit.micros())
  peak = found.sum(pull => pull.over_peak_limit.micros())
  if readings.size <= most_readings {
    is_time_of(sustained, count_above(readings, horse.sustained_limit_n), rate, found.size)
      and is_time_of(peak, count_above(readings, horse.peak_limit_n), rate, found.size)
  }
}

// Each of `roundings` may have lost less than a microsecond.
pub spec fn is_time_of(micros: Int, reading_count: Int, rate: Int, roundings: Int) -> Bool {
  0 <= 1_000_000 * reading_count - micros * rate <= roundings * (rate - 1)
}

// `pulled` is the pull's own readings, and `first` is where they begin in their recording.
pub spec fn is_measure_of(
  pull: Pull,
  pulled: [Reading],
  first: Int,
  header: Header,
  thresholds: Thresholds,
  stretch_s: StretchSeconds?,
) -> Bool {
  opaque

  split = size_of_start(pulled, thresholds.taut, header.rate)
  (start, body) = (pulled[..split], pulled[split..])
  taut = taut_count(pulled, thresholds.taut)
  is_time_at(pull.start, first, header)
    and is_time_at(pull.end, first + pulled.size, header)
    and pull.reading_count == pulled.size
    and pull.rate == header.rate
    and pull.total.units == thousandths(taut_total(pulled, thresholds.taut), header.rate)
    and is_spike_of(pull.starting_peak, start, first, header)
    and is_spike_of(pull.highest, pulled, first, header)
    and taut > 0
    and pull.mean_force == taut_total(pulled, thresholds.taut).ceil_div(taut)
    and pull.taut_count == taut
    and is_effort_of(pull.sustained, body, thresholds.taut, header)
    and is_stretch_of(
      pull.hardest_stretch, pulled, split, first, header, thresholds.taut, stretch_s,
    )
    and are_jerks_of(pull.jerks, pull.sustained, pull.hardest_stretch, body, first + split, header)
    and is_duration_of(pull.over_sustained_limit, count_above(pulled, thresholds.sustained), header)
    and is_duration_of(pull.over_peak_limit, count_above(pulled, thresholds.peak), header)
}

pub spec fn is_time_at(moment: Moment, position: Int, header: Header) -> Bool {
  0 <= position <= 1 << 56 and moment == header.time_at(position)
}

spec fn is_duration_of(duration: Duration, reading_count: Int, header: Header) -> Bool {
  0 <= reading_count <= 1 << 56 and duration == header.duration_of(reading_count)
}

pub spec fn count_above(readings: [Reading], limit: Int) -> Int {
  readings.count(each => each > limit)
}

pub spec fn taut_count(readings: [Reading], taut: Int) -> Int {
  readings.count(each => each >= taut)
}

pub spec fn taut_total(readings: [Reading], taut: Int) -> Int {
  readings.sum(each => if each >= taut { Int(each) } else { 0 })
}

// A quotient to the nearest thousandth, with a half rounded up.
pub spec fn thousandths(total: Int, rate: Int) -> Int {
  require rate >= 1

  (2000 * total + rate) / (2 * rate)
}

// A start runs through the 3 s that begin with the first reading at or above the exact mean.
pub spec fn size_of_start(pulled: [Reading], taut: Int, rate: Int) -> Int {
  require rate >= 1
  claim min(3 * rate, pulled.size) <= result <= pulled.size

  (count, total) = (taut_count(pulled, taut), taut_total(pulled, taut))
  leaning = pulled.find_where(each => each * count >= total) else pulled.size
  min(leaning + 3 * rate, pulled.size)
}

pub spec fn is_spike_of(spike: Spike, readings: [Reading], first: Int, header: Header) -> Bool {
  opaque

  any at in 0..readings.size {
    is_peak_of(Peak { at, force: spike.force }, readings)
      and is_time_at(spike.at, first + at, header)
  }
}

// The mean of the taut readings, rounded up.
pub spec fn is_effort_of(sustained: Effort?, body: [Reading], taut: Int, header: Header) -> Bool {
  count = taut_count(body, taut)
  effort = sustained else return count == 0
  count > 0
    and effort.force == taut_total(body, taut).ceil_div(count)
    and is_duration_of(effort.time, count, header)
}

// The hardest `stretch_s` seconds after the pull's first `split` readings, if there are that many.
pub spec fn is_stretch_of(
  found: Stretch?,
  pulled: [Reading],
  split: Int,
  first: Int,
  header: Header,
  taut: Int,
  stretch_s: StretchSeconds?,
) -> Bool {
  opaque

  require 0 <= split <= pulled.size

  seconds = stretch_s else return found is none
  width = seconds * header.rate
  stretch = found else return pulled.size - split < width
  any window: Window {
    is_hardest_of(window, pulled[split..], width, taut)
      and is_time_at(stretch.at, first + split + window.at, header)
      and stretch.force == window.sum.ceil_div(width)
      and any foot: Int {
        is_foot_of(foot, split + window.at, pulled, width, taut)
          and is_time_at(stretch.foot, first + foot, header)
      }
  }
}

// A jerk is 175% of the sustained effort, and 150% of the hardest stretch if there is one.
pub spec fn least_jerk(effort: Effort, hardest: Stretch?) -> Int {
  stretch = hardest else return (175 * effort.force).ceil_div(100)
  max(175 * effort.force, 150 * stretch.force).ceil_div(100)
}

// Readings of that much are one jerk, unless there's a second between them.
pub spec fn are_jerks_of(
  jerks: [Spike],
  sustained: Effort?,
  hardest: Stretch?,
  body: [Reading],
  first: Int,
  header: Header,
) -> Bool {
  effort = sustained else return jerks.is_empty()
  if body.size > 1 << 56 { return false }
  spans = spans_in(body, 0, body.size, least_jerk(effort, hardest), header.rate)
  are_spikes_of(jerks, spans, body, first, header)
}

pub spec fn are_spikes_of(
  spikes: [Spike],
  spans: [Span],
  readings: [Reading],
  first: Int,
  header: Header,
) -> Bool {
  spikes.size == spans.size and every i, span in spans {
    span.start <= span.end <= readings.size
      and is_spike_of(spikes[i], readings[span.start..span.end], first + span.start, header)
  }
}
