// Shows that a pull's figures don't depend on the values of its slack readings.
import ../figures {
  are_jerks_of, count_above, is_effort_of, is_pull_at, is_spike_of, is_stretch_of, least_jerk,
  size_of_start, taut_count, taut_total,
}
import ../force { Reading, Span, spans_in, window_sum }
import ../limits { Limits, StretchSeconds }
import ../pulls { Effort, Pull, Spike, Stretch }
import ../recording { Header }

pub spec fn is_alike(a: Reading, b: Reading, taut: Int) -> Bool {
  a == b or (a < taut and b < taut)
}

pub spec fn are_alike(a: [Reading], b: [Reading], taut: Int) -> Bool {
  a.size == b.size and every i in 0..a.size { is_alike(a[i], b[i], taut) }
}

proof fn same_tally(a: [Reading], b: [Reading], taut: Int, limit: Int) {
  require are_alike(a, b, taut), limit >= taut
  claim taut_count(a, taut) == taut_count(b, taut) and taut_total(a, taut) == taut_total(b, taut)
  claim count_above(a, limit) == count_above(b, limit)

  if a.size > 0 { same_tally(a[..a.size - 1], b[..b.size - 1], taut, limit) }
}

proof fn mean_is_taut(readings: [Reading], taut: Int) {
  claim taut_total(readings, taut) >= taut * taut_count(readings, taut)

  if readings.size > 0 { mean_is_taut(readings[..readings.size - 1], taut) }
}

proof fn same_start(a: [Reading], b: [Reading], taut: Int, rate: Int) {
  require are_alike(a, b, taut), rate >= 1, a.size > 0, a[0] >= taut
  claim size_of_start(a, taut, rate) == size_of_start(b, taut, rate)

  same_tally(a, b, taut, taut)
}

proof fn same_spike(
  spike: Spike,
  a: [Reading],
  b: [Reading],
  first: Int,
  header: Header,
  taut: Int,
) {
  require a.size <= 1 << 56,
    b.size <= 1 << 56,
    are_alike(a, b, taut),
    a.size > 0,
    a[0] >= taut,
    is_spike_of(spike, a, first, header)
  claim is_spike_of(spike, b, first, header)
}

proof fn same_windows(a: [Reading], b: [Reading], width: Size, taut: Int) {
  require are_alike(a, b, taut)
  claim every at in 0..a.size - width + 1 {
    window_sum(a, at, width, taut) == window_sum(b, at, width, taut)
  }
}

proof fn same_stretch(
  found: Stretch?,
  a: [Reading],
  b: [Reading],
  split: Int,
  first: Int,
  header: Header,
  taut: Int,
  stretch_s: StretchSeconds?,
) {
  require are_alike(a, b, taut), 0 <= split <= a.size
  require is_stretch_of(found, a, split, first, header, taut, stretch_s)
  claim is_stretch_of(found, b, split, first, header, taut, stretch_s)

  if stretch_s is some(seconds) {
    same_windows(a, b, seconds * header.rate, taut)
    same_windows(a[split..], b[split..], seconds * header.rate, taut)
  }
}

proof fn same_body(
  sustained: Effort?,
  hardest: Stretch?,
  jerks: [Spike],
  a: [Reading],
  b: [Reading],
  first: Int,
  header: Header,
  taut: Int,
) {
  require a.size <= 1 << 56,
    b.size <= 1 << 56,
    are_alike(a, b, taut),
    taut >= 1,
    is_effort_of(sustained, a, taut, header)
  require are_jerks_of(jerks, sustained, hardest, a, first, header)
  claim is_effort_of(sustained, b, taut, header)
    and are_jerks_of(jerks, sustained, hardest, b, first, header)

  mean_is_taut(a, taut)
  if sustained is some(effort) {
    prove effort.force >= taut
    level = least_jerk(effort, hardest)
    prove every i, span in spans_in(a, 0, a.size, level, header.rate) {
      is_spike_of(jerks[i], b[span.start..span.end], first + span.start, header)
    } by {
      same_spike(
        jerks[i],
        a[span.start..span.end],
        b[span.start..span.end],
        first + span.start,
        header,
        taut,
      )
    }
  }
}

pub proof fn same_pull(
  pull: Pull,
  span: Span,
  a: [Reading],
  b: [Reading],
  header: Header,
  horse: Limits,
) {
  require a.size <= 1 << 56,
    b.size <= 1 << 56,
    a.size == b.size,
    span.start < span.end <= a.size,
    a[span.start] >= horse.taut_n
  require every i in span.start..span.end { is_alike(a[i], b[i], horse.taut_n) }
  require is_pull_at(pull, span, a, 0, header, horse)
  claim is_pull_at(pull, span, b, 0, header, horse)

  (one, other, taut) = (a[span.start..span.end], b[span.start..span.end], horse.taut_n)
  same_tally(one, other, taut, horse.sustained_limit_n)
  same_tally(one, other, taut, horse.peak_limit_n)
  same_start(one, other, taut, header.rate)
  split = size_of_start(one, taut, header.rate)
  same_spike(pull.highest, one, other, span.start, header, taut)
  same_spike(pull.starting_peak, one[..split], other[..split], span.start, header, taut)
  same_stretch(pull.hardest_stretch, one, other, split, span.start, header, taut, horse.stretch_s)
  same_body(
    pull.sustained,
    pull.hardest_stretch,
    pull.jerks,
    one[split..],
    other[split..],
    span.start + split,
    header,
    taut,
  )
}
