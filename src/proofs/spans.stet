// Lemmas about the spans of some readings.
import ../force { Reading, Span, rests_before, spans_in }

pub proof fn slack_adds_no_span(
  readings: [Reading],
  from: Size,
  at: Size,
  to: Size,
  level: Int,
  min_gap: Int,
) {
  require at <= to <= readings.size, every i in at..to { readings[i] < level }
  claim spans_in(readings, from, to, level, min_gap) == spans_in(readings, from, at, level, min_gap)

  if at < to {
    slack_adds_no_span(readings, from, at, to - 1, level, min_gap)
  }
}

// Whatever comes between, a span takes in any high reading that's near enough.
pub proof fn span_reaches(
  readings: [Reading],
  earlier: [Span],
  span: Span,
  to: Size,
  level: Int,
  min_gap: Int,
) {
  require span.end <= to <= min(readings.size, span.end + min_gap)
  require spans_in(readings, 0, span.end, level, min_gap) == earlier + [span]

  spec spans = spans_in(readings, 0, to, level, min_gap)
  claim spans.last() is some(last)
    and spans == earlier + [Span { start: span.start, end: last.end }]
    and last.end >= span.end
    and (to == span.end or readings[to - 1] < level or last.end == to)

  if span.end < to {
    span_reaches(readings, earlier, span, to - 1, level, min_gap)
  }
}

// Spans only depend on which readings reach the level.
pub proof fn same_spans(
  a: [Reading],
  b: [Reading],
  from: Size,
  to: Size,
  level: Int,
  min_gap: Int,
) {
  require to <= a.size, to <= b.size, every i in from..to { (a[i] >= level) == (b[i] >= level) }
  claim spans_in(a, from, to, level, min_gap) == spans_in(b, from, to, level, min_gap)

  if from < to { same_spans(a, b, from, to - 1, level, min_gap) }
}

pub proof fn spans_split(
  readings: [Reading],
  from: Size,
  at: Size,
  to: Size,
  level: Int,
  min_gap: Int,
) {
  require from <= at <= to <= readings.size, at == to or rests_before(readings, at, level, min_gap)
  claim spans_in(readings, from, to, level, min_gap)
    == spans_in(readings, from, at, level, min_gap) + spans_in(readings, at, to, level, min_gap)

  if at == to { return }
  spans_split(readings, from, at, to - 1, level, min_gap)
}

pub proof fn spans_shift(
  whole: [Reading],
  part: [Reading],
  offset: Size,
  to: Size,
  level: Int,
  min_gap: Int,
) {
  require whole.size <= 1 << 56, part.size <= 1 << 56, to <= part.size, offset + to <= whole.size
  require every i in 0..to { whole[offset + i] == part[i] }

  spec in_whole = spans_in(whole, offset, offset + to, level, min_gap)
  spec in_part = spans_in(part, 0, to, level, min_gap)
  claim in_whole.size == in_part.size and every i, span in in_part {
    in_whole[i].start == offset + span.start and in_whole[i].end == offset + span.end
  }

  if to > 0 { spans_shift(whole, part, offset, to - 1, level, min_gap) }
}

pub proof fn slack_follows_the_spans(readings: [Reading], to: Size, level: Int, min_gap: Int) {
  require to <= readings.size

  spec spans = spans_in(readings, 0, to, level, min_gap)
  claim every i in (spans.last()?.end else 0)..to { readings[i] < level }

  if to > 0 { slack_follows_the_spans(readings, to - 1, level, min_gap) }
}

pub proof fn spans_follow_rests(readings: [Reading], to: Size, level: Int, min_gap: Int) {
  require to <= readings.size

  spec spans = spans_in(readings, 0, to, level, min_gap)
  claim every span in spans { rests_before(readings, span.start, level, min_gap) }
  claim every j in 0..spans.size {
    every i in 0..j { spans[i].end <= spans[j].start }
  }

  claim if spans.last() is some(last) {
    spans[..spans.size - 1] == spans_in(readings, 0, last.start, level, min_gap)
  }

  if to == 0 { return }
  spans_follow_rests(readings, to - 1, level, min_gap)
  slack_follows_the_spans(readings, to - 1, level, min_gap)
}
