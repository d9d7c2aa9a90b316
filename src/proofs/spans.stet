// Lemmas about the spans of some readings.
import ../force { Reading, Span, spans_in }

pub proof fn slack_adds_no_span(
  readings: [Reading],
  from: Size,
  at: Size,
  to: Size,
  level: Int,
  min_gap: Int,
) {
  require at <= to <= readings.size, every i in at..to { readings[i] < level }
  claim spans_in(readings, from, to, level, min_gap) == spans_in(readings, from, at, level, min_gap)

  if at < to {
    slack_adds_no_span(readings, from, at, to - 1, level, min_gap)
  }
}

// Whatever comes between, a span takes in any high reading that's near enough.
pub proof fn span_reaches(
  readings: [Reading],
  earlier: [Span],
  span: Span,
  to: Size,
  level: Int,
  min_gap: Int,
) {
  require span.end <= to <= min(readings.size, span.end + min_gap)
  require spans_in(readings, 0, span.end, level, min_gap) == earlier + [span]

  spec spans = spans_in(readings, 0, to, level, min_gap)
  claim spans.last() is some(last)
    and spans == earlier + [Span { start: span.start, end: last.end }]
    and last.end >= span.end
    and (to == span.end or readings[to - 1] < level or last.end == to)

  if span.end < to {
    span_reaches(readings, earlier, span, to - 1, level, min_gap)
  }
}
