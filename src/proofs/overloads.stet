// Shows that each reading above a limit is in just one pull.
import ../figures {
  are_all_pulls, count_above, count_each_once, is_measure_of, is_time_of, pull_spans,
  thresholds_for,
}
import ../force { Reading, Span, spans_in }
import ../limits { Limits }
import ../pulls { Pull }
import ../recording { Header, Rate, most_readings }

pub proof fn pulls_count_each_once(
  found: [Pull],
  readings: [Reading],
  skipped: Int,
  header: Header,
  horse: Limits,
) {
  require are_all_pulls(found, readings, skipped, header, horse)

  claim count_each_once(found, readings, header.rate, horse)

  if readings.size > most_readings { return }
  unfold are_all_pulls(found, readings, skipped, header, horse)
  spans = pull_spans(readings, header, horse)
  (rate, sustained, peak) = (header.rate, horse.sustained_limit_n, horse.peak_limit_n)
  prove every i, span in spans {
    found[i].over_sustained_limit.micros() == 1_000_000 * above_in(readings, span, sustained) / rate
      and found[i].over_peak_limit.micros() == 1_000_000 * above_in(readings, span, peak) / rate
  } by {
    pulled = readings[span.start..span.end]
    unfold is_measure_of(
      found[i],
      pulled,
      skipped + span.start,
      header,
      thresholds_for(horse),
      horse.stretch_s,
    )
  }

  spans_hold_all_above(readings, readings.size, horse.taut_n, 3 * rate, sustained)
  spans_hold_all_above(readings, readings.size, horse.taut_n, 3 * rate, peak)
  times_add_up(
    found.map(pull => pull.over_sustained_limit.micros()),
    spans.map(span => above_in(readings, span, sustained)),
    rate,
  )
  times_add_up(
    found.map(pull => pull.over_peak_limit.micros()),
    spans.map(span => above_in(readings, span, peak)),
    rate,
  )
}

spec fn above_in(readings: [Reading], span: Span, limit: Int) -> Int {
  claim 0 <= result <= readings.size

  count_above(readings.slice(span.start, span.end) else [], limit)
}

proof fn spans_hold_all_above(readings: [Reading], to: Size, level: Int, min_gap: Int, limit: Int) {
  require to <= readings.size, level <= limit

  spec spans = spans_in(readings, 0, to, level, min_gap)
  claim spans.sum(span => above_in(readings, span, limit)) == count_above(readings[..to], limit)
  claim if spans.last() is some(last) { count_above(readings[last.end..to], limit) == 0 }

  if to == 0 { return }
  spans_hold_all_above(readings, to - 1, level, min_gap, limit)
  if spans_in(readings, 0, to - 1, level, min_gap).last() is some(last) {
    prove count_above(readings[last.start..to], limit)
      == above_in(readings, last, limit) + Int(readings[to - 1] > limit)
  }
}

proof fn times_add_up(times: [Int], counts: [Int], rate: Rate) {
  require times.size == counts.size
  require every i, count in counts { count >= 0 and times[i] == 1_000_000 * count / rate }
  claim is_time_of(times.sum(), counts.sum(), rate, times.size)

  if times.size > 0 {
    times_add_up(times[..times.size - 1], counts[..counts.size - 1], rate)
  }
}
