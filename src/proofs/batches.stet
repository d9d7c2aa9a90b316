// Shows that a recording can be measured a batch at a time, if it's only cut after a rest.
import ../figures { are_all_pulls, are_pulls_at, ends_at_rest, is_pull_at, pull_spans }
import ../force { Reading, Span, spans_in }
import ../limits { Limits }
import ../pulls { Pull }
import ../recording { Header }
import ./spans {
  same_spans, slack_adds_no_span, slack_follows_the_spans, spans_follow_rests, spans_shift,
  spans_split,
}

// `spans` leaves out a last one that more readings could lengthen, and `used` is where that starts.
pub proof fn finished_pulls_are_all(
  found: [Pull],
  spans: [Span],
  readings: [Reading],
  used: Size,
  skipped: Int,
  header: Header,
  horse: Limits,
) {
  require readings.size <= 1 << 56, are_pulls_at(found, spans, readings, skipped, header, horse)

  spec all = pull_spans(readings, header, horse)

  require if all.last() is some(last) and readings.size - last.end < 3 * header.rate {
    used == last.start and spans == all[..all.size - 1]
  } else {
    used == readings.size and spans == all
  }

  claim used <= readings.size and ends_at_rest(readings[..used], header, horse)
  claim are_all_pulls(found, readings[..used], skipped, header, horse)
  claim if ends_at_rest(readings, header, horse) { used == readings.size }

  (taut, rest) = (horse.taut_n, 3 * header.rate)
  spans_follow_rests(readings, readings.size, taut, rest)
  slack_follows_the_spans(readings, readings.size, taut, rest)
  prove used <= readings.size and ends_at_rest(readings[..used], header, horse)
  same_spans(readings, readings[..used], 0, used, taut, rest)
  prove spans == pull_spans(readings[..used], header, horse)
  prove every i, span in spans {
    is_pull_at(found[i], span, readings[..used], skipped, header, horse)
  } by {
    prove span.end + rest <= used
    prove readings[..used][span.start..span.end] == readings[span.start..span.end]
  }

  unfold are_all_pulls(found, readings[..used], skipped, header, horse)
}

pub proof fn slack_has_no_pulls(readings: [Reading], skipped: Int, header: Header, horse: Limits) {
  require readings.size <= 1 << 56, every reading in readings { reading < horse.taut_n }
  claim are_all_pulls([], readings, skipped, header, horse)

  slack_adds_no_span(readings, 0, 0, readings.size, horse.taut_n, 3 * header.rate)
  unfold are_all_pulls([], readings, skipped, header, horse)
}

pub proof fn batches_join(
  earlier: [Pull],
  first: [Reading],
  later: [Pull],
  second: [Reading],
  header: Header,
  horse: Limits,
) {
  require first.size <= 1 << 56,
    second.size <= 1 << 56,
    first.size + second.size <= 1 << 56,
    ends_at_rest(first, header, horse)
  require are_all_pulls(earlier, first, 0, header, horse),
    are_all_pulls(later, second, first.size, header, horse)
  claim are_all_pulls(earlier + later, first + second, 0, header, horse)
  claim if ends_at_rest(second, header, horse) { ends_at_rest(first + second, header, horse) }

  (whole, found) = (first + second, earlier + later)
  (taut, rest) = (horse.taut_n, 3 * header.rate)
  unfold are_all_pulls(earlier, first, 0, header, horse)
  unfold are_all_pulls(later, second, first.size, header, horse)
  unfold are_all_pulls(found, whole, 0, header, horse)
  spans_split(whole, 0, first.size, whole.size, taut, rest)
  same_spans(whole, first, 0, first.size, taut, rest)
  spans_shift(whole, second, first.size, second.size, taut, rest)
  prove every i, span in pull_spans(first, header, horse) {
    is_pull_at(earlier[i], span, whole, 0, header, horse)
  } by {
    prove span.end + rest <= first.size
    prove whole[span.start..span.end] == first[span.start..span.end]
  }

  prove every i, span in spans_in(whole, first.size, whole.size, taut, rest) {
    is_pull_at(later[i], span, whole, 0, header, horse)
  } by {
    own = pull_spans(second, header, horse)[i]
    prove is_pull_at(later[i], own, second, first.size, header, horse)
    prove whole[span.start..span.end] == second[own.start..own.end]
  }

  prove every i, span in pull_spans(whole, header, horse) {
    is_pull_at(found[i], span, whole, 0, header, horse)
  } by {
    cases i < earlier.size
  }
}
