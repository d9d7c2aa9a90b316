// Shows that a recording can be measured a batch at a time, if it's only cut after a rest.
import ../figures { are_all_pulls, are_pulls_at, ends_at_rest, pull_spans }
import ../force { Reading, Span }
import ../limits { Limits }
import ../pulls { Pull }
import ../recording { Header }
import ./spans { slack_follows_the_spans, spans_follow_rests, spans_shift, spans_split }

// `spans` leaves out a last one that more readings could lengthen, and `used` is where that starts.
pub proof fn finished_pulls_are_all(
  found: [Pull],
  spans: [Span],
  readings: [Reading],
  used: Size,
  skipped: Int,
  header: Header,
  horse: Limits,
) {
  require readings.size <= 1 << 56, are_pulls_at(found, spans, readings, skipped, header, horse)

  spec all = pull_spans(readings, header, horse)

  require if all.last() is some(last) and readings.size - last.end < 3 * header.rate {
    used == last.start and spans == all[..all.size - 1]
  } else {
    used == readings.size and spans == all
  }

  claim used <= readings.size and ends_at_rest(readings[..used], header, horse)
  claim are_all_pulls(found, readings[..used], skipped, header, horse)
  claim if ends_at_rest(readings, header, horse) { used == readings.size }

  (taut, rest) = (horse.taut_n, 3 * header.rate)
  spans_follow_rests(readings, readings.size, taut, rest)
  slack_follows_the_spans(readings, readings.size, taut, rest)
}

pub proof fn batches_join(
  earlier: [Pull],
  first: [Reading],
  later: [Pull],
  second: [Reading],
  header: Header,
  horse: Limits,
) {
  require first.size <= 1 << 56,
    second.size <= 1 << 56,
    first.size + second.size <= 1 << 56,
    ends_at_rest(first, header, horse)
  require are_all_pulls(earlier, first, 0, header, horse),
    are_all_pulls(later, second, first.size, header, horse)
  claim are_all_pulls(earlier + later, first + second, 0, header, horse)
  claim if ends_at_rest(second, header, horse) { ends_at_rest(first + second, header, horse) }

  (whole, found) = (first + second, earlier + later)
  (taut, rest) = (horse.taut_n, 3 * header.rate)
  unfold are_all_pulls(earlier, first, 0, header, horse)
  spans_split(whole, 0, first.size, whole.size, taut, rest)
  spans_shift(whole, second, first.size, second.size, taut, rest)
}
