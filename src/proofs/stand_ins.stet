// A Scanner measures zeros in place of slack readings, and of readings that are too early or too
// late to matter for the day that's wanted. This shows that the pulls come out the same.
import time
import ../figures {
  are_all_pulls, are_pulls_at, are_wanted_pulls, date_at, is_pull_at, is_wanted, pull_spans,
}
import ../force { Reading, Span, rests_before, spans_in }
import ../limits { Limits }
import ../pulls { Pull }
import ../recording { Header }
import ./slack { is_alike, same_pull }
import ./spans { same_spans, spans_follow_rests, spans_split }

pub spec data Search { header: Header, horse: Limits, only_day: time.Date? }

pub spec fn Search.rest(self) -> Int { 3 * @header.rate }

// The reading at `at` is more than a rest before the day.
pub spec fn Search.is_early(self, at: Int) -> Bool {
  @only_day is some(day) and date_at(at + @rest(), @header) < day
}

// The day is over by `at`, and so are its pulls.
pub spec fn Search.is_late(self, taken: [Reading], at: Int) -> Bool {
  @only_day is some(day)
    and date_at(at, @header) > day
    and rests_before(taken, at, @horse.taut_n, @rest())
}

pub spec fn Search.can_ignore(self, taken: [Reading], at: Int) -> Bool {
  @is_early(at) or any earlier in 0..at + 1 { @is_late(taken, earlier) }
}

pub spec fn Search.stand_in_for(self, taken: [Reading], real: [Reading]) -> Bool {
  opaque

  taken.size == real.size and every i in 0..taken.size {
    is_alike(taken[i], real[i], @horse.taut_n) or @can_ignore(taken, i)
  }
}

pub proof fn dates_are_in_order(a: Int, b: Int, header: Header) {
  require a <= b
  claim date_at(a, header) <= date_at(b, header)
}

pub proof fn Search.more_stand_in(
  self,
  taken: [Reading],
  real: [Reading],
  more_taken: [Reading],
  more_real: [Reading],
) {
  require @stand_in_for(taken, real), more_taken.size == more_real.size
  require every i in 0..more_real.size {
    is_alike(more_taken[i], more_real[i], @horse.taut_n) or @can_ignore(taken, taken.size + i)
  }

  claim @stand_in_for(taken + more_taken, real + more_real)
}

spec fn Search.starts_wanted_pull(self, readings: [Reading], at: Int) -> Bool {
  0 <= at < readings.size
    and is_wanted(at, @header, @only_day)
    and readings[at] >= @horse.taut_n
    and rests_before(readings, at, @horse.taut_n, @rest())
}

spec fn Search.wanted(self, spans: [Span]) -> List<Span> {
  spans.filter(span => is_wanted(span.start, @header, @only_day))
}

spec fn Search.spans(self, readings: [Reading], from: Size, to: Size) -> List<Span> {
  require to <= readings.size

  spans_in(readings, from, to, @horse.taut_n, @rest())
}

// The wanted pulls are all in `from..to`.
spec fn Search.is_window(self, readings: [Reading], from: Int, to: Int) -> Bool {
  0 <= from <= to <= readings.size
    and (from == to or rests_before(readings, from, @horse.taut_n, @rest()))
    and (every at in 0..from { not @starts_wanted_pull(readings, at) })
    and (to == readings.size or @is_late(readings, to))
}

proof fn Search.window_has_wanted_spans(self, readings: [Reading], from: Size, to: Size) {
  require readings.size <= 1 << 56, @is_window(readings, from, to)
  claim @wanted(@spans(readings, 0, readings.size)) == @wanted(@spans(readings, from, to))

  spans_split(readings, 0, to, readings.size, @horse.taut_n, @rest())
  spans_split(readings, 0, from, to, @horse.taut_n, @rest())
  spans_follow_rests(readings, from, @horse.taut_n, @rest())

  prove every span in @spans(readings, to, readings.size) {
    not is_wanted(span.start, @header, @only_day)
  } by {
    dates_are_in_order(to, span.start, @header)
  }

  prove @wanted(@spans(readings, 0, from)) == []
  prove @wanted(@spans(readings, to, readings.size)) == []
}

spec fn Search.end_of_window(self, taken: [Reading]) -> Int {
  claim 0 <= result <= taken.size and (result == taken.size or @is_late(taken, result))
  claim every at in 0..result { not @is_late(taken, at) }

  range_list(0, taken.size).find_where(at => @is_late(taken, at)) else taken.size
}

spec fn Search.start_of_window(self, real: [Reading], to: Int) -> Int {
  require to >= 0
  claim 0 <= result <= to and (result == to or @starts_wanted_pull(real, result))
  claim every at in 0..result { not @starts_wanted_pull(real, at) }

  range_list(0, to).find_where(at => @starts_wanted_pull(real, at)) else to
}

// From a rest before any time that isn't before the day, the stand-ins are faithful.
proof fn Search.is_faithful_from(self, taken: [Reading], real: [Reading], at: Int) {
  require @stand_in_for(taken, real), if @only_day is some(day) { date_at(at, @header) >= day }
  claim taken.size == real.size
  claim every i in max(at - @rest(), 0)..@end_of_window(taken) {
    is_alike(taken[i], real[i], @horse.taut_n)
  }

  prove every i in max(at - @rest(), 0)..@end_of_window(taken) { not @can_ignore(taken, i) } by {
    dates_are_in_order(at, i + @rest(), @header)
  }
}

proof fn Search.share_a_window(self, taken: [Reading], real: [Reading]) {
  require taken.size <= 1 << 56, real.size <= 1 << 56, @stand_in_for(taken, real)

  spec to = @end_of_window(taken)
  spec from = @start_of_window(real, to)
  claim taken.size == real.size and @is_window(taken, from, to) and @is_window(real, from, to)
  claim every i in from..to { is_alike(taken[i], real[i], @horse.taut_n) }

  if to < taken.size { @is_faithful_from(taken, real, to) }
  if from < to { @is_faithful_from(taken, real, from) }
  prove every at in 0..from { not @starts_wanted_pull(taken, at) } by {
    @is_faithful_from(taken, real, at)
  }
}

pub spec fn Search.keep_wanted(self, found: [Pull]) -> List<Pull> {
  found.filter(pull => @only_day is none or time.date(pull.start) == @only_day)
}

proof fn Search.keeps_wanted_pulls(self, found: [Pull], spans: [Span], taken: [Reading]) {
  require taken.size <= 1 << 56, are_pulls_at(found, spans, taken, 0, @header, @horse)
  claim are_pulls_at(@keep_wanted(found), @wanted(spans), taken, 0, @header, @horse)

  last = found.size - 1
  if last < 0 { return }
  @keeps_wanted_pulls(found[..last], spans[..last], taken)
  span = spans[last]
  unfold date_at(span.start, @header)
}

pub proof fn Search.stand_ins_give_the_real_pulls(
  self,
  found: [Pull],
  taken: [Reading],
  real: [Reading],
) {
  require taken.size <= 1 << 56, real.size <= 1 << 56
  require @stand_in_for(taken, real), are_all_pulls(found, taken, 0, @header, @horse)
  claim are_wanted_pulls(@keep_wanted(found), real, @header, @horse, @only_day)

  @share_a_window(taken, real)
  to = @end_of_window(taken)
  from = @start_of_window(real, to)
  @window_has_wanted_spans(taken, from, to)
  @window_has_wanted_spans(real, from, to)
  same_spans(taken, real, from, to, @horse.taut_n, @rest())
  @keeps_wanted_pulls(found, pull_spans(taken, @header, @horse), taken)
  kept = @keep_wanted(found)
  prove every i, span in @wanted(@spans(taken, from, to)) {
    is_pull_at(kept[i], span, real, 0, @header, @horse)
  } by {
    prove @spans(taken, from, to).has(span)
    same_pull(kept[i], span, taken, real, @header, @horse)
  }
}
