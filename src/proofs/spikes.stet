// Lemmas about a pull's peaks.
import ../figures { is_spike_of, is_time_at, size_of_start, taut_count, taut_total }
import ../force { Peak, Reading, is_peak_of, spans_in }
import ../pulls { Spike }
import ../recording { Header }
import ./spans { slack_adds_no_span }

pub proof fn start_reaches_the_mean(
  spike: Spike,
  pulled: [Reading],
  first: Int,
  header: Header,
  taut: Int,
) {
  spec count = taut_count(pulled, taut)
  spec total = taut_total(pulled, taut)

  require pulled.any(each => each * count >= total)
  require is_spike_of(spike, pulled[..size_of_start(pulled, taut, header.rate)], first, header)

  claim spike.force * count >= total
  claim every reading in pulled.first_items(3 * header.rate) { spike.force >= reading }
  claim count == pulled.filter(each => each >= taut).size
  claim total == pulled.filter(each => each >= taut).sum()

  unfold is_spike_of(spike, pulled[..size_of_start(pulled, taut, header.rate)], first, header)
  if pulled.find_where(each => each * count >= total) is some(at) {
    prove spike.force >= pulled[at]
  }
}

pub proof fn higher_spike_wins(
  earlier: Spike,
  later: Spike,
  pulled: [Reading],
  split: Size,
  first: Int,
  header: Header,
) {
  require split <= pulled.size, is_spike_of(earlier, pulled[..split], first, header)
  require is_spike_of(later, pulled[split..], first + split, header)
  claim is_spike_of(
    if later.force > earlier.force { later } else { earlier },
    pulled,
    first,
    header,
  )

  unfold is_spike_of(earlier, pulled[..split], first, header)
  unfold is_spike_of(later, pulled[split..], first + split, header)
  prove every i in split..pulled.size { pulled[i] <= later.force }
  prove every i in 0..split { pulled[i] <= earlier.force }
  prove every at in 0..pulled.size - split {
    if later.force > earlier.force
        and is_peak_of(Peak { at, force: later.force }, pulled[split..]) {
      is_peak_of(Peak { at: split + at, force: later.force }, pulled)
    }
  }
}

pub proof fn slack_has_no_spike(
  spike: Spike,
  pulled: [Reading],
  split: Size,
  first: Int,
  header: Header,
  taut: Int,
) {
  require split <= pulled.size, is_spike_of(spike, pulled[..split], first, header)
  require taut_count(pulled, taut) > 0, taut_count(pulled[split..], taut) == 0
  claim is_spike_of(spike, pulled, first, header)

  unfold is_spike_of(spike, pulled[..split], first, header)
  prove taut_count(pulled[..split], taut) > 0
  prove spike.force >= taut
  prove every i in split..pulled.size { pulled[i] < taut }
}

pub proof fn no_jerk_above_the_peak(
  spike: Spike,
  body: [Reading],
  first: Int,
  header: Header,
  level: Int,
) {
  require is_spike_of(spike, body, first, header)
  claim if spike.force < level { spans_in(body, 0, body.size, level, header.rate).is_empty() }

  unfold is_spike_of(spike, body, first, header)
  if spike.force < level {
    slack_adds_no_span(body, 0, 0, body.size, level, header.rate)
  }
}
