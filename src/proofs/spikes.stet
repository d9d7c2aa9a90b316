// Lemmas about a pull's peaks.
import ../figures { is_spike_of, size_of_start, taut_count, taut_total }
import ../force { Reading, spans_in }
import ../pulls { Spike }
import ../recording { Header }

pub proof fn start_reaches_the_mean(
  spike: Spike,
  pulled: [Reading],
  first: Int,
  header: Header,
  taut: Int,
) {
  spec count = taut_count(pulled, taut)
  spec total = taut_total(pulled, taut)

  require pulled.any(each => each * count >= total)
  require is_spike_of(spike, pulled[..size_of_start(pulled, taut, header.rate)], first, header)

  claim spike.force * count >= total
  claim every reading in pulled.first_items(3 * header.rate) { spike.force >= reading }
  claim count == pulled.filter(each => each >= taut).size
  claim total == pulled.filter(each => each >= taut).sum()
}

pub proof fn higher_spike_wins(
  earlier: Spike,
  later: Spike,
  pulled: [Reading],
  split: Size,
  first: Int,
  header: Header,
) {
  require split <= pulled.size, is_spike_of(earlier, pulled[..split], first, header)
  require is_spike_of(later, pulled[split..], first + split, header)
  claim is_spike_of(
    if later.force > earlier.force { later } else { earlier },
    pulled,
    first,
    header,
  )
}

pub proof fn slack_has_no_spike(
  spike: Spike,
  pulled: [Reading],
  split: Size,
  first: Int,
  header: Header,
  taut: Int,
) {
  require split <= pulled.size, is_spike_of(spike, pulled[..split], first, header)
  require taut_count(pulled, taut) > 0, taut_count(pulled[split..], taut) == 0
  claim is_spike_of(spike, pulled, first, header)
}

pub proof fn no_jerk_above_the_peak(
  spike: Spike,
  body: [Reading],
  first: Int,
  header: Header,
  level: Int,
) {
  require is_spike_of(spike, body, first, header)
  claim if spike.force < level { spans_in(body, 0, body.size, level, header.rate).is_empty() }
}
