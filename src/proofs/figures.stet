// Shows that a pull's hardest stretch stands for all of its stretches.
part of figures

// Whenever a pull has a stretch after its start, it has a hardest one with at least that force.
pub proof fn no_stretch_is_harder(
  pull: Pull,
  pulled: [Reading],
  first: Int,
  header: Header,
  thresholds: Thresholds,
  stretch_s: StretchSeconds,
) {
  require is_measure_of(pull, pulled, first, header, thresholds, stretch_s)

  spec split = size_of_start(pulled, thresholds.taut, header.rate)
  spec width = stretch_s * header.rate
  claim every at in split..pulled.size - width + 1 {
    pull.hardest_stretch is some(hardest)
      and taut_total(pulled[at..at + width], thresholds.taut) <= hardest.force * width
  } by {
    prove taut_total(pulled[at..at + width], thresholds.taut)
      == force.window_sum(pulled[split..], at - split, width, thresholds.taut)
  }
}
