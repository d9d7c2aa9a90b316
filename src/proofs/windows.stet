// Lemmas about a window's sum.
import ../force { Reading, window_sum }

pub proof fn window_slides(readings: [Reading], at: Int, width: Int, taut: Int) {
  require 0 <= at <= at + width < readings.size

  spec entering = if readings[at + width] >= taut { Int(readings[at + width]) } else { 0 }
  spec leaving = if readings[at] >= taut { Int(readings[at]) } else { 0 }
  claim window_sum(readings, at + 1, width, taut)
    == window_sum(readings, at, width, taut) + entering - leaving
}
