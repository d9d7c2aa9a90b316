// The daily workload, and the list that --pulls prints.
import random
import server/scenarios { run_command }
import ../force { Reading }
import ../main {
  printed, printed_rows, printed_section, record_readings, record_steps, record_two_days,
  with_diary, write_trails, write_waiting,
}
import ../samples { owners_limits, sample_limits }

test "the workload has a row for each day" with scenarios {
  with_diary(sample_limits, () => {
    expect printed_section("DAILY WORKLOAD") == "No pulls have been recorded yet."
    record_two_days()
    expect printed_section("DAILY WORKLOAD") == """
      Day         Pulls  Pulling  Resting  Total N·s  Sustained N  Peak N   Peak at  >1500 N  >3000 N
      2027-01-05      1    1m40s       0s     103000         1000    2000  09:00:10     3.0s        -
      2027-01-06      2    3m20s    8m20s     210200         1022    3100  08:00:50     8.0s     2.0s
      """
  })
}

test "a day with too much pulling is pointed out" with scenarios {
  with_diary(sample_limits, () => {
    record_steps("a", "2027-01-05 08:00:00", rate: 10, [(1800, 900)])
    record_steps("b", "2027-01-06 23:50:00", rate: 10, [(1801, 900)])
    expect printed_section("DAILY WORKLOAD").lines()[3..]
      == ["! 2027-01-06: pulled for 1.0s more than a day's limit."]
  })
}

test "a pull across midnight counts toward the day that it starts on" with scenarios {
  with_diary(owners_limits.replace("pulling_min = 60", "pulling_min = 1"), () => {
    write_trails(["Culmea,40,mud"])
    write_waiting(["A,Culmea,spruce,4,22", "B,Culmea,spruce,4,20"])
    steps = [(3, 0), (61, 1000), (9, 0), (60, 1600), (3, 0)]
    record_steps("a", "2027-01-05 23:59:27", rate: 1, steps)
    expect printed("diary") == """
      DAILY WORKLOAD
        Day         Pulls  Pulling  Resting  Total N·s  Sustained N  Peak N   Peak at  >1500 N  >3200 N
        2027-01-05      1    1m01s       0s      61000         1000    1000  23:59:30        -        -
        2027-01-06      1    1m00s       0s      96000         1600    1600  00:00:40    1m00s        -
        ! 2027-01-05: pulled for 1.0s more than a day's limit.

      TRAIL DRAG (N per tonne, in the last 5 hauls)
        No hauls have been measured yet.

      LIKELY SNAGS
        None found.

      PLAN FOR TOMORROW
        Culmea (40 m, mud)
          Drag: 9810 N per tonne, 19620 to start (a cautious guess).
          Load up to 152 kg. Expect 40s of pulling.
          Rest for 4m00s after each load.
            Load  Logs   kg  Sustained N  Start N
            1     A     130         1276     2551

        In all: 1 load, 40s of pulling, 5m20s with rests and walking back.

      LEFT FOR ANOTHER DAY
        Trail   Log   kg
        Culmea  B    107

      TOO HEAVY FOR THE HORSE
        None.

      """
  })
}

// Reads a time above a limit, such as "-" or "2.5s".
fn tenths_in(cell: Str) -> Int {
  if cell == "-" { return 0 }
  cell.trim_suffix("s").replace(".", "").to_int() else panic("it's under a minute")
}

// The proofs stop at each recording's pulls and at the days' totals. This covers what joins them.
test "the printed days count each reading above a limit once, whatever file it's in" (seed: u32)
    with scenarios {
  with_diary(sample_limits, () => {
    var rng = random.new(seed), all = List<Reading>()
    var starts = ["05 08:00:00", "05 09:00:00", "05 23:59:50", "06 08:00:00", "08 08:00:00"]
    rng.shuffle(edit starts)
    for index, start in starts {
      var readings: List<Reading> = [200]
      for _ in 0..rng.below(12) {
        force = i16([0, 199, 200, 1500, 1501, 3000, 3001][rng.below(7)])
        readings.grow_by(if force < 200 { 28 + rng.below(4) } else { rng.below(10) }, force)
      }

      record_readings("{index}", "2027-01-{start}", rate: 10, readings)
      all.extend(readings)
    }

    days = printed_rows("DAILY WORKLOAD")
    expect days.map(cells => cells[0]) == ["2027-01-05", "2027-01-06", "2027-01-08"]
    expect days.sum(cells => tenths_in(cells[8])) == all.count(force => force > 1500)
    expect days.sum(cells => tenths_in(cells[9])) == all.count(force => force > 3000)
  })
}

test "--pulls lists one day's pulls, and the rest after each" with scenarios {
  with_diary(sample_limits, () => {
    record_two_days()
    expect run_command("diary --pulls 2027-01-06").stdout == """
      PULLS ON 2027-01-06
        Start     Pulling   Total N·s  Start N       at  Sustained N  Peak N        at  >Sustained  >Peak   Rest
        08:00:10    1m40s  105100.000     2000  +0.000s         1022    3100  +40.000s        4.0s   1.0s  8m20s
        08:10:10    1m40s  105100.000     2000  +0.000s         1022    3100  +40.000s        4.0s   1.0s      -

      """
    expect run_command("diary --pulls 2027-01-07").stdout
      == "PULLS ON 2027-01-07\n  No pulls were recorded.\n"
    expect run_command("diary --pulls yesterday").exit_code == 2
  })
}
