// Where a pull's start ends, and what its starting peak does to the plan.
import server/scenarios
import ../force { Reading }
import ../main {
  printed, printed_section, record_pulls, record_steps, with_diary, write_hauls, write_trails,
  write_waiting,
}
import ../samples { owners_limits, sample_limits }

fn leaning_pull() -> List<Reading> { [300, 500, 700, 900, 3600] + List.filled(35, i16(1200)) }

test "--pulls counts a starting peak's position from when the horse leaned in" with scenarios {
  with_diary(owners_limits, () => {
    record_pulls("a", "2027-01-05 08:00:00", rate: 1, [leaning_pull()])
    expect printed("diary --pulls 2027-01-05") == """
      PULLS ON 2027-01-05
        Start     Pulling  Total N·s  Start N       at  Sustained N  Peak N       at  >Sustained  >Peak  Rest
        08:00:03      40s  48000.000     3600  +4.000s         1200    3600  +4.000s        1.0s   1.0s     -

      """
  })
}

test "a reading at the exact mean reaches it, and one just below doesn't" with scenarios {
  with_diary(owners_limits, () => {
    mean_of_1000: List<Reading> = [400, 1000, 600, 600, 2000, 1200, 1100, 1100]
    slightly_more: List<Reading> = [400, 1000, 600, 600, 2000, 1200, 1100, 1101]
    record_pulls("a", "2027-01-05 08:00:00", rate: 1, [mean_of_1000, slightly_more])
    expect printed("diary --pulls 2027-01-05") == """
      PULLS ON 2027-01-05
        Start     Pulling  Total N·s  Start N       at  Sustained N  Peak N       at  >Sustained  >Peak  Rest
        08:00:03       8s   8000.000     1000  +1.000s         1350    2000  +4.000s        1.0s      -    3s
        08:00:14       8s   8001.000     2000  +4.000s         1101    2000  +4.000s        1.0s      -     -

      """
  })
}

test "a start ends 3 s after the mean is reached, and its first peak counts" with scenarios {
  with_diary(owners_limits, () => {
    lean = List.filled(8, i16(300))
    at_the_edge = lean + [1500, 1400, 1400, 1400, 1400, 2500, 2600] + List.filled(9, i16(1200))
    tied = lean + [1500, 2500, 1400, 2500, 1400, 1400] + List.filled(10, i16(1200))
    record_pulls("a", "2027-01-05 08:00:00", rate: 2, [at_the_edge, tied])
    expect printed("diary --pulls 2027-01-05") == """
      PULLS ON 2027-01-05
        Start     Pulling  Total N·s  Start N       at  Sustained N  Peak N       at  >Sustained  >Peak  Rest
        08:00:03      12s  12700.000     2500  +6.500s         1340    2600  +7.000s        1.0s      -    3s
        08:00:18      12s  12550.000     2500  +4.500s         1200    2500  +4.500s        1.0s      -     -

      """
  })
}

test "slack doesn't lower a pull's mean, and a long pull can be all start" with scenarios {
  with_diary(owners_limits, () => {
    with_slack: List<Reading> = [800, 0, 0, 800, 0, 0, 800, 2000, 1000, 1000, 1100, 1100]
    all_start = List.filled(20, i16(300)) + [3300, 900]
    record_pulls("a", "2027-01-05 08:00:00", rate: 1, [with_slack, all_start])
    expect printed("diary --pulls 2027-01-05") == """
      PULLS ON 2027-01-05
        Start     Pulling  Total N·s  Start N        at  Sustained N  Peak N        at  >Sustained  >Peak  Rest
        08:00:03      12s   8600.000     2000   +7.000s         1100    2000   +7.000s        1.0s      -    3s
        08:00:18      22s  10200.000     3300  +20.000s            -    3300  +20.000s        1.0s   1.0s     -

      """
  })
}

test "a later jerk isn't the starting peak of a pull that began hard" with scenarios {
  with_diary(owners_limits, () => {
    record_pulls("a", "2027-01-05 08:00:00", rate: 1, [
      [2200, 1300, 1200, 1200, 1201, 3000, 1200, 1200],
    ])
    expect printed("diary --pulls 2027-01-05") == """
      PULLS ON 2027-01-05
        Start     Pulling  Total N·s  Start N       at  Sustained N  Peak N       at  >Sustained  >Peak  Rest
        08:00:03       8s  12501.000     2200  +0.000s         1561    3000  +5.000s        2.0s      -     -

      """
  })
}

test "a log that took too much to start is too heavy, though the horse leaned in first"
    with scenarios {
  with_diary(owners_limits, () => {
    record_pulls("a", "2027-01-05 08:00:00", rate: 1, [leaning_pull()])
    record_pulls("b", "2027-01-05 08:10:00", rate: 1, [leaning_pull()])
    write_trails(["Culmea,40,mud"])
    write_hauls([
      "2027-01-05,08:00,08:01,Culmea,mud,spruce,4,30",
      "2027-01-05,08:10,08:11,Culmea,mud,spruce,4,30",
    ])
    write_waiting(["C1,Culmea,spruce,4,30", "C2,Culmea,spruce,4,24"])
    expect printed("diary") == """
      DAILY WORKLOAD
        Day         Pulls  Pulling  Resting  Total N·s  Sustained N  Peak N   Peak at  >1500 N  >3200 N
        2027-01-05      2    1m20s    9m20s      96000         1200    3600  08:00:07     2.0s     2.0s

      TRAIL DRAG (N per tonne, in the last 5 hauls)
        Trail   Ground  Hauls  Usual  Hardest  Hardest start
        Culmea  mud         2   4980     4980          14938

      LIKELY SNAGS
        None found.

      PLAN FOR TOMORROW
        Culmea (40 m, mud)
          Drag: 4980 N per tonne, 14938 to start (measured).
          Load up to 214 kg. Expect 40s of pulling.
          Rest for 4m00s after each load.
            Load  Logs   kg  Sustained N  Start N
            1     C2    154          767     2301

        In all: 1 load, 40s of pulling, 5m20s with rests and walking back.

      LEFT FOR ANOTHER DAY
        None.

      TOO HEAVY FOR THE HORSE
        Trail   Log   kg  Limit kg
        Culmea  C1   241       214

      """
  })
}

test "however long the horse leans in, a log that broke the limit to start isn't planned again" (
  lean: List<(u8, u8)>,
  excess: u8,
) with scenarios {
  with_diary(sample_limits, () => {
    // The lean is lighter than the pull's mean, so it has no jolt that would end the start early.
    leaning =
      lean.first_items(5).map(((seconds, force)) => (Int(seconds) % 30, 200 + 2 * Int(force)))
    record_steps(
      "a",
      "2027-01-06 08:00:00",
      rate: 10,
      [(3, 0)] + leaning + [(1, 3001 + Int(excess)), (120, 1400), (3, 0)],
    )
    write_hauls(["2027-01-06,08:00,08:02,Ridge,dry,spruce,4,30"])
    write_waiting(["A,Ridge,spruce,4,30"])
    expect printed_section("TOO HEAVY FOR THE HORSE").contains("Ridge  A    241")
  })
}
