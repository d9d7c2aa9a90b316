// Tomorrow's loads and rests.
import server/scenarios
import ../main {
  printed, printed_section, record_steps, record_two_days, seconds_after, with_diary, write_hauls,
  write_trails, write_waiting,
}
import ../samples { owners_limits, sample_limits }

test "the plan has loads and rests for each trail, and lists the other logs apart" with scenarios {
  with_diary(sample_limits.replace("pulling_min = 30", "pulling_min = 8"), () => {
    record_two_days()
    write_waiting([
      "A,Ridge,spruce,4,30", "B,Ridge,beech,3,20", "C,Ridge,spruce,4.5,30", "D,Ridge,oak,4,40",
      "E,Brook,beech,3,20", "F,Brook,beech,3,20", "G,Brook,spruce,4,30",
    ])

    expect printed_section("PLAN FOR TOMORROW") == """
      Ridge (100 m, dry)
        Drag: 4241 N per tonne, 8299 to start (measured).
        Load up to 353 kg. Expect 1m40s of pulling.
        Stop for 20s after each 1m00s of pulling (1 stop).
        Rest for 2m30s after each load.
          Load  Logs    kg  Sustained N  Start N
          1     C      271         1150     2250
          2     A + B  345         1464     2864

      Brook (240 m, mud)
        Drag: 9810 N per tonne, 19620 to start (a cautious guess).
        Load up to 152 kg. Expect 4m00s of pulling.
        Stop for 20s after each 1m00s of pulling (3 stops).
        Rest for 6m00s after each load.
          Load  Logs   kg  Sustained N  Start N
          1     E     104         1021     2041

      In all: 3 loads, 7m20s of pulling, 27m20s with rests and walking back.
      """
    expect printed_section("LEFT FOR ANOTHER DAY") == "Trail  Log   kg\nBrook  F    104"
    expect printed_section("TOO HEAVY FOR THE HORSE") == """
      Trail  Log   kg  Limit kg
      Ridge  D    579       353
      Brook  G    241       152
      """
  })
}

test "every waiting log is printed once, however its trail is spelled" (logs: List<(u8, u8)>)
    with scenarios {
  with_diary(sample_limits, () => {
    var rows = List<Text>()
    for index, (trail, diameter) in logs.first_items(40) {
      name = ["Ridge", "RIDGE", "Brook", " brook "][trail % 4]
      rows.push("L{index},{name},spruce,4,{10 + diameter % 20}")
    }

    write_waiting(rows)
    words = printed("diary").words().map(word => Text(word))
    for index in 0..min(logs.size, 40) { expect words.count(word => word == "L{index}") == 1 }
  })
}

test "a top weight holds the loads down after a slip in a diameter" with scenarios {
  with_diary("{owners_limits}heaviest_load_kg = 241", () => {
    write_trails(["Culmea,40,mud"])
    write_hauls(["2027-01-05,08:00,08:01,Culmea,mud,spruce,4,300"])
    write_waiting([
      "A,Culmea,spruce,4,30", "B,Culmea,spruce,4,24", "C,Culmea,spruce,4,31",
      "D,Culmea,spruce,4,18",
    ])
    record_steps("a", "2027-01-05 08:00:00", rate: 1, [(3, 0), (1, 2200), (39, 1200), (3, 0)])
    expect printed("diary") == """
      DAILY WORKLOAD
        Day         Pulls  Pulling  Resting  Total N·s  Sustained N  Peak N   Peak at  >1500 N  >3200 N
        2027-01-05      1      40s       0s      49000         1200    2200  08:00:03     1.0s        -

      TRAIL DRAG (N per tonne, in the last 5 hauls)
        Trail   Ground  Hauls  Usual  Hardest  Hardest start
        Culmea  mud         1     50       50             92

      LIKELY SNAGS
        None found.

      PLAN FOR TOMORROW
        Culmea (40 m, mud)
          Drag: 50 N per tonne, 92 to start (measured).
          Load up to 241 kg. Expect 40s of pulling.
          Rest for 4m00s after each load.
            Load  Logs    kg  Sustained N  Start N
            1     A      241           13       23
            2     B + D  241           13       23

        In all: 2 loads, 1m20s of pulling, 10m40s with rests and walking back.

      LEFT FOR ANOTHER DAY
        None.

      TOO HEAVY FOR THE HORSE
        Trail   Log   kg  Limit kg
        Culmea  C    257       241

      """
  })
}

test "taut_n, logs_per_load and walk_m_per_min replace their defaults" with scenarios {
  with_diary("{owners_limits}taut_n = 300\nlogs_per_load = 2\nwalk_m_per_min = 40", () => {
    write_trails(["Culmea,80,mud"])
    write_hauls(["2027-01-05,08:00,08:01,Culmea,mud,spruce,4,30"])
    write_waiting(["A,Culmea,spruce,4,18", "B,Culmea,spruce,4,16", "C,Culmea,spruce,4,15"])
    steps = [(3, 0), (1, 2000), (38, 1000), (1, 300), (20, 299), (3, 0)]
    record_steps("a", "2027-01-05 08:00:00", rate: 1, steps)
    expect printed("diary") == """
      DAILY WORKLOAD
        Day         Pulls  Pulling  Resting  Total N·s  Sustained N  Peak N   Peak at  >1500 N  >3200 N
        2027-01-05      1      40s       0s      40300          982    2000  08:00:03     1.0s        -

      TRAIL DRAG (N per tonne, in the last 5 hauls)
        Trail   Ground  Hauls  Usual  Hardest  Hardest start
        Culmea  mud         1   4075     4075           8299

      LIKELY SNAGS
        None found.

      PLAN FOR TOMORROW
        Culmea (80 m, mud)
          Drag: 4075 N per tonne, 8299 to start (measured).
          Load up to 368 kg. Expect 2m00s of pulling.
          Stop for 30s after each 1m30s of pulling (1 stop).
          Rest for 4m00s after each load.
            Load  Logs    kg  Sustained N  Start N
            1     A + B  156          636     1295
            2     C       61          249      507

        In all: 2 loads, 4m00s of pulling, 17m00s with rests and walking back.

      LEFT FOR ANOTHER DAY
        None.

      TOO HEAVY FOR THE HORSE
        None.

      """
  })
}

test "the printed rests are those that were asked for, however long they are" with scenarios {
  (breather_s, rest_min, rest_percent) =
    each((59, 1, 0), (60, 1, 333), (61, 60, 150), (3601, 2, 10_000), (86_400, 1440, 150))
  written = sample_limits
    .replace("breather_s = 20", "breather_s = {breather_s}")
    .replace("rest_min = 2", "rest_min = {rest_min}")
    .replace("rest_percent = 150", "rest_percent = {rest_percent}")
  with_diary(written, () => {
    write_trails(["Ridge,100,dry"])

    // A walk of 100 m takes 100 s, so a percent of it is a second.
    tomorrow = printed_section("PLAN FOR TOMORROW")
    expect seconds_after(tomorrow, "Expect ") == 100
    expect seconds_after(tomorrow, "Stop for ") == breather_s
    expect seconds_after(tomorrow, "Rest for ") == max(60 * rest_min, rest_percent)
  })
}

test "the horse gets its breather when a load ends just as one is due" with scenarios {
  with_diary(sample_limits.replace("breather_s = 20", "breather_s = 300"), () => {
    write_trails(["Ridge,120,dry"])
    expect printed_section("PLAN FOR TOMORROW").lines()[3..5] == [
      "  Stop for 5m00s after each 1m00s of pulling (1 stop).",
      "  Rest for 5m00s after each load.",
    ]
  })
}
