// The likely snags and climbs, and the breather before a climb.
import server/scenarios
import ../main {
  printed, printed_section, record_hauls, record_steps, record_two_days, started, with_diary,
  write_hauls, write_trails, write_waiting,
}
import ../samples { owners_limits, sample_limits }

test "a place where two hauls were jerked is a likely snag" with scenarios {
  with_diary(sample_limits, () => {
    expect printed_section("LIKELY SNAGS") == "None found."
    record_two_days()
    expect printed_section("LIKELY SNAGS") == """
      Trail  From the hitch  Hauls snagged  Worst N
      Ridge      about 40 m         2 of 3     3100
      """
  })
}

test "a trail can have two snags, each in the middle of its jerks" with scenarios {
  with_diary(owners_limits, () => {
    write_trails(["Culmea,80,mud"])
    write_hauls([
      "2027-01-05,08:00,08:01,Culmea,mud,spruce,4,30",
      "2027-01-05,09:00,09:01,Culmea,mud,spruce,4,30",
      "2027-01-05,10:00,10:01,Culmea,mud,spruce,4,30",
    ])
    first = [(3, 0), (1, 2000), (9, 1000), (1, 2500), (19, 1000), (1, 2400), (9, 1000), (3, 0)]
    record_steps("a", "2027-01-05 08:00:00", rate: 1, first)
    second = [(3, 0), (1, 2000), (10, 1000), (1, 2900), (8, 1000), (1, 2500), (19, 1000), (3, 0)]
    record_steps("b", "2027-01-05 09:00:00", rate: 1, second)
    third = [(3, 0), (1, 2000), (11, 1000), (1, 2600), (17, 1000), (1, 2700), (9, 1000), (3, 0)]
    record_steps("c", "2027-01-05 10:00:00", rate: 1, third)
    expect printed("diary") == """
      DAILY WORKLOAD
        Day         Pulls  Pulling   Resting  Total N·s  Sustained N  Peak N   Peak at  >1500 N  >3200 N
        2027-01-05      3    2m00s  1h58m40s     132600         1087    2900  09:00:14     9.0s        -

      TRAIL DRAG (N per tonne, in the last 5 hauls)
        Trail   Ground  Hauls  Usual  Hardest  Hardest start
        Culmea  mud         3   4523     4532           8299

      LIKELY SNAGS
        Trail   From the hitch  Hauls snagged  Worst N
        Culmea      about 22 m         3 of 3     2900
        Culmea      about 60 m         2 of 3     2700

      PLAN FOR TOMORROW
        Culmea (80 m, mud)
          Drag: 4532 N per tonne, 8299 to start (measured).
          Load up to 330 kg. Expect 1m20s of pulling.
          Rest for 4m00s after each load.

        In all: 0 loads, 0s of pulling, 0s with rests and walking back.

      LEFT FOR ANOTHER DAY
        None.

      TOO HEAVY FOR THE HORSE
        None.

      """
  })
}

test "strides on a climb aren't snags, though a stump beyond it is" with scenarios {
  with_diary("{owners_limits}stretch_s = 10", () => {
    strides = [(1, 1600), (1, 2400)].repeat(10)
    steps = started([(49, 800)] + strides + [(19, 800), (1, 3000), (10, 800)])
    write_trails(["Culmea,100,mud"])
    record_hauls(rate: 1, [("Culmea,mud", steps), ("Culmea,mud", steps)])
    write_waiting(["L1,Culmea,spruce,4,30", "L2,Culmea,spruce,4,24"])
    expect printed("diary") == """
      DAILY WORKLOAD
        Day         Pulls  Pulling  Resting  Total N·s  Sustained N  Peak N   Peak at  >1500 N  >3200 N
        2027-01-05      2    3m20s   58m20s     214800         1071    3000  08:01:32    44.0s        -

      TRAIL DRAG (N per tonne, in the last 5 hauls)
        Trail   Ground  Hauls  Usual  Hardest  Hardest start
        Culmea  mud         2   8299     8299           8299

      LIKELY SNAGS
        Trail   From the hitch  Hauls snagged  Worst N
        Culmea      about 89 m         2 of 2     3000

      LIKELY CLIMBS
        Trail   From the hitch   Hauls  Worst N
        Culmea      about 49 m  2 of 2     2000

      PLAN FOR TOMORROW
        Culmea (100 m, mud)
          Drag: 8299 N per tonne, 8299 to start (measured).
          Load up to 180 kg. Expect 1m40s of pulling.
          Stop for 30s before the climb, about 49 m from the hitch.
          Rest for 4m00s after each load.
            Load  Logs   kg  Sustained N  Start N
            1     L2    154         1279     1279

        In all: 1 load, 1m40s of pulling, 7m50s with rests and walking back.

      LEFT FOR ANOTHER DAY
        None.

      TOO HEAVY FOR THE HORSE
        Trail   Log   kg  Limit kg
        Culmea  L1   241       180

      """
  })
}

test "a climb comes from the trail's last five hauls, on any ground" with scenarios {
  with_diary("{owners_limits}stretch_s = 10", () => {
    slight: List<(Int, Int)> = [(19, 900), (10, 1250), (9, 900), (1, 200)]
    write_trails(["Culmea,40,mud"])
    record_hauls(rate: 1, [
      ("Culmea,mud", started([(19, 800), (10, 2400), (10, 800)])),
      ("Culmea,dry", started([(9, 800), (10, 2000), (20, 800)])),
      ("Culmea,mud", started([(39, 1200)])),
      ("Culmea,mud", started([(39, 1200)])),
      ("Culmea,mud", started(slight, starting_force: 2301)),
      ("Culmea,mud", started(slight, starting_force: 2100)),
    ])
    write_waiting(["L1,Culmea,spruce,4,20"])
    expect printed("diary") == """
      DAILY WORKLOAD
        Day         Pulls  Pulling   Resting  Total N·s  Sustained N  Peak N   Peak at  >1500 N  >3200 N
        2027-01-05      6    4m00s  4h56m40s     272201         1119    2400  08:00:23    26.0s        -

      TRAIL DRAG (N per tonne, in the last 5 hauls)
        Trail   Ground  Hauls  Usual  Hardest  Hardest start
        Culmea  dry         1   8299     8299           8299
        Culmea  mud         5   5187     9959           9548

      LIKELY SNAGS
        None found.

      LIKELY CLIMBS
        Trail   From the hitch   Hauls  Worst N
        Culmea       about 9 m  2 of 5     2000

      PLAN FOR TOMORROW
        Culmea (40 m, mud)
          Drag: 9959 N per tonne, 9548 to start (measured).
          Load up to 150 kg. Expect 40s of pulling.
          Rest for 4m00s after each load.
            Load  Logs   kg  Sustained N  Start N
            1     L1    107         1066     1022

        In all: 1 load, 40s of pulling, 5m20s with rests and walking back.

      LEFT FOR ANOTHER DAY
        None.

      TOO HEAVY FOR THE HORSE
        None.

      """
  })
}

test "a left-out haul's stretch raises the drag, but shows no climb" with scenarios {
  with_diary("{owners_limits}stretch_s = 10", () => {
    write_trails(["Culmea,80,mud"])
    record_hauls(rate: 1, [
      ("Culmea,mud", started([(26, 800), (27, 1400), (26, 800)])),
      ("Culmea,mud", [(3, 0), (1, 2000), (26, 800), (27, 2000), (26, 800)]),
    ])
    write_waiting(["L1,Culmea,spruce,4,30", "L2,Culmea,spruce,4,24"])
    expect printed("diary") == """
      DAILY WORKLOAD
        Day         Pulls  Pulling  Resting  Total N·s  Sustained N  Peak N   Peak at  >1500 N  >3200 N
        2027-01-05      2    2m40s   58m40s     179000         1116    2000  08:00:03    29.0s        -

      TRAIL DRAG (N per tonne, in the last 5 hauls)
        Trail   Ground  Hauls  Usual  Hardest  Hardest start
        Culmea  mud         1   5810     5810           8299
        ! The haul on line 3 of hauls.csv is left out: the recording starts or stops during a pull.

      LIKELY SNAGS
        None found.

      LIKELY CLIMBS
        None found.

      PLAN FOR TOMORROW
        Culmea (80 m, mud)
          Drag: 8299 N per tonne, 8299 to start (measured).
          Load up to 180 kg. Expect 1m20s of pulling.
          This allows for a harder or slower haul that's left out above.
          Rest for 4m00s after each load.
            Load  Logs   kg  Sustained N  Start N
            1     L2    154         1279     1279

        In all: 1 load, 1m20s of pulling, 6m40s with rests and walking back.

      LEFT FOR ANOTHER DAY
        None.

      TOO HEAVY FOR THE HORSE
        Trail   Log   kg  Limit kg
        Culmea  L1   241       180

      """
  })
}

test "climbs are listed in the order of trails.csv" with scenarios {
  with_diary("{owners_limits}stretch_s = 10", () => {
    steps = started([(26, 800), (27, 2000), (26, 800)])
    past = ["Culmea,mud", "Lunca,mud"].repeat(2).map(route => (route, steps))
    write_trails(["Lunca,40,mud", "Poiana,50,mud", "Culmea,80,mud"])
    record_hauls(rate: 1, past)
    expect printed_section("LIKELY CLIMBS") == """
      Trail   From the hitch   Hauls  Worst N
      Lunca       about 13 m  2 of 2     2000
      Culmea      about 26 m  2 of 2     2000
      """
  })
}

test "loads suit the climb, and the horse gets a breather at its foot" with scenarios {
  with_diary("{owners_limits}stretch_s = 10", () => {
    climbing = ("Culmea,mud"[..], started([(26, 800), (27, 2000), (26, 800)]))
    level = ("Lunca,mud"[..], started([(39, 1200)]))
    write_trails(["Culmea,80,mud", "Lunca,40,mud"])
    record_hauls(rate: 1, [climbing, climbing, level, level])
    write_waiting(["L1,Culmea,spruce,4,30", "L2,Culmea,spruce,4,24", "L3,Lunca,spruce,4,30"])
    expect printed("diary") == """
      DAILY WORKLOAD
        Day         Pulls  Pulling   Resting  Total N·s  Sustained N  Peak N   Peak at  >1500 N  >3200 N
        2027-01-05      4    4m00s  2h56m40s     292800         1215    2000  08:00:03    58.0s        -

      TRAIL DRAG (N per tonne, in the last 5 hauls)
        Trail   Ground  Hauls  Usual  Hardest  Hardest start
        Culmea  mud         2   8299     8299           8299
        Lunca   mud         2   4980     4980           8299

      LIKELY SNAGS
        None found.

      LIKELY CLIMBS
        Trail   From the hitch   Hauls  Worst N
        Culmea      about 26 m  2 of 2     2000

      PLAN FOR TOMORROW
        Culmea (80 m, mud)
          Drag: 8299 N per tonne, 8299 to start (measured).
          Load up to 180 kg. Expect 1m20s of pulling.
          Stop for 30s before the climb, about 26 m from the hitch.
          Rest for 4m00s after each load.
            Load  Logs   kg  Sustained N  Start N
            1     L2    154         1279     1279

        Lunca (40 m, mud)
          Drag: 4980 N per tonne, 8299 to start (measured).
          Load up to 301 kg. Expect 40s of pulling.
          Rest for 4m00s after each load.
            Load  Logs   kg  Sustained N  Start N
            1     L3    241         1201     2001

        In all: 2 loads, 2m00s of pulling, 12m30s with rests and walking back.

      LEFT FOR ANOTHER DAY
        None.

      TOO HEAVY FOR THE HORSE
        Trail   Log   kg  Limit kg
        Culmea  L1   241       180

      """
  })
}

test "the breathers at a climb and on either side of it all take time from the day" with scenarios {
  short_day = owners_limits.replace("workday_min = 300", "workday_min = 39")
  with_diary("{short_day}stretch_s = 10", () => {
    steps = started([(89, 800), (30, 0), (1, 1800), (10, 800), (30, 2000), (69, 800)])
    write_trails(["Culmea,200,mud"])
    record_hauls(rate: 1, [("Culmea,mud", steps), ("Culmea,mud", steps)])
    write_waiting(["L1,Culmea,spruce,4,24", "L2,Culmea,spruce,4,24", "L3,Culmea,spruce,4,24"])
    expect printed("diary") == """
      DAILY WORKLOAD
        Day         Pulls  Pulling  Resting  Total N·s  Sustained N  Peak N   Peak at  >1500 N  >3200 N
        2027-01-05      4    6m40s   57m10s     396400          986    2000  08:00:03    1m04s        -

      TRAIL DRAG (N per tonne, in the last 5 hauls)
        Trail   Ground  Hauls  Usual  Hardest  Hardest start
        Culmea  mud         2   8299     8299           8299

      LIKELY SNAGS
        None found.

      LIKELY CLIMBS
        Trail   From the hitch   Hauls  Worst N
        Culmea     about 100 m  2 of 2     2000

      PLAN FOR TOMORROW
        Culmea (200 m, mud)
          Drag: 8299 N per tonne, 8299 to start (measured).
          Load up to 180 kg. Expect 3m20s of pulling.
          Stop for 30s before the climb, about 100 m from the hitch.
          Stop for 30s after each 1m30s of pulling (2 stops).
          Rest for 5m00s after each load.
            Load  Logs   kg  Sustained N  Start N
            1     L1    154         1279     1279
            2     L2    154         1279     1279

        In all: 2 loads, 6m40s of pulling, 26m20s with rests and walking back.

      LEFT FOR ANOTHER DAY
        Trail   Log   kg
        Culmea  L3   154

      TOO HEAVY FOR THE HORSE
        None.

      """
  })
}
