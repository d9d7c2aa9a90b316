// Which pulls belong to a noted haul.
import server/scenarios
import ../main {
  heaviest_load_on_ridge, printed, record_steps, with_diary, write_hauls, write_trails,
  write_waiting,
}
import ../samples { owners_limits, sample_limits }

test "a pull that began just before a haul's noted time is part of it" with scenarios {
  with_diary(owners_limits, () => {
    write_trails(["Culmea,40,mud"])
    write_hauls(["2027-01-05,08:00,08:01,Culmea,mud,spruce,4,30"])
    write_waiting(["A,Culmea,spruce,4,30", "B,Culmea,spruce,4,24"])
    steps = [(3, 0), (1, 3600), (19, 2200), (10, 0), (1, 1600), (19, 800), (3, 0)]
    record_steps("a", "2027-01-05 07:59:55", rate: 1, steps)
    expect printed("diary") == """
      DAILY WORKLOAD
        Day         Pulls  Pulling  Resting  Total N·s  Sustained N  Peak N   Peak at  >1500 N  >3200 N
        2027-01-05      2      40s      10s      62200         1500    3600  07:59:58    21.0s     1.0s

      TRAIL DRAG (N per tonne, in the last 5 hauls)
        Trail   Ground  Hauls  Usual  Hardest  Hardest start
        Culmea  mud         1   9129     9129          14938

      LIKELY SNAGS
        None found.

      PLAN FOR TOMORROW
        Culmea (40 m, mud)
          Drag: 9129 N per tonne, 14938 to start (measured).
          Load up to 164 kg. Expect 40s of pulling.
          Rest for 4m00s after each load.
            Load  Logs   kg  Sustained N  Start N
            1     B     154         1406     2301

        In all: 1 load, 40s of pulling, 5m20s with rests and walking back.

      LEFT FOR ANOTHER DAY
        None.

      TOO HEAVY FOR THE HORSE
        Trail   Log   kg  Limit kg
        Culmea  A    241       164

      """
  })
}

test "a haul doesn't take a pull that ends as it begins, or one from the haul before"
    with scenarios {
  with_diary(owners_limits, () => {
    write_trails(["Culmea,40,mud", "Poiana,40,mud"])
    write_hauls([
      "2027-01-05,08:00,08:01,Culmea,mud,spruce,4,30",
      "2027-01-05,08:02,08:03,Poiana,mud,spruce,4,30",
    ])
    write_waiting(["A,Culmea,spruce,4,30", "B,Culmea,spruce,4,24"])
    record_steps("a", "2027-01-05 07:59:47", rate: 1, [
      (3, 0),
      (10, 3000),
      (5, 0),
      (1, 2200),
      (39, 1200),
      (73, 0),
      (1, 2400),
      (19, 1400),
      (5, 0),
      (1, 2200),
      (39, 1200),
      (3, 0),
    ])
    expect printed("diary") == """
      DAILY WORKLOAD
        Day         Pulls  Pulling  Resting  Total N·s  Sustained N  Peak N   Peak at  >1500 N  >3200 N
        2027-01-05      4    1m50s    1m23s     157000         1364    3000  07:59:50    13.0s        -

      TRAIL DRAG (N per tonne, in the last 5 hauls)
        Trail   Ground  Hauls  Usual  Hardest  Hardest start
        Culmea  mud         1   5810     5810           9959
        Poiana  mud         1   4980     4980           9129
        ! The haul on line 3 of hauls.csv misses a pull that was already under way. Check its times.

      LIKELY SNAGS
        None found.

      PLAN FOR TOMORROW
        Culmea (40 m, mud)
          Drag: 5810 N per tonne, 9959 to start (measured).
          Load up to 258 kg. Expect 1m00s of pulling.
          Rest for 4m00s after each load.
            Load  Logs   kg  Sustained N  Start N
            1     A     241         1401     2401
            2     B     154          895     1534

        Poiana (40 m, mud)
          Drag: 4980 N per tonne, 9129 to start (measured).
          Load up to 301 kg. Expect 40s of pulling.
          Rest for 4m00s after each load.

        In all: 2 loads, 2m00s of pulling, 11m20s with rests and walking back.

      LEFT FOR ANOTHER DAY
        None.

      TOO HEAVY FOR THE HORSE
        None.

      """
  })
}

const missed_pull_warning =
  "! The haul on line 2 of hauls.csv misses a pull that was already under way. Check its times."

test "a haul whose first pull began just before its noted time needs no warning" with scenarios {
  with_diary(sample_limits, () => {
    steps = [(8, 0), (3, 4000), (85, 2000), (30, 0), (3, 1500), (20, 800), (5, 0)]
    record_steps("a", "2027-01-06 07:59:50", rate: 10, steps)
    write_hauls(["2027-01-06,08:00,08:02,Ridge,dry,spruce,4,30"])
    expect not printed("diary").contains(missed_pull_warning)
    expect heaviest_load_on_ridge() == 180
  })
}

test "a hard pull in a haul's noted time limits the plan, whenever it began" (
  delay: u8,
  extra: u8,
  follows_another: Bool,
) with scenarios {
  with_diary(sample_limits, () => {
    // These count from 07:58. The haul before lasts for the first minute, and this one for the
    // third.
    (start, seconds) = (5 + 5 * (Int(delay) % 35), 10 + 5 * (Int(extra) % 30))
    write_trails(["Ridge,30,dry", "Brook,240,mud"])
    record_steps("a", "2027-01-06 07:58:00", rate: 10, [(start, 0), (seconds, 6000), (3, 0)])
    var noted: List<Text> = ["2027-01-06,08:00,08:00,Ridge,dry,spruce,4,30"]
    if follows_another { noted.push("2027-01-06,07:58,07:58,Ridge,dry,spruce,4,30") }
    write_hauls(noted)

    (is_in_time, is_taken) = (start + seconds > 120, follows_another and start < 60)
    expect heaviest_load_on_ridge() == if is_in_time or is_taken { 60 } else { 152 }
    expect printed("diary").count(missed_pull_warning) == Int(is_in_time and is_taken)
  })
}
