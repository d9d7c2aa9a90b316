// Which hauls are left out, because the gauge missed too much or they were too quick.
import random
import server/scenarios
import ../layout { clock }
import ../main {
  easy_haul, heaviest_load_on_ridge, printed, record_pulls, record_steps, with_diary, write_hauls,
  write_trails, write_waiting,
}
import ../samples { moment, owners_limits, sample_limits }

test "the first part of a haul doesn't pass for the whole" with scenarios {
  with_diary(owners_limits, () => {
    write_trails(["Culmea,40,mud"])
    write_hauls(["2027-01-05,08:00,08:04,Culmea,mud,spruce,4,30"])
    write_waiting(["A,Culmea,spruce,4,30", "B,Culmea,spruce,4,24"])
    record_steps("a", "2027-01-05 08:00:00", rate: 1, [(3, 0), (1, 1600), (19, 800), (3, 0)])
    expect printed("diary") == """
      DAILY WORKLOAD
        Day         Pulls  Pulling  Resting  Total N·s  Sustained N  Peak N   Peak at  >1500 N  >3200 N
        2027-01-05      1      20s       0s      16800          800    1600  08:00:03     1.0s        -

      TRAIL DRAG (N per tonne, in the last 5 hauls)
        No hauls have been measured yet.
        ! The haul on line 2 of hauls.csv is left out: the gauge was off for over a minute of it.

      LIKELY SNAGS
        None found.

      PLAN FOR TOMORROW
        Culmea (40 m, mud)
          Drag: 9810 N per tonne, 19620 to start (a cautious guess).
          Load up to 152 kg. Expect 40s of pulling.
          Rest for 4m00s after each load.

        In all: 0 loads, 0s of pulling, 0s with rests and walking back.

      LEFT FOR ANOTHER DAY
        None.

      TOO HEAVY FOR THE HORSE
        Trail   Log   kg  Limit kg
        Culmea  A    241       152
        Culmea  B    154       152

      """
  })
}

test "a haul's gaps add up, and may come to just a minute" with scenarios {
  with_diary(owners_limits, () => {
    write_trails(["Culmea,40,mud", "Poiana,40,mud"])
    write_hauls([
      "2027-01-05,08:00,08:02,Culmea,mud,spruce,4,30",
      "2027-01-05,08:10,08:12,Poiana,mud,spruce,4,30",
    ])
    write_waiting(["A,Culmea,spruce,4,30", "B,Culmea,spruce,4,24"])
    record_steps("a", "2027-01-05 08:00:20", rate: 1, [(3, 0), (1, 2200), (19, 1200), (7, 0)])
    record_steps("b", "2027-01-05 08:01:10", rate: 1, [(3, 0), (1, 2200), (19, 1200), (7, 0)])
    record_steps("c", "2027-01-05 08:10:20", rate: 1, [(3, 0), (1, 2200), (19, 1200), (7, 0)])
    record_steps("d", "2027-01-05 08:11:10", rate: 1, [(3, 0), (1, 2200), (19, 1200), (6, 0)])
    expect printed("diary") == """
      DAILY WORKLOAD
        Day         Pulls  Pulling  Resting  Total N·s  Sustained N  Peak N   Peak at  >1500 N  >3200 N
        2027-01-05      4    1m20s    9m50s     100000         1200    2200  08:00:23     4.0s        -

      TRAIL DRAG (N per tonne, in the last 5 hauls)
        Trail   Ground  Hauls  Usual  Hardest  Hardest start
        Culmea  mud         1   4980     4980           9129
        ! The haul on line 3 of hauls.csv is left out: the gauge was off for over a minute of it.

      LIKELY SNAGS
        None found.

      PLAN FOR TOMORROW
        Culmea (40 m, mud)
          Drag: 4980 N per tonne, 9129 to start (measured).
          Load up to 301 kg. Expect 40s of pulling.
          Rest for 4m00s after each load.
            Load  Logs   kg  Sustained N  Start N
            1     A     241         1201     2201
            2     B     154          767     1406

        Poiana (40 m, mud)
          Drag: 9810 N per tonne, 19620 to start (a cautious guess).
          Load up to 152 kg. Expect 40s of pulling.
          Rest for 4m00s after each load.

        In all: 2 loads, 1m20s of pulling, 10m40s with rests and walking back.

      LEFT FOR ANOTHER DAY
        None.

      TOO HEAVY FOR THE HORSE
        None.

      """
  })
}

test "a haul is measured just when all but a minute of it was recorded" (
  switches: List<(u8, u8)>,
  length: u8,
) with scenarios {
  with_diary(sample_limits, () => {
    minutes = Int(length) % 5
    write_trails(["Ridge,60,dry", "Brook,240,mud"])
    write_hauls(["2027-01-05,08:01,08:0{1 + minutes},Ridge,dry,spruce,4,30"])
    record_steps("a", "2027-01-05 08:00:50", rate: 1, [(10, 0)] + easy_haul)

    // This has an item for each second from 08:01.
    var is_on = List.filled(easy_haul.sum(step => step.0), true)
    for (off, on) in switches.first_items(5) {
      is_on.grow_by(off % 40, false)
      start = clock(moment("2027-01-05 08:01:00") + 1s * is_on.size)
      record_steps(start, "2027-01-05 {start}", rate: 1, [(Int(on) % 80, 0)])
      is_on.grow_by(on % 80, true)
    }

    has_gap = 60 * minutes - is_on.first_items(60 * minutes).count(second => second) > 60
    expect printed("diary").contains("the gauge was off for over a minute of it") == has_gap
    expect heaviest_load_on_ridge() == if has_gap { 152 } else { 361 }
  })
}

test "a log that never moved doesn't make a long trail look easy" with scenarios {
  with_diary(owners_limits, () => {
    write_trails(["Culmea,300,mud"])
    write_hauls(["2027-01-05,08:00,08:02,Culmea,mud,oak,4,55"])
    write_waiting(["A,Culmea,spruce,4,45", "B,Culmea,spruce,4,22"])
    record_steps("a", "2027-01-05 08:00:00", rate: 1, [(3, 0), (12, 2500), (105, 0)])
    expect printed("diary") == """
      DAILY WORKLOAD
        Day         Pulls  Pulling  Resting  Total N·s  Sustained N  Peak N   Peak at  >1500 N  >3200 N
        2027-01-05      1      12s       0s      30000         2500    2500  08:00:03    12.0s        -

      TRAIL DRAG (N per tonne, in the last 5 hauls)
        No hauls have been measured yet.
        ! The haul on line 2 of hauls.csv is left out: it's too quick for the length of its trail.

      LIKELY SNAGS
        None found.

      PLAN FOR TOMORROW
        Culmea (300 m, mud)
          Drag: 9810 N per tonne, 19620 to start (a cautious guess).
          Load up to 152 kg. Expect 5m00s of pulling.
          Stop for 30s after each 1m30s of pulling (3 stops).
          Rest for 7m30s after each load.
            Load  Logs   kg  Sustained N  Start N
            1     B     130         1276     2551

        In all: 1 load, 5m00s of pulling, 19m00s with rests and walking back.

      LEFT FOR ANOTHER DAY
        None.

      TOO HEAVY FOR THE HORSE
        Trail   Log   kg  Limit kg
        Culmea  A    541       152

      """
  })
}

test "just 3 m a second is measured, and rests aren't pulling time" with scenarios {
  with_diary(owners_limits, () => {
    write_trails(["Culmea,60,mud", "Poiana,61,mud"])
    write_hauls([
      "2027-01-05,07:00,07:02,Culmea,mud,spruce,4,30",
      "2027-01-05,08:00,08:02,Poiana,mud,spruce,4,30",
      "2027-01-05,09:00,09:02,Poiana,mud,spruce,4,30",
    ])
    write_waiting(["A,Culmea,spruce,4,30", "B,Poiana,spruce,4,30"])
    record_steps("a", "2027-01-05 07:00:00", rate: 1, [(3, 0), (20, 1000), (97, 0)])
    record_steps("b", "2027-01-05 08:00:00", rate: 1, [(3, 0), (60, 800), (57, 0)])
    with_a_rest = [(3, 0), (10, 1000), (10, 0), (10, 1000), (87, 0)]
    record_steps("c", "2027-01-05 09:00:00", rate: 1, with_a_rest)
    expect printed("diary") == """
      DAILY WORKLOAD
        Day         Pulls  Pulling   Resting  Total N·s  Sustained N  Peak N   Peak at  >1500 N  >3200 N
        2027-01-05      4    1m40s  1h58m50s      88000          871    1000  07:00:03        -        -

      TRAIL DRAG (N per tonne, in the last 5 hauls)
        Trail   Ground  Hauls  Usual  Hardest  Hardest start
        Culmea  mud         1   4150     4150           4150
        Poiana  mud         1   3320     3320           3320
        ! The haul on line 4 of hauls.csv is left out: it's too quick for the length of its trail.

      LIKELY SNAGS
        None found.

      PLAN FOR TOMORROW
        Culmea (60 m, mud)
          Drag: 4150 N per tonne, 4150 to start (measured).
          Load up to 361 kg. Expect 1m00s of pulling.
          Rest for 4m00s after each load.
            Load  Logs   kg  Sustained N  Start N
            1     A     241         1001     1001

        Poiana (61 m, mud)
          Drag: 4150 N per tonne, 4150 to start (measured).
          Load up to 361 kg. Expect 1m01s of pulling.
          This allows for a harder or slower haul that's left out above.
          Rest for 4m00s after each load.
            Load  Logs   kg  Sustained N  Start N
            1     B     241         1001     1001

        In all: 2 loads, 2m01s of pulling, 12m02s with rests and walking back.

      LEFT FOR ANOTHER DAY
        None.

      TOO HEAVY FOR THE HORSE
        None.

      """
  })
}

test "a haul is measured just when its trail has at most 3 m for each second of pulling" (seed: u32)
    with scenarios {
  with_diary(owners_limits, () => {
    // At most of these rates, a reading doesn't last for a whole number of microseconds.
    var rng = random.new(seed)
    rates = [1, 3, 7, 10, 30, 47, 60]
    (rate, later_rate, length_m) = (rates[rng.below(7)], rates[rng.below(7)], 60 + rng.below(90))
    sizes = [8 * rate + rng.below(3 * rate), 1 + rng.below(3 * rate), 1 + rng.below(3 * rate)]

    // A second recording's pull makes up the time that the trail needs, or is a little way off.
    needed = ((length_m * rate - 3 * sizes.sum()) * later_rate).ceil_div(3 * rate)
    spare = [-2, -1, 0, 0, 1, 30][rng.below(6)]
    write_trails(["Ridge,{length_m},dry"])
    write_hauls(["2027-01-05,08:00,08:01,Ridge,dry,spruce,4,30"])
    record_pulls("a", "2027-01-05 08:00:00", rate, sizes.map(size => List.filled(size, i16(800))))
    record_pulls("b", "2027-01-05 08:00:30", later_rate, [List.filled(needed + spare, i16(800))])

    report = printed("diary")
    expect report.contains("it's too quick for the length of its trail") == (spare < 0)
    expect report.contains("No hauls have been measured yet") == (spare < 0)
    expect heaviest_load_on_ridge() == if spare < 0 { 152 } else { 451 }
  })
}
