// What measured hauls and their long pulls show of a trail's drag.
import server/scenarios
import ../main {
  easy_haul, heaviest_load_on_ridge, printed, printed_section, record_hauls, record_steps,
  record_two_days, short_trails, with_diary, write_hauls, write_trails, write_waiting,
}
import ../samples { owners_limits, sample_limits }

test "drag is learned from the noted hauls, and one that wasn't recorded is named" with scenarios {
  with_diary(sample_limits, () => {
    title = "TRAIL DRAG (N per tonne, in the last 5 hauls)"
    expect printed_section(title) == "No hauls have been measured yet."
    record_two_days()
    expect printed_section(title) == """
      Trail  Ground  Hauls  Usual  Hardest  Hardest start
      Ridge  dry         3   4150     4241           8299
      ! The haul on line 5 of hauls.csv is left out: no pulls were recorded at that time.
      """
  })
}

test "a hard, slow haul limits the plan just while it's among the last five" with scenarios {
  with_diary(sample_limits, () => {
    // Each haul's two pulls are in different files, whose names aren't in order of time.
    (haul_count, hauls_since) = (15, each(0, 4, 5, 14))
    var noted = List<Text>()
    for haul in 0..haul_count {
      (seconds, force) = if haul == haul_count - 1 - hauls_since { (50, 1400) } else { (20, 700) }
      day = "2027-01-{10 + haul}"
      for half in 0..2 {
        pull = [(3, 0), (3, 2 * force), (seconds, force), (3, 0)]
        record_steps("{(14 * haul + 17 * half) % 31}-{half}", "{day} 08:0{half}:00", rate: 10, pull)
      }

      noted.push("{day},08:00,08:01,Ridge,dry,spruce,4,30")
    }

    write_hauls(noted)
    expect printed_section("PLAN FOR TOMORROW").lines()[2]
      == if hauls_since < 5 {
        "  Load up to 258 kg. Expect 1m46s of pulling."
      } else {
        "  Load up to 516 kg. Expect 1m40s of pulling."
      }
  })
}

test "a hard pull isn't averaged away by an easy one" with scenarios {
  with_diary(owners_limits, () => {
    write_trails(["Culmea,40,mud"])
    write_hauls(["2027-01-05,08:00,08:03,Culmea,mud,spruce,4,30"])
    write_waiting(["A,Culmea,spruce,4,30", "B,Culmea,spruce,4,24"])
    steps = [(3, 0), (60, 2200), (30, 0), (90, 600), (3, 0)]
    record_steps("a", "2027-01-05 08:00:00", rate: 1, steps)
    expect printed("diary") == """
      DAILY WORKLOAD
        Day         Pulls  Pulling  Resting  Total N·s  Sustained N  Peak N   Peak at  >1500 N  >3200 N
        2027-01-05      2    2m30s      30s     186000         1234    2200  08:00:03    1m00s        -

      TRAIL DRAG (N per tonne, in the last 5 hauls)
        Trail   Ground  Hauls  Usual  Hardest  Hardest start
        Culmea  mud         1   9129     9129           9129

      LIKELY SNAGS
        None found.

      PLAN FOR TOMORROW
        Culmea (40 m, mud)
          Drag: 9129 N per tonne, 9129 to start (measured).
          Load up to 164 kg. Expect 2m30s of pulling.
          Stop for 30s after each 1m30s of pulling (1 stop).
          Rest for 4m00s after each load.
            Load  Logs   kg  Sustained N  Start N
            1     B     154         1406     1406

        In all: 1 load, 2m30s of pulling, 7m40s with rests and walking back.

      LEFT FOR ANOTHER DAY
        None.

      TOO HEAVY FOR THE HORSE
        Trail   Log   kg  Limit kg
        Culmea  A    241       164

      """
  })
}

test "a pull is long with 10 s of taut readings, and its slack doesn't count" with scenarios {
  with_diary(owners_limits, () => {
    write_trails(["Culmea,40,mud", "Poiana,40,mud"])
    write_hauls([
      "2027-01-05,08:00,08:01,Culmea,mud,spruce,4,30",
      "2027-01-05,08:10,08:11,Poiana,mud,spruce,4,30",
    ])
    write_waiting(["A,Culmea,spruce,4,30", "B,Culmea,spruce,4,24"])
    long = [(3, 0), (10, 2200), (5, 0), (40, 600), (3, 0)]
    record_steps("a", "2027-01-05 08:00:00", rate: 1, long)
    with_slack = [(3, 0), (5, 2200), (1, 0), (4, 2200), (5, 0), (40, 600), (3, 0)]
    record_steps("b", "2027-01-05 08:10:00", rate: 1, with_slack)
    expect printed("diary") == """
      DAILY WORKLOAD
        Day         Pulls  Pulling  Resting  Total N·s  Sustained N  Peak N   Peak at  >1500 N  >3200 N
        2027-01-05      4    1m40s    9m15s      89800          840    2200  08:00:03    19.0s        -

      TRAIL DRAG (N per tonne, in the last 5 hauls)
        Trail   Ground  Hauls  Usual  Hardest  Hardest start
        Culmea  mud         1   9129     9129           9129
        Poiana  mud         1   3420     3420           9129

      LIKELY SNAGS
        None found.

      PLAN FOR TOMORROW
        Culmea (40 m, mud)
          Drag: 9129 N per tonne, 9129 to start (measured).
          Load up to 164 kg. Expect 50s of pulling.
          Rest for 4m00s after each load.
            Load  Logs   kg  Sustained N  Start N
            1     B     154         1406     1406

        Poiana (40 m, mud)
          Drag: 3420 N per tonne, 9129 to start (measured).
          Load up to 350 kg. Expect 50s of pulling.
          Rest for 4m00s after each load.

        In all: 1 load, 50s of pulling, 5m30s with rests and walking back.

      LEFT FOR ANOTHER DAY
        None.

      TOO HEAVY FOR THE HORSE
        Trail   Log   kg  Limit kg
        Culmea  A    241       164

      """
  })
}

test "no load would pass the sustained limit at the drag of any long pull" (
  drawn: List<(u8, u8, u8?)>,
  is_cut_off: Bool,
) with scenarios {
  with_diary(sample_limits, () => {
    write_trails(short_trails)
    write_waiting(["A,Ridge,spruce,4,30"])
    var steps = List<(Int, Int)>(), long_forces = List<Int>()
    for (length, strength, late_snag) in drawn.first_items(6) {
      (seconds, force) = (8 + Int(length) % 9, 300 + 10 * Int(strength))

      // A snag in the last 7 s passes for the start, so the pull counts at its mean.
      snagged_s = if late_snag is some(snag) { 1 + Int(snag) % 7 } else { 0 }
      if snagged_s > 0 {
        steps.extend([(3, 0), (seconds - snagged_s, force), (snagged_s, force + 100)])
      } else {
        steps.extend([(3, 0), (3, force + 100), (seconds - 3, force)])
      }

      if seconds >= 10 {
        long_forces.push(force + (100 * snagged_s).ceil_div(seconds))
      }
    }

    if not is_cut_off { steps.push((3, 0)) }
    record_hauls(rate: 10, [("Ridge,dry", easy_haul), ("Ridge,dry", steps)])
    kilograms = heaviest_load_on_ridge()
    for force in long_forces { expect kilograms * force <= 241 * 1500 }
  })
}
