// How a haul that's left out still limits the plan.
import random
import server/scenarios
import ../main {
  easy_haul, heaviest_load_on_ridge, printed, printed_rows, printed_section, record_hauls,
  record_steps, short_trails, with_diary, write_hauls, write_trails, write_waiting,
}
import ../samples { owners_limits, sample_limits }

const raised_line = "This allows for a harder or slower haul"

const stalled_haul: List<(Int, Int)> = [(3, 0), (4, 5000), (9, 0), (4, 5200), (3, 0)]

test "a log that the horse couldn't move isn't planned again" with scenarios {
  with_diary(sample_limits, () => {
    write_trails(short_trails)
    write_waiting(["A,Ridge,spruce,4,30"])
    record_hauls(rate: 10, [("Ridge,dry", easy_haul), ("Ridge,dry", stalled_haul)])
    expect printed_rows("TOO HEAVY FOR THE HORSE") == [["Ridge", "A", "241", "139"]]
  })
}

test "a log that passed both limits and didn't move is too heavy" with scenarios {
  with_diary(owners_limits, () => {
    write_trails(["Culmea,60,mud"])
    write_hauls([
      "2027-01-05,07:00,07:02,Culmea,mud,spruce,4,30",
      "2027-01-05,08:00,08:02,Culmea,mud,spruce,4,30",
    ])
    write_waiting(["A,Culmea,spruce,4,30", "B,Culmea,spruce,4,22"])
    record_steps("a", "2027-01-05 07:00:00", rate: 1, [(3, 0), (60, 800), (57, 0)])
    record_steps("b", "2027-01-05 08:00:00", rate: 1, [
      (3, 0),
      (1, 1000),
      (1, 1350),
      (1, 1700),
      (1, 2050),
      (1, 2400),
      (1, 2750),
      (1, 3100),
      (1, 3450),
      (109, 0),
    ])
    expect printed("diary") == """
      DAILY WORKLOAD
        Day         Pulls  Pulling  Resting  Total N·s  Sustained N  Peak N   Peak at  >1500 N  >3200 N
        2027-01-05      2    1m08s   59m00s      65800          846    3450  08:00:10     6.0s     1.0s

      TRAIL DRAG (N per tonne, in the last 5 hauls)
        Trail   Ground  Hauls  Usual  Hardest  Hardest start
        Culmea  mud         1   3320     3320           3320
        ! The haul on line 3 of hauls.csv is left out: it has under 5 s of sustained effort.

      LIKELY SNAGS
        None found.

      PLAN FOR TOMORROW
        Culmea (60 m, mud)
          Drag: 9233 N per tonne, 14316 to start (measured).
          Load up to 162 kg. Expect 1m00s of pulling.
          This allows for a harder or slower haul that's left out above.
          Rest for 4m00s after each load.
            Load  Logs   kg  Sustained N  Start N
            1     B     130         1201     1862

        In all: 1 load, 1m00s of pulling, 6m00s with rests and walking back.

      LEFT FOR ANOTHER DAY
        None.

      TOO HEAVY FOR THE HORSE
        Trail   Log   kg  Limit kg
        Culmea  A    241       162

      """
  })
}

test "a log that didn't move in 7 s at twice the sustained limit is too heavy" with scenarios {
  with_diary(sample_limits, () => {
    write_trails(short_trails)
    write_waiting(["A,Ridge,spruce,4,30"])
    record_hauls(rate: 10, [("Ridge,dry", easy_haul), ("Ridge,dry", [(3, 0), (7, 3000), (3, 0)])])
    expect printed_rows("TOO HEAVY FOR THE HORSE") == [["Ridge", "A", "241", "120"]]
  })
}

test "a hard, slow haul limits the plan though the gauge stopped just after it" with scenarios {
  with_diary(sample_limits, () => {
    write_trails(short_trails)
    write_waiting(["A,Ridge,spruce,4,30"])
    record_hauls(rate: 10, [
      ("Ridge,dry", easy_haul),
      ("Ridge,dry", [(3, 0), (3, 2900), (197, 2200), (2, 0)]),
    ])
    tomorrow = printed_section("PLAN FOR TOMORROW")
    expect tomorrow.contains("Load up to 164 kg. Expect 3m20s of pulling.")
    expect tomorrow.contains("Rest for 5m00s after each load.")
  })
}

test "a haul that the gauge partly missed can still raise the drag and pulling time"
    with scenarios {
  with_diary(owners_limits, () => {
    write_trails(["Culmea,40,mud"])
    write_hauls(["2027-01-05,08:00,08:04,Culmea,mud,spruce,4,30"])
    write_waiting(["A,Culmea,spruce,4,30", "B,Culmea,spruce,4,24"])
    record_steps("a", "2027-01-05 08:00:00", rate: 1, [(3, 0), (50, 3000), (3, 0)])
    expect printed("diary").contains("Load up to 120 kg. Expect 50s of pulling.\n    {raised_line}")
  })
}

test "a long pull that's nearly all start counts at its mean" with scenarios {
  with_diary(owners_limits, () => {
    write_trails(["Culmea,40,mud"])
    write_hauls([
      "2027-01-05,08:00,08:01,Culmea,mud,spruce,4,30",
      "2027-01-05,08:10,08:11,Culmea,mud,spruce,4,30",
    ])
    write_waiting(["A,Culmea,spruce,4,30", "B,Culmea,spruce,4,24"])
    record_steps("a", "2027-01-05 08:00:00", rate: 1, [(3, 0), (1, 2200), (39, 1200), (3, 0)])
    record_steps("b", "2027-01-05 08:10:00", rate: 1, [(3, 0), (36, 2000), (4, 3000), (3, 0)])
    expect printed("diary") == """
      DAILY WORKLOAD
        Day         Pulls  Pulling  Resting  Total N·s  Sustained N  Peak N   Peak at  >1500 N  >3200 N
        2027-01-05      2    1m20s    9m20s     133000         1248    3000  08:10:39    41.0s        -

      TRAIL DRAG (N per tonne, in the last 5 hauls)
        Trail   Ground  Hauls  Usual  Hardest  Hardest start
        Culmea  mud         1   4980     4980           9129
        ! The haul on line 3 of hauls.csv is left out: it has under 5 s of sustained effort.

      LIKELY SNAGS
        None found.

      PLAN FOR TOMORROW
        Culmea (40 m, mud)
          Drag: 8714 N per tonne, 12449 to start (measured).
          Load up to 172 kg. Expect 40s of pulling.
          This allows for a harder or slower haul that's left out above.
          Rest for 4m00s after each load.
            Load  Logs   kg  Sustained N  Start N
            1     B     154         1342     1918

        In all: 1 load, 40s of pulling, 5m20s with rests and walking back.

      LEFT FOR ANOTHER DAY
        None.

      TOO HEAVY FOR THE HORSE
        Trail   Log   kg  Limit kg
        Culmea  A    241       172

      """
  })
}

test "a long pull that's all start still limits the loads" with scenarios {
  with_diary(sample_limits, () => {
    write_trails(short_trails)
    write_waiting(["A,Ridge,spruce,4,30"])
    record_hauls(rate: 10, [
      ("Ridge,dry", easy_haul),
      ("Ridge,dry", [(3, 0), (38, 2000), (2, 3000), (3, 0)]),
    ])
    expect printed_rows("TOO HEAVY FOR THE HORSE") == [["Ridge", "A", "241", "176"]]
  })
}

test "a pull is long from 5 s in a haul that's left out, but not in a measured one" with scenarios {
  with_diary(owners_limits, () => {
    write_trails(["Culmea,60,mud", "Poiana,60,mud", "Runc,60,mud", "Valea,60,mud"])
    write_hauls([
      "2027-01-05,07:00,07:02,Culmea,mud,spruce,4,30",
      "2027-01-05,08:00,08:02,Poiana,mud,spruce,4,30",
      "2027-01-05,09:00,09:02,Runc,mud,spruce,4,30",
      "2027-01-05,10:00,10:02,Valea,mud,spruce,4,30",
    ])
    write_waiting([
      "A,Culmea,spruce,4,22", "B,Poiana,spruce,4,22", "C,Runc,spruce,4,22", "D,Valea,spruce,4,22",
    ])
    record_steps("a", "2027-01-05 07:00:00", rate: 1, [(3, 0), (7, 3000), (110, 0)])
    record_steps("b", "2027-01-05 08:00:00", rate: 1, [(3, 0), (5, 3000), (112, 0)])
    record_steps("c", "2027-01-05 09:00:00", rate: 1, [(3, 0), (4, 3000), (113, 0)])
    steps = [(3, 0), (1, 1800), (29, 800), (1, 3600), (29, 800), (10, 0), (7, 2000), (40, 0)]
    record_steps("d", "2027-01-05 10:00:00", rate: 1, steps)
    expect printed("diary") == """
      DAILY WORKLOAD
        Day         Pulls  Pulling   Resting  Total N·s  Sustained N  Peak N   Peak at  >1500 N  >3200 N
        2027-01-05      5    1m23s  2h59m54s     113800         1139    3600  10:00:33    25.0s     1.0s

      TRAIL DRAG (N per tonne, in the last 5 hauls)
        Trail  Ground  Hauls  Usual  Hardest  Hardest start
        Valea  mud         1   3843     3843           8299
        ! The haul on line 2 of hauls.csv is left out: it has under 5 s of sustained effort.
        ! The haul on line 3 of hauls.csv is left out: it has under 5 s of sustained effort.
        ! The haul on line 4 of hauls.csv is left out: it has under 5 s of sustained effort.

      LIKELY SNAGS
        None found.

      PLAN FOR TOMORROW
        Culmea (60 m, mud)
          Drag: 12449 N per tonne, 19620 to start (a cautious guess).
          Load up to 120 kg. Expect 1m00s of pulling.
          This allows for a harder or slower haul that's left out above.
          Rest for 4m00s after each load.

        Poiana (60 m, mud)
          Drag: 12449 N per tonne, 19620 to start (a cautious guess).
          Load up to 120 kg. Expect 1m00s of pulling.
          This allows for a harder or slower haul that's left out above.
          Rest for 4m00s after each load.

        Runc (60 m, mud)
          Drag: 9810 N per tonne, 19620 to start (a cautious guess).
          Load up to 152 kg. Expect 1m00s of pulling.
          Rest for 4m00s after each load.
            Load  Logs   kg  Sustained N  Start N
            1     C     130         1276     2551

        Valea (60 m, mud)
          Drag: 3843 N per tonne, 8299 to start (measured).
          Load up to 385 kg. Expect 1m07s of pulling.
          Rest for 4m00s after each load.
            Load  Logs   kg  Sustained N  Start N
            1     D     130          500     1079

        In all: 2 loads, 2m07s of pulling, 12m07s with rests and walking back.

      LEFT FOR ANOTHER DAY
        None.

      TOO HEAVY FOR THE HORSE
        Trail   Log   kg  Limit kg
        Culmea  A    130       120
        Poiana  B    130       120

      """
  })
}

test "a stall counts on its own ground, until five later hauls have been measured" with scenarios {
  with_diary(sample_limits, () => {
    write_trails(short_trails)
    write_waiting(["A,Ridge,spruce,4,30"])
    (route, hauls_since) = (each("Ridge,dry", "Ridge,mud"), each(0, 4, 5))
    var past = List.filled(6 + hauls_since, ("Ridge,dry"[..], easy_haul))
    past[5] = (route, stalled_haul)
    record_hauls(rate: 10, past)
    counts = route == "Ridge,dry" and hauls_since < 5
    expect heaviest_load_on_ridge() == if counts { 139 } else { 361 }

    // Brook's plan never mentions it.
    expect printed("diary").count(raised_line) == Int(counts)
  })
}

test "each trail counts its own measured hauls after a stall" with scenarios {
  with_diary(owners_limits, () => {
    write_trails(["Culmea,40,mud", "Poiana,40,mud"])
    write_waiting(["A,Culmea,spruce,4,30", "B,Poiana,spruce,4,30"])

    // Each haul begins a minute after the one before.
    stall: List<(Int, Int)> = [(3, 0), (4, 4000)]
    next_haul: List<(Int, Int)> = [(1, 1600), (14, 800)]
    var rows = List<Text>()
    for (trail, hour, hauls_since) in [("Culmea", "08", 5), ("Poiana", "09", 4)] {
      steps = stall + [(56, 0)] + next_haul + ([(45, 0)] + next_haul).repeat(hauls_since - 1)
      record_steps(trail, "2027-01-05 {hour}:00:00", rate: 1, steps + [(3, 0)])
      for minute in 0..=hauls_since {
        rows.push("2027-01-05,{hour}:0{minute},{hour}:0{minute},{trail},mud,spruce,4,30")
      }
    }

    write_hauls(rows)
    expect printed("diary") == """
      DAILY WORKLOAD
        Day         Pulls  Pulling   Resting  Total N·s  Sustained N  Peak N   Peak at  >1500 N  >3200 N
        2027-01-05     11    2m23s  1h01m52s     147200          859    4000  08:00:03    17.0s     8.0s

      TRAIL DRAG (N per tonne, in the last 5 hauls)
        Trail   Ground  Hauls  Usual  Hardest  Hardest start
        Culmea  mud         5   3320     3320           6640
        Poiana  mud         4   3320     3320           6640
        ! The haul on line 2 of hauls.csv is left out: it has under 5 s of sustained effort.
        ! The haul on line 8 of hauls.csv is left out: it has under 5 s of sustained effort.

      LIKELY SNAGS
        None found.

      PLAN FOR TOMORROW
        Culmea (40 m, mud)
          Drag: 3320 N per tonne, 6640 to start (measured).
          Load up to 451 kg. Expect 40s of pulling.
          Rest for 4m00s after each load.
            Load  Logs   kg  Sustained N  Start N
            1     A     241          801     1601

        Poiana (40 m, mud)
          Drag: 3320 N per tonne, 16598 to start (measured).
          Load up to 192 kg. Expect 40s of pulling.
          This allows for a harder or slower haul that's left out above.
          Rest for 4m00s after each load.

        In all: 1 load, 40s of pulling, 5m20s with rests and walking back.

      LEFT FOR ANOTHER DAY
        None.

      TOO HEAVY FOR THE HORSE
        Trail   Log   kg  Limit kg
        Poiana  B    241       192

      """
  })
}

test "the plan doesn't say that it allows for a haul that changed nothing" with scenarios {
  with_diary(sample_limits, () => {
    write_trails(short_trails)
    write_waiting(["A,Ridge,spruce,4,30"])
    record_hauls(rate: 10, [("Ridge,dry", [(3, 0), (4, 800), (3, 0)])])
    expect not printed("diary").contains(raised_line)
  })
}

test "the plan says that it allows for a left-out haul just when its figures show it" (
  length: u8,
  strength: u8,
  is_measured: Bool,
) with scenarios {
  with_diary(sample_limits, () => {
    write_waiting(["A,Ridge,spruce,4,30"])
    steps: List<(Int, Int)> = if is_measured { [(3, 0), (3, 2000), (40, 1000), (3, 0)] } else { [] }
    earlier = ("Ridge,dry"[..], steps)
    record_hauls(rate: 10, [earlier])
    without = printed_section("PLAN FOR TOMORROW")

    // Walking the trail takes 100 s.
    record_hauls(rate: 10, [
      earlier,
      ("Ridge,dry", [(95 + Int(length) % 8, 200 + 10 * Int(strength))]),
    ])
    tomorrow = printed_section("PLAN FOR TOMORROW")
    expect tomorrow.contains(raised_line) == (tomorrow.lines()[1..3] != without.lines()[1..3])
  })
}

type Pattern = whole | stalled | all_start | gauge_on_late | gauge_off_early

fn haul_with(pattern: Pattern, starting_force: Int) -> List<(Int, Int)> {
  match pattern {
    :whole => [(3, 0), (2, starting_force), (9, 600), (3, 0)]
    :stalled => [(3, 0), (2, starting_force), (3, 0)]
    :all_start => [(3, 0), (9, 600), (2, starting_force), (3, 0)]
    :gauge_on_late => [(2, starting_force), (9, 600), (3, 0)]
    :gauge_off_early => [(3, 0), (2, starting_force), (9, 600)]
  }
}

test "no load would take too much to start in any of the last five hauls, however they went" (
  drawn: List<(Pattern, u8)>,
  is_on_mud: Bool,
) with scenarios {
  with_diary(sample_limits, () => {
    write_trails(short_trails)
    write_waiting(["A,Ridge,spruce,4,30"])
    past = drawn.first_items(9).map(((pattern, force)) => (pattern, 700 + 30 * Int(force)))
    route = if is_on_mud { "Ridge,mud" } else { "Ridge,dry" }
    record_hauls(rate: 10, past.map(((pattern, force)) => (route, haul_with(pattern, force))))
    kilograms = heaviest_load_on_ridge()
    for (_, force) in past.last_items(5) { expect kilograms * force <= 241 * 3000 }

    // Nor does a haul that's left out ever allow more than if the horse had stood still.
    record_hauls(rate: 10, past.map(((pattern, force)) => {
      (route, if pattern is :whole { haul_with(pattern, force) } else { List<(Int, Int)>() })
    }))

    expect kilograms <= heaviest_load_on_ridge()
  })
}

type Mishap = stalled | cut_off | gauge_off | too_quick

test "no load would pass a limit at any reading, or any 5 s pull, of a haul that's left out" (
  mishap: Mishap,
  seed: u32,
  is_on_mud: Bool,
) with scenarios {
  with_diary(owners_limits, () => {
    // A stall is one pull of under 8 s. The others may have two longer ones.
    var rng = random.new(seed), steps = List<(Int, Int)>(), each_pull = List<List<Int>>()
    for _ in 0..if mishap is :stalled { 1 } else { 1 + rng.below(2) } {
      seconds = 1 + rng.below(if mishap is :stalled { 7 } else { 12 })
      var forces = List.filled_by(seconds, _ => 200 + rng.below(3000))
      forces[rng.below(seconds)] += rng.below(2) * rng.below(6000)
      steps.extend([(3, 0)] + forces.map(force => (1, force)))
      each_pull.push(forces)
    }

    ground = if is_on_mud { "mud" } else { "dry" }
    write_trails(["Ridge,{if mishap is :too_quick { 90 } else { 20 }},dry"])
    write_hauls([
      "2027-01-05,07:00,07:01,Ridge,{ground},spruce,4,30",
      "2027-01-05,08:00,08:0{if mishap is :gauge_off { 5 } else { 1 }},Ridge,{ground},spruce,4,30",
    ])
    record_steps("a", "2027-01-05 07:00:00", rate: 1, [(3, 0), (40, 300), (3, 0)])
    record_steps(
      "b",
      "2027-01-05 08:00:00",
      rate: 1,
      steps + [(if mishap is :cut_off { 0 } else { 3 }, 0)],
    )
    expect printed("diary").contains("line 3 of hauls.csv is left out")

    kilograms = heaviest_load_on_ridge()
    for forces in each_pull {
      for force in forces { expect kilograms * force <= 241 * 3200 }
      leaning = forces.find_where(force => force * forces.size >= forces.sum())
        else panic("some force does")
      counted = if forces.size >= leaning + 3 + 5 { forces[leaning + 3..] } else { forces[..] }
      if forces.size >= 5 {
        expect kilograms * counted.sum() <= 241 * 1500 * counted.size
      }
    }
  })
}
