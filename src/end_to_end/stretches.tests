// What `stretch_s` does to the list of pulls, the drag and the loads.
import random
import server/scenarios
import ../limits
import ../main {
  easy_haul, heaviest_load_on_ridge, limits_and_breathers, printed, printed_rows, record_hauls,
  record_readings, short_trails, started, with_diary, write_horse, write_trails, write_waiting,
}
import ../samples { owners_limits, sample_limits }

test "--pulls gives each pull's hardest stretch, and where it begins" with scenarios {
  with_diary("{owners_limits}stretch_s = 5", () => {
    // Each run is a number of readings, and their force.
    runs: List<(Int, Int)> = [(6, 0), (1, 2500), (9, 1000), (12, 1800), (4, 1000), (12, 1800)]
      + [(10, 0), (1, 2500), (5, 1000), (4, 2000), (1, 199), (1, -50), (3, 2000), (1, 2001)]
      + [(10, 0), (1, 2500), (14, 1000)]
      + [(10, 0), (1, 2500), (5, 1000), (1, 1001), (12, 1000), (1, 1002), (3, 1000), (6, 0)]
    readings = runs.flat_map(((count, force)) => List.filled(count, i16(force)))
    record_readings("a", "2027-01-05 08:00:00", rate: 2, readings)
    expect printed("diary --pulls 2027-01-05") == """
      PULLS ON 2027-01-05
        Start     Pulling  Total N·s  Start N       at  Sustained N  Stretch N       at  Peak N       at  >Sustained  >Peak  Rest
        08:00:03      19s  29350.000     2500  +0.000s         1600       1800  +5.000s    2500  +0.000s       12.5s      -    5s
        08:00:27       8s  11750.500     2500  +0.000s         2001       1601  +3.000s    2500  +0.000s        4.5s      -    5s
        08:00:40       8s   8250.000     2500  +0.000s         1000          -        -    2500  +0.000s        0.5s      -    5s
        08:00:52      12s  12251.500     2500  +0.000s         1001       1001  +5.000s    2500  +0.000s        0.5s      -     -

      """
  })
}

test "a hard stretch limits the loads, whether its haul is measured or left out" with scenarios {
  with_diary("{owners_limits}stretch_s = 10", () => {
    steps: List<(Int, Int)> = [(3, 0), (1, 2000), (26, 800), (27, 2000), (26, 800), (each(0, 3), 0)]
    write_trails(["Culmea,60,mud"])
    record_hauls(rate: 1, [("Culmea,mud", easy_haul), ("Culmea,mud", steps)])
    write_waiting(["L1,Culmea,spruce,4,30"])
    expect printed_rows("TOO HEAVY FOR THE HORSE") == [["Culmea", "L1", "241", "180"]]
  })
}

test "a stretch counts though its haul has no long pull and too little effort" with scenarios {
  with_diary("{owners_limits}stretch_s = 5", () => {
    bouncing = started([(2, 0), (1, 2000)].repeat(3))
    write_trails(["Culmea,80,mud"])
    record_hauls(rate: 1, [("Culmea,mud", started([(30, 400)])), ("Culmea,mud", bouncing)])
    report = printed("diary")
    expect report.contains("it has under 5 s of sustained effort")
    expect report.contains("Drag: 3320 N per tonne")
  })
}

test "another trail's stretches don't make new ground look easier" with scenarios {
  with_diary("{owners_limits}stretch_s = 10", () => {
    write_trails(["Lunca,40,mud", "Culmea,40,mud"])
    record_hauls(rate: 1, [
      ("Lunca,dry", started([(39, 1000)])),
      ("Culmea,dry", started([(32, 800), (10, 1600)])),
      ("Culmea,mud", started([(32, 1300), (10, 2100)])),
    ])
    write_waiting(["L1,Lunca,spruce,4,31", "L2,Lunca,spruce,4,24"])
    expect printed("diary") == """
      DAILY WORKLOAD
        Day         Pulls  Pulling   Resting  Total N·s  Sustained N  Peak N   Peak at  >1500 N  >3200 N
        2027-01-05      3    2m06s  1h58m37s     149200         1171    2100  10:00:36    23.0s        -

      TRAIL DRAG (N per tonne, in the last 5 hauls)
        Trail   Ground  Hauls  Usual  Hardest  Hardest start
        Culmea  dry         1   6640     6640           8299
        Culmea  mud         1   8714     8714           8299
        Lunca   dry         1   4150     4150           8299

      LIKELY SNAGS
        None found.

      LIKELY CLIMBS
        Trail   From the hitch   Hauls  Worst N
        Culmea      about 28 m  2 of 2     2100

      PLAN FOR TOMORROW
        Lunca (40 m, mud)
          Drag: 6225 N per tonne, 8299 to start (estimated from other trails).
          Load up to 240 kg. Expect 40s of pulling.
          Rest for 4m00s after each load.
            Load  Logs   kg  Sustained N  Start N
            1     L2    154          959     1279

        Culmea (40 m, mud)
          Drag: 8714 N per tonne, 8299 to start (measured).
          Load up to 172 kg. Expect 43s of pulling.
          Stop for 30s before the climb, about 28 m from the hitch.
          Rest for 4m00s after each load.

        In all: 1 load, 40s of pulling, 5m20s with rests and walking back.

      LEFT FOR ANOTHER DAY
        None.

      TOO HEAVY FOR THE HORSE
        Trail  Log   kg  Limit kg
        Lunca  L1   257       240

      """
  })
}

test "no load would pass the sustained limit at the drag of any stretch after a start" (
  drawn: List<(u8, u8)>,
  stretch_s: limits.StretchSeconds,
  is_cut_off: Bool,
  is_on_mud: Bool,
) with scenarios {
  // With this peak limit, starting never decides the weight.
  with_diary("{sample_limits.replace("3000", "9000")}stretch_s = {stretch_s}", () => {
    write_trails(short_trails)
    write_waiting(["A,Ridge,spruce,4,30"])
    var body = List.filled(stretch_s, 300)
    for (length, strength) in drawn.first_items(8) {
      body.grow_by(strength % 3, 0)
      body.grow_by(1 + length % 30, 200 + 10 * Int(strength))
    }

    steps =
      [(3, 0), (3, 2750)] + body.map(force => (1, force)) + [(if is_cut_off { 0 } else { 3 }, 0)]
    route = if is_on_mud { "Ridge,mud" } else { "Ridge,dry" }
    record_hauls(rate: 10, [(route, easy_haul), (route, steps)])
    kilograms = heaviest_load_on_ridge()
    for at in 0..=body.size - stretch_s {
      expect kilograms * body[at..at + stretch_s].sum() <= 241 * 1500 * stretch_s
    }
  })
}

test "stretch_s never raises a load limit, takes a breather away or changes the workload" (
  seed: u32,
) with scenarios {
  with_diary(owners_limits, () => {
    var rng = random.new(seed), past = List<(Str, List<(Int, Int)>)>()
    routes: [Str] = ["Culmea,dry", "Culmea,mud", "Lunca,dry", "Lunca,snow"]
    for _ in 0..rng.below(12) {
      var steps: List<(Int, Int)> = [(3, 0), (1, 1500)]
      for _ in 0..1 + rng.below(5) {
        steps.extend([(1 + rng.below(50), 300 + rng.below(1500)), (rng.below(4), 0)])
      }

      past.push((routes[rng.below(4)], steps + [(2 + rng.below(2), 0)]))
    }

    write_trails(["Culmea,100,mud", "Lunca,181,mud", "Poiana,40,dry"])
    record_hauls(rate: 1, past)
    before = printed("diary")
    write_horse("{owners_limits}stretch_s = {5 + rng.below(30)}\n")
    after = printed("diary")

    expect after.cut_text("TRAIL DRAG").0 == before.cut_text("TRAIL DRAG").0
    expect after.lines().filter(line => line.has('!'))
      == before.lines().filter(line => line.has('!'))
    without = limits_and_breathers(before)
    for index, (kilograms, breathers) in limits_and_breathers(after) {
      expect kilograms <= without[index].0 and breathers >= without[index].1
    }
  })
}
