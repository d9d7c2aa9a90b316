// The times on the clock that `start_time` gives the loads.
import random
import server/scenarios
import ../layout { clock }
import ../main {
  limits_and_breathers, printed, printed_rows, printed_section, record_hauls, record_two_days,
  seconds_after, started, with_diary, write_horse, write_trails, write_waiting,
}
import ../samples { moment, owners_limits, sample_limits }

const three_logs: List<Text> = [
  "A,Culmea,spruce,4,22", "B,Culmea,spruce,4,20", "C,Culmea,spruce,4,19",
]

test "each load gets a time on the clock, and so does the end of the day" with scenarios {
  with_diary("{owners_limits}start_time = 07:30", () => {
    write_trails(["Culmea,60,mud"])
    write_waiting(three_logs[..2])
    expect printed_section("PLAN FOR TOMORROW") == """
      Culmea (60 m, mud)
        Drag: 9810 N per tonne, 19620 to start (a cautious guess).
        Load up to 152 kg. Expect 1m00s of pulling.
        Rest for 4m00s after each load.
          Load  Logs   kg  Sustained N  Start N  Set off
          1     A     130         1276     2551    07:30
          2     B     107         1050     2100    07:36

      In all: 2 loads, 2m00s of pulling, 12m00s with rests and walking back.
      Done at 07:42.
      """
  })
}

test "the times run on from trail to trail, and one with no loads takes none" with scenarios {
  with_diary("{owners_limits}start_time = 7:50  # after feeding", () => {
    write_trails(["Poiana,240,frozen", "Șaua,60,mud", "Culmea,60,mud"])
    write_waiting([
      "C1,Culmea,spruce,4,22", "P1,Poiana,spruce,4,16", "P2,Poiana,spruce,4,22",
      "P3,Poiana,spruce,4,15", "S1,Șaua,spruce,4,40", "C2,Culmea,spruce,4,20",
    ])
    expect printed_section("PLAN FOR TOMORROW") == """
      Poiana (240 m, frozen)
        Drag: 9810 N per tonne, 19620 to start (a cautious guess).
        Load up to 152 kg. Expect 4m00s of pulling.
        Stop for 30s after each 1m30s of pulling (2 stops).
        Rest for 6m00s after each load.
          Load  Logs      kg  Sustained N  Start N  Set off
          1     P2       130         1276     2551    07:50
          2     P1 + P3  130         1276     2551    08:05

      Șaua (60 m, mud)
        Drag: 9810 N per tonne, 19620 to start (a cautious guess).
        Load up to 152 kg. Expect 1m00s of pulling.
        Rest for 4m00s after each load.

      Culmea (60 m, mud)
        Drag: 9810 N per tonne, 19620 to start (a cautious guess).
        Load up to 152 kg. Expect 1m00s of pulling.
        Rest for 4m00s after each load.
          Load  Logs   kg  Sustained N  Start N  Set off
          1     C1    130         1276     2551    08:20
          2     C2    107         1050     2100    08:26

      In all: 4 loads, 10m00s of pulling, 42m00s with rests and walking back.
      Done at 08:32.
      """
    expect printed_rows("TOO HEAVY FOR THE HORSE") == [["Șaua", "S1", "428", "152"]]
  })
}

test "the times allow for the breather before a climb" with scenarios {
  with_diary("{owners_limits}stretch_s = 10\nstart_time = 09:00", () => {
    steps = started([(29, 800), (20, 2000), (40, 800)], starting_force: 2200)
    write_trails(["Culmea,60,mud"])
    record_hauls(rate: 1, [("Culmea,mud", steps), ("Culmea,mud", steps)])
    write_waiting(three_logs)
    expect printed_section("PLAN FOR TOMORROW") == """
      Culmea (60 m, mud)
        Drag: 8299 N per tonne, 9129 to start (measured).
        Load up to 180 kg. Expect 1m30s of pulling.
        Stop for 30s before the climb, about 19 m from the hitch.
        Rest for 4m00s after each load.
          Load  Logs   kg  Sustained N  Start N  Set off
          1     A     130         1079     1187    09:00
          2     B     107          888      977    09:07
          3     C      97          806      886    09:14

      In all: 3 loads, 4m30s of pulling, 21m00s with rests and walking back.
      Done at 09:21.
      """
  })
}

test "after 23:59 comes 00:00" with scenarios {
  with_diary("{owners_limits}start_time = 23:48", () => {
    write_trails(["Culmea,60,mud"])
    write_waiting(three_logs)
    expect printed_section("PLAN FOR TOMORROW") == """
      Culmea (60 m, mud)
        Drag: 9810 N per tonne, 19620 to start (a cautious guess).
        Load up to 152 kg. Expect 1m00s of pulling.
        Rest for 4m00s after each load.
          Load  Logs   kg  Sustained N  Start N  Set off
          1     A     130         1276     2551    23:48
          2     B     107         1050     2100    23:54
          3     C      97          952     1904    00:00

      In all: 3 loads, 3m00s of pulling, 18m00s with rests and walking back.
      Done at 00:06.
      """
  })
}

test "a log that's left for another day gets no time" with scenarios {
  short_day = owners_limits.replace("workday_min = 300", "workday_min = 12")
  with_diary("{short_day}start_time = 00:00", () => {
    write_trails(["Culmea,60,mud"])
    write_waiting(three_logs)
    expect printed_section("PLAN FOR TOMORROW") == """
      Culmea (60 m, mud)
        Drag: 9810 N per tonne, 19620 to start (a cautious guess).
        Load up to 152 kg. Expect 1m00s of pulling.
        Rest for 4m00s after each load.
          Load  Logs   kg  Sustained N  Start N  Set off
          1     A     130         1276     2551    00:00
          2     B     107         1050     2100    00:06

      In all: 2 loads, 2m00s of pulling, 12m00s with rests and walking back.
      Done at 00:12.
      """
    expect printed_rows("LEFT FOR ANOTHER DAY") == [["Culmea", "C", "97"]]
  })
}

test "a plan with no loads has no times" with scenarios {
  with_diary("{owners_limits}start_time = 07:30", () => {
    write_trails(["Culmea,60,mud"])
    write_waiting(["A,Culmea,spruce,4,40"])
    expect printed_section("PLAN FOR TOMORROW") == """
      Culmea (60 m, mud)
        Drag: 9810 N per tonne, 19620 to start (a cautious guess).
        Load up to 152 kg. Expect 1m00s of pulling.
        Rest for 4m00s after each load.

      In all: 0 loads, 0s of pulling, 0s with rests and walking back.
      """
    expect printed_rows("TOO HEAVY FOR THE HORSE") == [["Culmea", "A", "428", "152"]]
  })
}

test "a second over the minute delays each later load, and can leave one for another day"
    with scenarios {
  // Three loads take 18m06s without the clock.
  short_day = owners_limits.replace("workday_min = 300", "workday_min = 20")
  with_diary(short_day, () => {
    write_trails(["Culmea,61,mud"])
    write_waiting(three_logs)
    expect printed_section("LEFT FOR ANOTHER DAY") == "None."

    write_horse("{short_day}start_time = 07:30")
    expect printed_section("PLAN FOR TOMORROW").lines()[4..] == [
      "    Load  Logs   kg  Sustained N  Start N  Set off",
      "    1     A     130         1276     2551    07:30",
      "    2     B     107         1050     2100    07:37",
      "",
      "In all: 2 loads, 2m02s of pulling, 12m04s with rests and walking back.",
      "Done at 07:44.",
    ]

    expect printed_rows("LEFT FOR ANOTHER DAY") == [["Culmea", "C", "97"]]
  })
}

// What a trail's part of the plan asks for after setting off, if the way back takes `walk_s`.
fn printed_round_trip_s(part: Str, walk_s: Int) -> Int {
  breathers = limits_and_breathers(part)[0].1
  stopped_s = if breathers == 0 { 0 } else { breathers * seconds_after(part, "Stop for ") }
  seconds_after(part, "Expect ") + stopped_s + seconds_after(part, "Rest for ") + walk_s
}

test "going by the printed times cuts no rest short, and ends within the working day" (seed: u32)
    with scenarios {
  with_diary(owners_limits, () => {
    var rng = random.new(seed), waiting = List<Text>()
    lengths = List.filled_by(3, _ => 1 + rng.below(400))
    for log in 0..rng.below(30) {
      waiting.push("L{log},T{rng.below(3)},spruce,4,{12 + rng.below(14)}")
    }

    (workday_min, start) = (1 + rng.below(200), rng.below(1440))
    horse = owners_limits.replace("workday_min = 300", "workday_min = {workday_min}")
    write_horse("{horse}start_time = {start / 60}:{(start % 60).zero_pad(2)}")
    write_trails(["T0,{lengths[0]},mud", "T1,{lengths[1]},mud", "T2,{lengths[2]},mud"])
    write_waiting(waiting)

    // The owner looks at a watch each minute, and sets off once the horse is ready.
    midnight = moment("2027-01-07 00:00:00")
    var now = midnight + 1m * start, load_count = 0
    parts = printed_section("PLAN FOR TOMORROW").split_text("\n\n")
    for trail, length_m in lengths {
      for row in parts[trail].lines().filter(line => line.contains("  L") and line.has(':')) {
        expect row.ends_with("    {clock(now)[..5]}") and row.count(":") == 1
        ready = now + 1s * printed_round_trip_s(parts[trail], walk_s: length_m)
        while now < ready { now += 1m }
        load_count += 1
      }
    }

    expect parts[3].starts_with("In all: {load_count} load")
    expect parts[3].lines()[1..].join("\n")
      == if load_count == 0 { "" } else { "Done at {clock(now)[..5]}." }
    expect now <= midnight + 1m * (start + workday_min)
  })
}

test "start_time changes neither --pulls nor the sections before the plan" with scenarios {
  with_diary(sample_limits, () => {
    record_two_days()
    arguments = each("diary", "diary --pulls 2027-01-06")
    before = printed(arguments)
    write_horse("{sample_limits}start_time = 07:30")
    expect printed(arguments).cut_text("PLAN FOR").0 == before.cut_text("PLAN FOR").0
  })
}
