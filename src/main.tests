// These tests run the real main on a simulated machine.
import random
import server/scenarios { CommandResult, run_command, write_file }
import ./force { Reading }
import ./layout { clock }
import ./samples { moment, owners_limits, recorded, sample_limits }

const trails_header = "trail,length_m,ground"
pub const hauls_header = "date,from,to,trail,ground,wood,length_m,diameter_cm"
pub const waiting_header = "log,trail,wood,length_m,diameter_cm"

// Runs `scene` on a diary with these limits and two trails, but no recordings, hauls or logs.
pub fn with_diary(horse: Str, scene: fn()) {
  files: [(Str, [u8])] = [
    ("diary/horse.txt", horse),
    ("diary/trails.csv", "{trails_header}\nRidge,100,dry\nBrook,240,mud\n"),
    ("diary/hauls.csv", hauls_header),
    ("diary/waiting.csv", waiting_header),
    ("diary/readings/.hidden", "not a recording"),
  ]

  scenarios.run(main, autostart: false, files: files, scene)
}

pub fn write_horse(horse: Str) { write_file("diary/horse.txt", horse) }
pub fn write_trails(rows: [Text]) { write_csv("trails.csv", trails_header, rows) }
pub fn write_hauls(rows: [Text]) { write_csv("hauls.csv", hauls_header, rows) }
pub fn write_waiting(rows: [Text]) { write_csv("waiting.csv", waiting_header, rows) }

fn write_csv(name: Str, header: Str, rows: [Text]) {
  write_file("diary/{name}", "{header}\n{rows.map(row => "{row}\n").join("")}")
}

// Writes the file readings/`name`. `start` is a date and a time, such as "2027-01-06 08:00:00".
pub fn record_readings(name: Str, start: Str, rate: Size, readings: [Reading]) {
  lines = readings.map(reading => "{reading}\n")
  write_file("diary/readings/{name}", "{start} {rate} Hz\n{lines.join("")}")
}

// Each step is a number of seconds, and the force during them.
pub fn record_steps(name: Str, start: Str, rate: Size, steps: [(Int, Int)]) {
  record_readings(name, start, rate, recorded(steps, rate))
}

// Puts 3 s of slack before, between and after the pulls.
pub fn record_pulls(name: Str, start: Str, rate: Size, each_pull: [List<Reading>]) {
  slack = List.filled(3 * rate, i16(0))
  record_readings(name, start, rate, slack + each_pull.flat_map(pull => pull + slack))
}

// Records a haul of 241 kg each hour from 08:00 on 2027-01-05, and writes them to hauls.csv. Each
// has a route, such as "Ridge,dry", and the steps of its recording.
pub fn record_hauls(rate: Size, past: [(Str, List<(Int, Int)>)]) {
  var rows = List<Text>()
  for index, (route, steps) in past {
    from = moment("2027-01-05 08:00:00") + 1h * index
    to = from + (1s * steps.sum(step => step.0)).round_up(1m)
    record_steps("{index}", "2027-01-05 {clock(from)}", rate, steps)
    rows.push("2027-01-05,{clock(from)},{clock(to)},{route},spruce,4,30")
  }

  write_hauls(rows)
}

// One haul on the 5th and two on the 6th. The files' names aren't in order of time.
pub fn record_two_days() {
  record_steps("c", "2027-01-05 09:00:00", rate: 10, [(10, 0), (3, 2000), (97, 1000), (10, 0)])
  snagged = [(10, 0), (3, 2000), (37, 1000), (1, 3100), (59, 1000), (10, 0)]
  record_steps("b", "2027-01-06 08:00:00", rate: 10, snagged)
  record_steps("a", "2027-01-06 08:10:00", rate: 10, snagged)
  write_hauls([
    "2027-01-05,09:00,09:02,Ridge,dry,spruce,4,30", "2027-01-06,08:00,08:02,Ridge,dry,spruce,4,30",
    "2027-01-06,08:10,08:12,Ridge,dry,spruce,4.5,30", "2027-01-06,15:00,15:05,Brook,mud,beech,3,25",
  ])
}

pub fn printed(arguments: Str) -> Text {
  result = run_command(arguments)
  expect (result.exit_code, result.stderr) == (0, "")
  result.stdout
}

// The section of the report that has this title, without its last newline.
pub fn printed_section(title: Str) -> Text {
  (_, some(rest)) = printed("diary").cut_text("{title}\n") else return "no such section"
  lines = rest.lines()
  end = lines.find_where(line => not line.is_empty() and not line.starts_with(" ")) else lines.size
  lines[..end].map(line => line.trim_prefix("  ")).join("\n").trim_end()
}

pub fn refusal(exit_code: u8, message: Str) -> CommandResult {
  CommandResult { exit_code, stderr: "horse-diary: {message}\n" }
}

test "the plan has loads and rests for each trail, and lists the other logs apart" with scenarios {
  with_diary(sample_limits.replace("pulling_min = 30", "pulling_min = 8"), () => {
    record_two_days()
    write_waiting([
      "A,Ridge,spruce,4,30", "B,Ridge,beech,3,20", "C,Ridge,spruce,4.5,30", "D,Ridge,oak,4,40",
      "E,Brook,beech,3,20", "F,Brook,beech,3,20", "G,Brook,spruce,4,30",
    ])

    expect printed_section("PLAN FOR TOMORROW") == """
      Ridge (100 m, dry)
        Drag: 4241 N per tonne, 8299 to start (measured).
        Load up to 353 kg. Expect 1m40s of pulling.
        Stop for 20s after each 1m00s of pulling (1 stop).
        Rest for 2m30s after each load.
          Load  Logs    kg  Sustained N  Start N
          1     C      271         1150     2250
          2     A + B  345         1464     2864

      Brook (240 m, mud)
        Drag: 9810 N per tonne, 19620 to start (a cautious guess).
        Load up to 152 kg. Expect 4m00s of pulling.
        Stop for 20s after each 1m00s of pulling (3 stops).
        Rest for 6m00s after each load.
          Load  Logs   kg  Sustained N  Start N
          1     E     104         1021     2041

      In all: 3 loads, 7m20s of pulling, 27m20s with rests and walking back.
      """
    expect printed_section("LEFT FOR ANOTHER DAY") == "Trail  Log   kg\nBrook  F    104"
    expect printed_section("TOO HEAVY FOR THE HORSE") == """
      Trail  Log   kg  Limit kg
      Ridge  D    579       353
      Brook  G    241       152
      """
  })
}

// The cells of a section's rows, without its headings or warnings.
pub fn printed_rows(title: Str) -> List<List<Text>> {
  rows = printed_section(title).lines()[1..].filter(line => not line.starts_with("!"))
  rows.map(line => line.words().map(word => Text(word)))
}

test "every waiting log is printed once, however its trail is spelled" (logs: List<(u8, u8)>)
    with scenarios {
  with_diary(sample_limits, () => {
    var rows = List<Text>()
    for index, (trail, diameter) in logs.first_items(40) {
      name = ["Ridge", "RIDGE", "Brook", " brook "][trail % 4]
      rows.push("L{index},{name},spruce,4,{10 + diameter % 20}")
    }

    write_waiting(rows)
    words = printed("diary").words().map(word => Text(word))
    for index in 0..min(logs.size, 40) { expect words.count(word => word == "L{index}") == 1 }
  })
}

// Reads the length of time, such as 1h02m05s, that comes just after `before`.
fn seconds_after(text: Str, before: Str) -> Int {
  (_, some(rest)) = text.cut_text(before) else panic("it isn't in the text")
  var total = 0, number = 0
  for byte in rest.cut(' ').0.bytes {
    if byte.to_digit(10) is some(digit) {
      number = 10 * number + digit
    } else {
      total += number * if byte == 'h' { 3600 } else if byte == 'm' { 60 } else { 1 }
      number = 0
    }
  }

  total
}

test "the printed rests are those that were asked for, however long they are" with scenarios {
  (breather_s, rest_min, rest_percent) =
    each((59, 1, 0), (60, 1, 333), (61, 60, 150), (3601, 2, 10_000), (86_400, 1440, 150))
  written = sample_limits
    .replace("breather_s = 20", "breather_s = {breather_s}")
    .replace("rest_min = 2", "rest_min = {rest_min}")
    .replace("rest_percent = 150", "rest_percent = {rest_percent}")
  with_diary(written, () => {
    write_trails(["Ridge,100,dry"])

    // A walk of 100 m takes 100 s, so a percent of it is a second.
    tomorrow = printed_section("PLAN FOR TOMORROW")
    expect seconds_after(tomorrow, "Expect ") == 100
    expect seconds_after(tomorrow, "Stop for ") == breather_s
    expect seconds_after(tomorrow, "Rest for ") == max(60 * rest_min, rest_percent)
  })
}

test "the horse gets its breather when a load ends just as one is due" with scenarios {
  with_diary(sample_limits.replace("breather_s = 20", "breather_s = 300"), () => {
    write_trails(["Ridge,120,dry"])
    expect printed_section("PLAN FOR TOMORROW").lines()[3..5] == [
      "  Stop for 5m00s after each 1m00s of pulling (1 stop).",
      "  Rest for 5m00s after each load.",
    ]
  })
}

// No haul with 5 s of sustained effort is too quick for 24 m.
pub const short_trails: List<Text> = ["Ridge,24,dry", "Brook,240,mud"]

pub const easy_haul: List<(Int, Int)> = [(3, 0), (3, 2000), (20, 1000), (3, 0)]

pub fn heaviest_load_on_ridge() -> Int {
  line = printed_section("PLAN FOR TOMORROW").lines()[2]
  line.trim_prefix("  Load up to ").cut(' ').0.to_int() else panic("the weight comes first")
}

test "a top weight holds the loads down after a slip in a diameter" with scenarios {
  with_diary("{owners_limits}heaviest_load_kg = 241", () => {
    write_trails(["Culmea,40,mud"])
    write_hauls(["2027-01-05,08:00,08:01,Culmea,mud,spruce,4,300"])
    write_waiting([
      "A,Culmea,spruce,4,30", "B,Culmea,spruce,4,24", "C,Culmea,spruce,4,31",
      "D,Culmea,spruce,4,18",
    ])
    record_steps("a", "2027-01-05 08:00:00", rate: 1, [(3, 0), (1, 2200), (39, 1200), (3, 0)])
    expect printed("diary") == """
      DAILY WORKLOAD
        Day         Pulls  Pulling  Resting  Total N·s  Sustained N  Peak N   Peak at  >1500 N  >3200 N
        2027-01-05      1      40s       0s      49000         1200    2200  08:00:03     1.0s        -

      TRAIL DRAG (N per tonne, in the last 5 hauls)
        Trail   Ground  Hauls  Usual  Hardest  Hardest start
        Culmea  mud         1     50       50             92

      LIKELY SNAGS
        None found.

      PLAN FOR TOMORROW
        Culmea (40 m, mud)
          Drag: 50 N per tonne, 92 to start (measured).
          Load up to 241 kg. Expect 40s of pulling.
          Rest for 4m00s after each load.
            Load  Logs    kg  Sustained N  Start N
            1     A      241           13       23
            2     B + D  241           13       23

        In all: 2 loads, 1m20s of pulling, 10m40s with rests and walking back.

      LEFT FOR ANOTHER DAY
        None.

      TOO HEAVY FOR THE HORSE
        Trail   Log   kg  Limit kg
        Culmea  C    257       241

      """
  })
}

// One pull that takes a second of `starting_force`, and then these steps.
pub fn started(steps: List<(Int, Int)>, starting_force: Int = 2000) -> List<(Int, Int)> {
  [(3, 0), (1, starting_force)] + steps + [(3, 0)]
}

// Each trail's load limit and number of breathers.
pub fn limits_and_breathers(report: Str) -> List<(Int, Int)> {
  report.split_text("Load up to ")[1..].map(part => {
    (_, rest) = part.cut_text("of pulling (")
    stops = (rest else "0").cut(' ').0.to_int() else panic("the count comes first")
    kilograms = part.cut(' ').0.to_int() else panic("the weight comes first")
    (kilograms, stops + part.count("before the climb"))
  })
}

const three_logs: List<Text> = [
  "A,Culmea,spruce,4,22", "B,Culmea,spruce,4,20", "C,Culmea,spruce,4,19",
]

test "each load gets a time on the clock, and so does the end of the day" with scenarios {
  with_diary("{owners_limits}start_time = 07:30", () => {
    write_trails(["Culmea,60,mud"])
    write_waiting(three_logs[..2])
    expect printed_section("PLAN FOR TOMORROW") == """
      Culmea (60 m, mud)
        Drag: 9810 N per tonne, 19620 to start (a cautious guess).
        Load up to 152 kg. Expect 1m00s of pulling.
        Rest for 4m00s after each load.
          Load  Logs   kg  Sustained N  Start N  Set off
          1     A     130         1276     2551    07:30
          2     B     107         1050     2100    07:36

      In all: 2 loads, 2m00s of pulling, 12m00s with rests and walking back.
      Done at 07:42.
      """
  })
}

test "the times run on from trail to trail, and one with no loads takes none" with scenarios {
  with_diary("{owners_limits}start_time = 7:50  # after feeding", () => {
    write_trails(["Poiana,240,frozen", "Șaua,60,mud", "Culmea,60,mud"])
    write_waiting([
      "C1,Culmea,spruce,4,22", "P1,Poiana,spruce,4,16", "P2,Poiana,spruce,4,22",
      "P3,Poiana,spruce,4,15", "S1,Șaua,spruce,4,40", "C2,Culmea,spruce,4,20",
    ])
    expect printed_section("PLAN FOR TOMORROW") == """
      Poiana (240 m, frozen)
        Drag: 9810 N per tonne, 19620 to start (a cautious guess).
        Load up to 152 kg. Expect 4m00s of pulling.
        Stop for 30s after each 1m30s of pulling (2 stops).
        Rest for 6m00s after each load.
          Load  Logs      kg  Sustained N  Start N  Set off
          1     P2       130         1276     2551    07:50
          2     P1 + P3  130         1276     2551    08:05

      Șaua (60 m, mud)
        Drag: 9810 N per tonne, 19620 to start (a cautious guess).
        Load up to 152 kg. Expect 1m00s of pulling.
        Rest for 4m00s after each load.

      Culmea (60 m, mud)
        Drag: 9810 N per tonne, 19620 to start (a cautious guess).
        Load up to 152 kg. Expect 1m00s of pulling.
        Rest for 4m00s after each load.
          Load  Logs   kg  Sustained N  Start N  Set off
          1     C1    130         1276     2551    08:20
          2     C2    107         1050     2100    08:26

      In all: 4 loads, 10m00s of pulling, 42m00s with rests and walking back.
      Done at 08:32.
      """
    expect printed_rows("TOO HEAVY FOR THE HORSE") == [["Șaua", "S1", "428", "152"]]
  })
}

test "the times allow for the breather before a climb" with scenarios {
  with_diary("{owners_limits}stretch_s = 10\nstart_time = 09:00", () => {
    steps = started([(29, 800), (20, 2000), (40, 800)], starting_force: 2200)
    write_trails(["Culmea,60,mud"])
    record_hauls(rate: 1, [("Culmea,mud", steps), ("Culmea,mud", steps)])
    write_waiting(three_logs)
    expect printed_section("PLAN FOR TOMORROW") == """
      Culmea (60 m, mud)
        Drag: 8299 N per tonne, 9129 to start (measured).
        Load up to 180 kg. Expect 1m30s of pulling.
        Stop for 30s before the climb, about 19 m from the hitch.
        Rest for 4m00s after each load.
          Load  Logs   kg  Sustained N  Start N  Set off
          1     A     130         1079     1187    09:00
          2     B     107          888      977    09:07
          3     C      97          806      886    09:14

      In all: 3 loads, 4m30s of pulling, 21m00s with rests and walking back.
      Done at 09:21.
      """
  })
}

test "after 23:59 comes 00:00" with scenarios {
  with_diary("{owners_limits}start_time = 23:48", () => {
    write_trails(["Culmea,60,mud"])
    write_waiting(three_logs)
    expect printed_section("PLAN FOR TOMORROW") == """
      Culmea (60 m, mud)
        Drag: 9810 N per tonne, 19620 to start (a cautious guess).
        Load up to 152 kg. Expect 1m00s of pulling.
        Rest for 4m00s after each load.
          Load  Logs   kg  Sustained N  Start N  Set off
          1     A     130         1276     2551    23:48
          2     B     107         1050     2100    23:54
          3     C      97          952     1904    00:00

      In all: 3 loads, 3m00s of pulling, 18m00s with rests and walking back.
      Done at 00:06.
      """
  })
}

test "a log that's left for another day gets no time" with scenarios {
  short_day = owners_limits.replace("workday_min = 300", "workday_min = 12")
  with_diary("{short_day}start_time = 00:00", () => {
    write_trails(["Culmea,60,mud"])
    write_waiting(three_logs)
    expect printed_section("PLAN FOR TOMORROW") == """
      Culmea (60 m, mud)
        Drag: 9810 N per tonne, 19620 to start (a cautious guess).
        Load up to 152 kg. Expect 1m00s of pulling.
        Rest for 4m00s after each load.
          Load  Logs   kg  Sustained N  Start N  Set off
          1     A     130         1276     2551    00:00
          2     B     107         1050     2100    00:06

      In all: 2 loads, 2m00s of pulling, 12m00s with rests and walking back.
      Done at 00:12.
      """
    expect printed_rows("LEFT FOR ANOTHER DAY") == [["Culmea", "C", "97"]]
  })
}

test "a plan with no loads has no times" with scenarios {
  with_diary("{owners_limits}start_time = 07:30", () => {
    write_trails(["Culmea,60,mud"])
    write_waiting(["A,Culmea,spruce,4,40"])
    expect printed_section("PLAN FOR TOMORROW") == """
      Culmea (60 m, mud)
        Drag: 9810 N per tonne, 19620 to start (a cautious guess).
        Load up to 152 kg. Expect 1m00s of pulling.
        Rest for 4m00s after each load.

      In all: 0 loads, 0s of pulling, 0s with rests and walking back.
      """
    expect printed_rows("TOO HEAVY FOR THE HORSE") == [["Culmea", "A", "428", "152"]]
  })
}

test "a second over the minute delays each later load, and can leave one for another day"
    with scenarios {
  // Three loads take 18m06s without the clock.
  short_day = owners_limits.replace("workday_min = 300", "workday_min = 20")
  with_diary(short_day, () => {
    write_trails(["Culmea,61,mud"])
    write_waiting(three_logs)
    expect printed_section("LEFT FOR ANOTHER DAY") == "None."

    write_horse("{short_day}start_time = 07:30")
    expect printed_section("PLAN FOR TOMORROW").lines()[4..] == [
      "    Load  Logs   kg  Sustained N  Start N  Set off",
      "    1     A     130         1276     2551    07:30",
      "    2     B     107         1050     2100    07:37",
      "",
      "In all: 2 loads, 2m02s of pulling, 12m04s with rests and walking back.",
      "Done at 07:44.",
    ]

    expect printed_rows("LEFT FOR ANOTHER DAY") == [["Culmea", "C", "97"]]
  })
}

// What a trail's part of the plan asks for after setting off, if the way back takes `walk_s`.
fn printed_round_trip_s(part: Str, walk_s: Int) -> Int {
  breathers = limits_and_breathers(part)[0].1
  stopped_s = if breathers == 0 { 0 } else { breathers * seconds_after(part, "Stop for ") }
  seconds_after(part, "Expect ") + stopped_s + seconds_after(part, "Rest for ") + walk_s
}

test "going by the printed times cuts no rest short, and ends within the working day" (seed: u32)
    with scenarios {
  with_diary(owners_limits, () => {
    var rng = random.new(seed), waiting = List<Text>()
    lengths = List.filled_by(3, _ => 1 + rng.below(400))
    for log in 0..rng.below(30) {
      waiting.push("L{log},T{rng.below(3)},spruce,4,{12 + rng.below(14)}")
    }

    (workday_min, start) = (1 + rng.below(200), rng.below(1440))
    horse = owners_limits.replace("workday_min = 300", "workday_min = {workday_min}")
    write_horse("{horse}start_time = {start / 60}:{(start % 60).zero_pad(2)}")
    write_trails(["T0,{lengths[0]},mud", "T1,{lengths[1]},mud", "T2,{lengths[2]},mud"])
    write_waiting(waiting)

    // The owner looks at a watch each minute, and sets off once the horse is ready.
    midnight = moment("2027-01-07 00:00:00")
    var now = midnight + 1m * start, load_count = 0
    parts = printed_section("PLAN FOR TOMORROW").split_text("\n\n")
    for trail, length_m in lengths {
      for row in parts[trail].lines().filter(line => line.contains("  L") and line.has(':')) {
        expect row.ends_with("    {clock(now)[..5]}") and row.count(":") == 1
        ready = now + 1s * printed_round_trip_s(parts[trail], walk_s: length_m)
        while now < ready { now += 1m }
        load_count += 1
      }
    }

    expect parts[3].starts_with("In all: {load_count} load")
    expect parts[3].lines()[1..].join("\n")
      == if load_count == 0 { "" } else { "Done at {clock(now)[..5]}." }
    expect now <= midnight + 1m * (start + workday_min)
  })
}

test "start_time changes neither --pulls nor the sections before the plan" with scenarios {
  with_diary(sample_limits, () => {
    record_two_days()
    arguments = each("diary", "diary --pulls 2027-01-06")
    before = printed(arguments)
    write_horse("{sample_limits}start_time = 07:30")
    expect printed(arguments).cut_text("PLAN FOR").0 == before.cut_text("PLAN FOR").0
  })
}
