// The helpers for the tests in end_to_end/, which run the real main on a simulated machine. They
// set up a diary, give samples to put in it, and read what the command prints.
import server/scenarios { CommandResult, run_command, write_file }
import ./force { Reading }
import ./layout { clock }
import ./samples { moment, recorded }

const trails_header = "trail,length_m,ground"
pub const hauls_header = "date,from,to,trail,ground,wood,length_m,diameter_cm"
pub const waiting_header = "log,trail,wood,length_m,diameter_cm"

// Runs `scene` on a diary with these limits and two trails, but no recordings, hauls or logs.
pub fn with_diary(horse: Str, scene: fn()) {
  files: [(Str, [u8])] = [
    ("diary/horse.txt", horse),
    ("diary/trails.csv", "{trails_header}\nRidge,100,dry\nBrook,240,mud\n"),
    ("diary/hauls.csv", hauls_header),
    ("diary/waiting.csv", waiting_header),
    ("diary/readings/.hidden", "not a recording"),
  ]

  scenarios.run(main, autostart: false, files: files, scene)
}

pub fn write_horse(horse: Str) { write_file("diary/horse.txt", horse) }
pub fn write_trails(rows: [Text]) { write_csv("trails.csv", trails_header, rows) }
pub fn write_hauls(rows: [Text]) { write_csv("hauls.csv", hauls_header, rows) }
pub fn write_waiting(rows: [Text]) { write_csv("waiting.csv", waiting_header, rows) }

fn write_csv(name: Str, header: Str, rows: [Text]) {
  write_file("diary/{name}", "{header}\n{rows.map(row => "{row}\n").join("")}")
}

// Writes the file readings/`name`. `start` is a date and a time, such as "2027-01-06 08:00:00".
pub fn record_readings(name: Str, start: Str, rate: Size, readings: [Reading]) {
  lines = readings.map(reading => "{reading}\n")
  write_file("diary/readings/{name}", "{start} {rate} Hz\n{lines.join("")}")
}

// Each step is a number of seconds, and the force during them.
pub fn record_steps(name: Str, start: Str, rate: Size, steps: [(Int, Int)]) {
  record_readings(name, start, rate, recorded(steps, rate))
}

// Puts 3 s of slack before, between and after the pulls.
pub fn record_pulls(name: Str, start: Str, rate: Size, each_pull: [List<Reading>]) {
  slack = List.filled(3 * rate, i16(0))
  record_readings(name, start, rate, slack + each_pull.flat_map(pull => pull + slack))
}

// Records a haul of 241 kg each hour from 08:00 on 2027-01-05, and writes them to hauls.csv. Each
// has a route, such as "Ridge,dry", and the steps of its recording.
pub fn record_hauls(rate: Size, past: [(Str, List<(Int, Int)>)]) {
  var rows = List<Text>()
  for index, (route, steps) in past {
    from = moment("2027-01-05 08:00:00") + 1h * index
    to = from + (1s * steps.sum(step => step.0)).round_up(1m)
    record_steps("{index}", "2027-01-05 {clock(from)}", rate, steps)
    rows.push("2027-01-05,{clock(from)},{clock(to)},{route},spruce,4,30")
  }

  write_hauls(rows)
}

// One haul on the 5th and two on the 6th. The files' names aren't in order of time.
pub fn record_two_days() {
  record_steps("c", "2027-01-05 09:00:00", rate: 10, [(10, 0), (3, 2000), (97, 1000), (10, 0)])
  snagged = [(10, 0), (3, 2000), (37, 1000), (1, 3100), (59, 1000), (10, 0)]
  record_steps("b", "2027-01-06 08:00:00", rate: 10, snagged)
  record_steps("a", "2027-01-06 08:10:00", rate: 10, snagged)
  write_hauls([
    "2027-01-05,09:00,09:02,Ridge,dry,spruce,4,30", "2027-01-06,08:00,08:02,Ridge,dry,spruce,4,30",
    "2027-01-06,08:10,08:12,Ridge,dry,spruce,4.5,30", "2027-01-06,15:00,15:05,Brook,mud,beech,3,25",
  ])
}

// No haul with 5 s of sustained effort is too quick for 24 m.
pub const short_trails: List<Text> = ["Ridge,24,dry", "Brook,240,mud"]

pub const easy_haul: List<(Int, Int)> = [(3, 0), (3, 2000), (20, 1000), (3, 0)]

// One pull that takes a second of `starting_force`, and then these steps.
pub fn started(steps: List<(Int, Int)>, starting_force: Int = 2000) -> List<(Int, Int)> {
  [(3, 0), (1, starting_force)] + steps + [(3, 0)]
}

pub fn refusal(exit_code: u8, message: Str) -> CommandResult {
  CommandResult { exit_code, stderr: "horse-diary: {message}\n" }
}

pub fn printed(arguments: Str) -> Text {
  result = run_command(arguments)
  expect (result.exit_code, result.stderr) == (0, "")
  result.stdout
}

// The section of the report that has this title, without its last newline.
pub fn printed_section(title: Str) -> Text {
  (_, some(rest)) = printed("diary").cut_text("{title}\n") else return "no such section"
  lines = rest.lines()
  end = lines.find_where(line => not line.is_empty() and not line.starts_with(" ")) else lines.size
  lines[..end].map(line => line.trim_prefix("  ")).join("\n").trim_end()
}

// The cells of a section's rows, without its headings or warnings.
pub fn printed_rows(title: Str) -> List<List<Text>> {
  rows = printed_section(title).lines()[1..].filter(line => not line.starts_with("!"))
  rows.map(line => line.words().map(word => Text(word)))
}

// Reads the length of time, such as 1h02m05s, that comes just after `before`.
pub fn seconds_after(text: Str, before: Str) -> Int {
  (_, some(rest)) = text.cut_text(before) else panic("it isn't in the text")
  var total = 0, number = 0
  for byte in rest.cut(' ').0.bytes {
    if byte.to_digit(10) is some(digit) {
      number = 10 * number + digit
    } else {
      total += number * if byte == 'h' { 3600 } else if byte == 'm' { 60 } else { 1 }
      number = 0
    }
  }

  total
}

pub fn heaviest_load_on_ridge() -> Int {
  line = printed_section("PLAN FOR TOMORROW").lines()[2]
  line.trim_prefix("  Load up to ").cut(' ').0.to_int() else panic("the weight comes first")
}

// Each trail's load limit and number of breathers.
pub fn limits_and_breathers(report: Str) -> List<(Int, Int)> {
  report.split_text("Load up to ")[1..].map(part => {
    (_, rest) = part.cut_text("of pulling (")
    stops = (rest else "0").cut(' ').0.to_int() else panic("the count comes first")
    kilograms = part.cut(' ').0.to_int() else panic("the weight comes first")
    (kilograms, stops + part.count("before the climb"))
  })
}
