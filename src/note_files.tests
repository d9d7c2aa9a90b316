import random
import ./notes { Route }
import ./samples { moment }

const trails_text = "trail,length_m,ground\nPârâu,200,Mud\nRidge,350,dry\n"
const hauls_header = "date,from,to,trail,ground,wood,length_m,diameter_cm"
const one_haul = "2027-01-06,08:00,08:05,Ridge,dry,spruce,4,30"

fn hauls_of(rows: Str) -> List<HaulNote> {
  parse_hauls("{hauls_header}\n{rows}", parse_trails(trails_text))
}

fn complaint(rows: Str) -> Text {
  _ = hauls_of(rows) catch found { return found.message }
  "accepted"
}

test "a trail is listed once" {
  expect parse_trails(trails_text)[0] == Trail { name: "Pârâu", length_m: 200, ground: "mud" }
  expect parse_trails("{trails_text}RIDGE,90,snow") fails Mistake {
    message: "line 4: the trail RIDGE is listed twice",
  }
}

test "logs with the same times are one load, wherever their rows are" {
  found = hauls_of("""
    2027-01-06,09:00,09:04,PÂRÂU,Mud,spruce,4,30
    {one_haul}
    ,,,,,,,
    2027-01-06, 9:00, 9:04, pârâu, mud, fag, 3, 20
    """)
  expect found.map(haul => "{haul.route.trail} {haul.route.ground} {haul.kilograms}")
    == ["Ridge dry 241", "Pârâu mud 345"]
  expect (found[1].from, found[1].to)
    == (moment("2027-01-06 09:00:00"), moment("2027-01-06 09:04:00"))
}

test "a Romanian spreadsheet's file is read" {
  text = "\u{feff}{hauls_header.replace(",", ";")}\r\n2027-01-06;08:00;08:05;Ridge;uscat;molid;4,5;30\r\n"
  expect parse_hauls(text, parse_trails(trails_text))[0].kilograms == 271
}

test "the horse can't be on two hauls at once" {
  other = each("08:04,08:09,Ridge,dry", "08:00,08:05,Pârâu,dry", "08:00,08:05,Ridge,mud")
  expect complaint("{one_haul}\n2027-01-06,{other},fir,4,30")
    == "line 3: this overlaps a different haul, on line 2"
  expect hauls_of("{one_haul}\n2027-01-06,08:05,08:05,Ridge,dry,fir,4,30").size == 2
}

test "a doubtful row is refused" {
  expect complaint(one_haul.replace("Ridge", "Rigde"))
    == "line 2: the trail Rigde isn't in trails.csv"
  expect complaint(one_haul.replace("08:05", "07:59")) == "line 2: the haul ends before it starts"
  expect complaint(one_haul.replace("08:05", "8"))
    == `line 2: expected a time such as 08:05, but got "8"`
  expect complaint(one_haul.replace("spruce", "teak"))
    == "line 2: teak isn't a known wood, or a density from 100 to 2000 kg/m³"
  expect complaint(one_haul.replace(",30", each(",0.3", ",0", ",-30", ","))).contains("diameter_cm")
}

test "a file needs its header" {
  expect parse_trails(each("", "Ridge,350,dry\n")) fails Mistake {
    message: "line 1: there's no column called trail",
  }
}

test "a waiting log's label is used once on its trail" {
  trails = parse_trails(trails_text)
  text = "log,trail,wood,length_m,diameter_cm\nA,ridge,spruce,4,30\nA,Pârâu,oak,2,20\n"
  expect parse_waiting(text, trails)[0] == WaitingLog { label: "A", trail: "Ridge", kilograms: 241 }
  expect parse_waiting("{text}a,Ridge,fir,4,50", trails) fails Mistake {
    message: "line 4: the log a is listed twice for Ridge",
  }
}

// Each has a comma or a cedilla, which is part of the letter or follows it.
const ways_to_type_s = ["ș", "Ș", "ş", "Ş", "s\u{326}", "S\u{326}", "s\u{327}", "S\u{327}"]
const ways_to_type_t = ["ț", "Ț", "ţ", "Ţ", "t\u{326}", "T\u{326}", "t\u{327}", "T\u{327}"]

test "a name means the same in every file, however its ș and ț are typed" {
  (letter, ways) = each(("ș", ways_to_type_s), ("ț", ways_to_type_t))
  (one, other) = ("a{each(ways)}a{ways[2]}", "a{each(ways)}a{letter}")
  ground = "a{letter}a{letter}"

  listed = "trail,length_m,ground\n{one},60,{one}\n"
  trails = parse_trails(listed)
  expect trails == [Trail { name: one, length_m: 60, ground }]
  expect parse_trails("{listed}{other},60,mud") fails Mistake {
    message: "line 3: the trail {other} is listed twice",
  }

  hauled = "{hauls_header}\n2027-01-06,08:00,08:05,{other},{other},spruce,4,30"
  expect parse_hauls(hauled, trails)[0].route.value == Route { trail: one, ground }

  waiting = "log,trail,wood,length_m,diameter_cm\n{one},{other},spruce,4,30\n"
  expect parse_waiting(waiting, trails) == [WaitingLog { label: one, trail: one, kilograms: 241 }]
  expect parse_waiting("{waiting}{other},{one},fir,4,50", trails) fails Mistake {
    message: "line 3: the log {other} is listed twice for {one}",
  }
}

test "other accents still tell names apart" {
  names = ["s", "ș", "š", "t", "ț", "a", "ă", "â", "c", "ç", "c\u{326}"]
  rows = names.map(name => "{name},60,{name}\n")
  expect parse_trails("trail,length_m,ground\n{rows.join("")}").map(trail => trail.ground)
    == names.map(name => Text(name))
}

// The labels in a waiting.csv, or why it's refused.
fn labels_in(text: Str) -> Text {
  logs = parse_waiting(text, parse_trails(trails_text)) catch found { return found.message }
  logs.map(log => log.label).join(" ")
}

// A header and the logs L1 and on, with no line endings. Each has its remark in an extra column.
fn waiting_lines(remarks: [Str], column: Size, separator: Str) -> List<Text> {
  List.filled_by(remarks.size, index => {
    var cells: List<Text> = if index == 0 {
      ["log", "trail", "wood", "length_m", "diameter_cm"]
    } else {
      ["L{index}", "Ridge", "spruce", if separator == ";" { "4,5" } else { "4.5" }, "30"]
    }

    cells.insert(column, remarks[index])
    cells.join(separator)
  })
}

const whole_cells = ["", "wet", `""`, `"wet, old; split"`, `"12"" stump"`, `""""`]
const broken_cells = [`"`, `"wet`, `"""`, "\"\n\"", "\"a\r\nb\"", "\"a\n,,\nb\"", "\"a\rb\""]

test "every row is read, or else the first with a line break in a cell is named" (seed: u32) {
  var rng = random.new(seed)
  remarks = List.filled_by(1 + rng.below(8), _ => {
    if rng.below(4) == 0 { broken_cells[rng.below(7)] } else { whole_cells[rng.below(6)] }
  })

  (separator, ending) = ([",", ";", "\t", "|"][rng.below(4)], ["\n", "\r\n"][rng.below(2)])
  text = waiting_lines(remarks, rng.below(6), separator).join(ending) + ending
  expect labels_in(text)
    == if remarks.find_where(remark => broken_cells.has(remark)) is some(index) {
      "line {index + 1}: a quote isn't closed before a line break. Look for a stray quote"
    } else {
      List.filled_by(remarks.size - 1, index => "L{index + 1}").join(" ")
    }
}

test "a quote in the middle of a cell gets its own advice" {
  expect labels_in(waiting_lines(["note", `12" stump`], 5, ",").join("\n"))
    .starts_with("an unquoted cell contains a quote, on line 2")
}

const empty_rows = ["", " ", "\t", ";", ",", ";;;;", ",,,,", ";;;;;;;;;", ",,,,,,,,,", " ,\t; "]

test "empty rows change nothing but the numbers of the other lines" (seed: u32) {
  var rng = random.new(seed)
  separator = [",", ";", "\t", "|"][rng.below(4)]
  var lines = waiting_lines(List.filled(1 + rng.below(4), "note"[..]), 5, separator)

  // One line may have a mistake.
  (spoiled, is_quote) = (rng.below(2 * lines.size), rng.below(2) == 0)
  var wanted = List.filled_by(lines.size - 1, index => "L{index + 1}").join(" ")
  var written = List<Text>()
  for index, edit line in lines {
    written.grow_by([0, 1, 2, 30][rng.below(4)], empty_rows[rng.below(10)])
    if index == spoiled {
      (from, to, message) = match (is_quote, index) {
        (true, _) =>
          ("note", "\"", "a quote isn't closed before a line break. Look for a stray quote")
        (false, 0) => ("wood", "lemn", "there's no column called wood")
        (false, _) => ("Ridge", "Rigde", "the trail Rigde isn't in trails.csv")
      }

      line = line.replace(from, to)
      wanted = "line {written.size + 1}: {message}"
    }

    written.push(line)
  }

  written.grow_by(rng.below(3), empty_rows[rng.below(10)])
  (mark, ending) = (["", "\u{feff}"][rng.below(2)], ["\n", "\r\n"][rng.below(2)])
  expect labels_in("{mark}{written.join(ending)}") == wanted
}

test "a row of blank cells is ignored, though it has quotes or bars" {
  (separator, cell) = each((",", `""`), (";", `" "`), ("|", ""))
  lines = waiting_lines(["note", "wet", "old"], 5, separator)
  blank = List.filled(6, cell).join(separator)
  expect labels_in("{lines[0]}\n{lines[1]}\n{blank}\n{lines[2]}") == "L1 L2"
}

test "empty rows don't stand in for a header" {
  expect labels_in("{each(empty_rows)}\n") == "line 1: there's no column called log"
  expect labels_in("{each(empty_rows)}\nA,Ridge,fir,4,30") == "line 2: there's no column called log"
}

test "a row with only a remark in it is refused" {
  expect labels_in("log,trail,wood,length_m,diameter_cm,note\n,,,,,{each("wet", `";"`)}")
    .contains("line 2")
}
