import ./samples { sample_limits }

fn complaint(text: Str) -> Text {
  _ = parse(text) catch mistake { return mistake.message }
  "accepted"
}

test "each setting goes to its own field" {
  expect parse("\u{feff}{sample_limits}logs_per_load=2\r\n") == Limits {
    taut_n: 200,
    sustained_limit_n: 1500,
    peak_limit_n: 3000,
    longest_pull_s: 60,
    breather_s: 20,
    rest_min: 2,
    rest_percent: 150,
    daily_pulling_min: 30,
    workday_min: 240,
    logs_per_load: 2,
    walk_m_per_min: 60,
    heaviest_load_kg: none,
    stretch_s: none,
    start_time: none,
  }
}

test "no limit or rest has a default" {
  for line in sample_limits.lines() {
    name = line.words().first() else continue
    expect complaint(sample_limits.replace(line, "")) == "{name} isn't set"
  }
}

test "a doubtful line is refused" {
  expect complaint("{sample_limits}taut = 9") == "line 10: there's no setting called taut"
  expect complaint("{sample_limits}rest_min = 1") == "line 10: rest_min is set twice"
  expect complaint("{sample_limits}Murgu") == "line 10: expected name = number"
  expect complaint(
    sample_limits.replace("rest_min = 2", "rest_min = {each("0", "2.5", "", "1441")}")
  ) == "line 6: rest_min must be a whole number from 1 to 1440"
}

test "a top weight is from 1 to 10,000 kg" {
  for kg in [1, 10_000] {
    expect parse("{sample_limits}heaviest_load_kg = {kg}").heaviest_load_kg == kg
  }

  expect complaint("{sample_limits}heaviest_load_kg = {each("0", "-1", "10001", "2.5", "")}")
    == "line 10: heaviest_load_kg must be a whole number from 1 to 10000"
}

test "a stretch is from 5 to 60 s" {
  for seconds in [5, 60] {
    expect parse("{sample_limits}stretch_s = {seconds}").stretch_s == seconds
  }

  expect complaint("{sample_limits}stretch_s = {each("4", "61", "-10", "7.5", "")}")
    == "line 10: stretch_s must be a whole number from 5 to 60"
}

test "a start time is hours and minutes, with or without a leading zero" {
  for hour in 0..24 {
    for minute in 0..60 {
      for hours in ["{hour}", hour.zero_pad(2)] {
        expect parse("{sample_limits}start_time = {hours}:{minute.zero_pad(2)}").start_time
          == 60 * hour + minute
      }
    }
  }
}

test "any other start time is refused" {
  wrong = each(
    "24:00",
    "07:60",
    "8",
    "0730",
    "07:30:00",
    "7:5",
    "7:030",
    "007:30",
    ":30",
    "7:",
    "",
    "+7:30",
    "-0:30",
    "7:+5",
    "7 :30",
    "7.30",
    "7:30 am",
    "07:30Z",
  )

  expect complaint("{sample_limits}start_time = {wrong}")
    == "line 10: start_time must be hours and minutes, from 00:00 to 23:59"
}

test "the forces have to be in order" {
  expect complaint("{sample_limits}taut_n = 1501")
    == "line 1: sustained_limit_n must be a whole number from 1501 to 32767"
  expect complaint(sample_limits.replace("3000", "1499"))
    == "line 2: peak_limit_n must be a whole number from 1500 to 32767"
}

test "every limit is read just as it's written" (horse: Limits) {
  top_weight = if horse.heaviest_load_kg is some(kg) { "heaviest_load_kg = {kg}" } else { "" }
  stretch = if horse.stretch_s is some(seconds) { "stretch_s = {seconds}" } else { "" }
  start = match horse.start_time {
    some(minute) => "start_time = {minute / 60}:{(minute % 60).zero_pad(2)}"
    none => ""
  }

  text = """
    taut_n = {horse.taut_n}
    sustained_limit_n = {horse.sustained_limit_n}
    peak_limit_n = {horse.peak_limit_n}
    longest_pull_s = {horse.longest_pull_s}
    breather_s = {horse.breather_s}
    rest_min = {horse.rest_min}
    rest_percent = {horse.rest_percent}
    daily_pulling_min = {horse.daily_pulling_min}
    workday_min = {horse.workday_min}
    logs_per_load = {horse.logs_per_load}
    walk_m_per_min = {horse.walk_m_per_min}
    {top_weight}
    {stretch}
    {start}
    """
  expect parse(text) == horse
}
