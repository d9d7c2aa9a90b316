// The owner's limits for the horse, from lines such as "peak_limit_n = 3500" in horse.txt.
import ./mistake { Mistake }

// A limit has to be a force that the gauge can read.
const max_newtons = 32_767
const minutes_in_day = 24 * 60
const seconds_in_day = 60 * minutes_in_day

// This is far above any real setting, and keeps a plan's arithmetic in range.
const max_factor = 10_000

const max_load_kg = 10_000
const min_stretch_s = 5
const max_stretch_s = 60

pub type Newtons = Int where 1 <= it <= max_newtons
pub type Seconds = Int where 1 <= it <= seconds_in_day
pub type Minutes = Int where 1 <= it <= minutes_in_day
pub type Percent = Int where 0 <= it <= max_factor
pub type Factor = Int where 1 <= it <= max_factor
pub type LoadKilograms = Int where 1 <= it <= max_load_kg
pub type StretchSeconds = Int where min_stretch_s <= it <= max_stretch_s
pub type MinuteOfDay = Int where 0 <= it < minutes_in_day

// The forces are in order so that every reading above a limit is part of some pull.
pub data Limits {
  taut_n: Newtons,             // Below this, the traces are slack.
  sustained_limit_n: Newtons,  // The most that keeping a load moving may take.
  peak_limit_n: Newtons,       // The most that starting a load may take.
  longest_pull_s: Seconds,     // After pulling for this long, the horse stops for a breather.
  breather_s: Seconds,
  rest_min: Minutes,      // The rest after a load is at least this long,
  rest_percent: Percent,  // and at least this share of the time that the load was pulled for.
  daily_pulling_min: Minutes,
  workday_min: Minutes,  // This includes rests, and walking back for the next load.
  logs_per_load: Factor,
  walk_m_per_min: Factor,
  heaviest_load_kg: LoadKilograms?,  // Without this, only force limits a load's weight.
  stretch_s: StretchSeconds?,        // Without this, no stretches or climbs are looked for.
  start_time: MinuteOfDay?,          // Without this, the loads get no times on the clock.
} where taut_n <= sustained_limit_n <= peak_limit_n

pub fn parse(text: Str) -> Limits {
  var entries = Entries.parse(text)
  taut_n = entries.remove("taut_n", 1, max_newtons, fallback: 200)
  sustained_limit_n = entries.remove("sustained_limit_n", taut_n, max_newtons)
  limits = Limits {
    taut_n,
    sustained_limit_n,
    peak_limit_n: entries.remove("peak_limit_n", sustained_limit_n, max_newtons),
    longest_pull_s: entries.remove("longest_pull_s", 1, seconds_in_day),
    breather_s: entries.remove("breather_s", 1, seconds_in_day),
    rest_min: entries.remove("rest_min", 1, minutes_in_day),
    rest_percent: entries.remove("rest_percent", 0, max_factor),
    daily_pulling_min: entries.remove("daily_pulling_min", 1, minutes_in_day),
    workday_min: entries.remove("workday_min", 1, minutes_in_day),
    logs_per_load: entries.remove("logs_per_load", 1, max_factor, fallback: 4),
    walk_m_per_min: entries.remove("walk_m_per_min", 1, max_factor, fallback: 60),
    heaviest_load_kg: entries.remove_if_set("heaviest_load_kg", 1, max_load_kg),
    stretch_s: entries.remove_if_set("stretch_s", min_stretch_s, max_stretch_s),
    start_time: entries.remove_time_if_set("start_time"),
  }

  // A misspelled setting mustn't be passed over, since the owner would think that it applied.
  for name, entry in entries.by_name {
    fail Mistake.on_line(entry.line, "there's no setting called {name}")
  }

  limits
}

type Entry { line: Int, value: Text }
type Entries { by_name: Map<Text, Entry> }

fn Entries.parse(text: Str) -> Entries {
  var by_name = Map<Text, Entry>()
  for index, whole_line in text.trim_prefix("\u{feff}").lines() {
    line = index + 1
    (setting, _comment) = whole_line.cut('#')
    if setting.is_blank() { continue }
    (left, some(right)) = setting.cut('=') else fail Mistake.on_line(line, "expected name = number")
    name = left.trim()
    if by_name.has(name) { fail Mistake.on_line(line, "{name} is set twice") }
    by_name[name] = Entry { line, value: right.trim() }
  }

  Entries { by_name }
}

fn Entries.remove(edit self, name: Str, low: Int, high: Int, fallback: Int? = none) -> Int {
  number = @remove_if_set(name, low, high) else fallback
  number else fail Mistake { message: "{name} isn't set" }
}

fn Entries.remove_if_set(edit self, name: Str, low: Int, high: Int) -> Int? {
  entry = try @by_name.swap_remove(name)
  if entry.value.to_int() is some(number) and low <= number <= high { return number }
  fail Mistake.on_line(entry.line, "{name} must be a whole number from {low} to {high}")
}

fn Entries.remove_time_if_set(edit self, name: Str) -> MinuteOfDay? {
  entry = try @by_name.swap_remove(name)
  if parse_time(entry.value) is some(minute) { return minute }
  fail Mistake.on_line(entry.line, "{name} must be hours and minutes, from 00:00 to 23:59")
}

// Reads 07:30 or 7:30.
fn parse_time(text: Str) -> MinuteOfDay? {
  (hours, some(minutes)) = text.cut(':') else return none
  if hours.size > 2 or minutes.size != 2 { return none }
  (hour, minute) = (try hours.parse_digits(10), try minutes.parse_digits(10))
  if hour < 24 and minute < 60 { 60 * hour + minute } else { none }
}
