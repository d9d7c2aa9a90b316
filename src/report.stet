// The report that the command prints.
import ./diary { Diary }
import ./layout { clock, columns, length, overload, section }
import ./limits { Limits }
import ./workload { Day }

pub fn write(loaded: Diary) -> Text {
  workload_section(workload.by_day(loaded.pulls), loaded.limits)
}

fn workload_section(days: [Day], horse: Limits) -> Text {
  title = "DAILY WORKLOAD"
  if days.is_empty() { return section(title, ["No pulls have been recorded yet."]) }

  headings: List<Text> = [
    "Day",
    "Pulls",
    "Pulling",
    "Resting",
    "Total N·s",
    "Sustained N",
    "Peak N",
    "Peak at",
    ">{horse.sustained_limit_n} N",
    ">{horse.peak_limit_n} N",
  ]

  var lines = columns(headings, days.map(day => workload_row(day)))
  allowed = 1m * horse.daily_pulling_min
  for day in days {
    if day.pulling > allowed {
      lines.push(
        "! {day.date}: pulled for {overload(day.pulling - allowed)} more than a day's limit."
      )
    }
  }

  section(title, lines)
}

fn workload_row(day: Day) -> List<Text> {
  [
    "{day.date}",
    "{day.pull_count}",
    length(day.pulling),
    length(day.resting),
    "{day.total.to_int(:half_up)}",
    if day.sustained is some(force) { "{force}" } else { "-" },
    "{day.highest.force}",
    clock(day.highest.at),
    overload(day.over_sustained_limit),
    overload(day.over_peak_limit),
  ]
}
