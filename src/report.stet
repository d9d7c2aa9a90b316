// The report that the command prints.
import ./climbs { Climb }
import ./diary { Diary }
import ./drag { Lesson }
import ./layout { clock, columns, length, overload, section }
import ./left_out_hauls
import ./limits { Limits }
import ./matcher { Matches }
import ./plan
import ./plan_report
import ./snags { Spot }
import ./workload { Day }

pub fn write(loaded: Diary) -> Text {
  claim before plan_report.sections(tomorrow, horse) {
    horse == loaded.limits
      and plan.make(loaded.trails, loaded.waiting, _, _, _, horse) returned tomorrow
      and every part in tomorrow.trails {
        part.heeds_recent_hauls(loaded.matches.hauls, horse)
          and part.heeds_left_out_hauls(loaded.matches.left_out, loaded.matches.hauls, horse)
      }
  }

  matches = loaded.matches
  lessons = drag.learn(matches.hauls, matches.dropped)
  var sections: List<Text> = [
    workload_section(loaded.days, loaded.limits),
    drag_section(lessons, matches),
    snag_section(snags.likely_spots(loaded.trails, matches.hauls)),
  ]

  likely_climbs = climbs.likely(loaded.trails, matches.hauls)
  if loaded.limits.stretch_s is not none { sections.push(climb_section(likely_climbs)) }

  recent = left_out_hauls.recent(matches.left_out, matches.hauls)
  tomorrow = plan.make(loaded.trails, loaded.waiting, lessons, recent, likely_climbs, loaded.limits)
  prove every part in tomorrow.trails { part.heeds_recent_hauls(matches.hauls, loaded.limits) } by {
    plan.plan_heeds_recent_hauls(part, matches.hauls, lessons, loaded.limits)
  }

  // The plan was given only the recent ones, and no others count.
  prove every part in tomorrow.trails {
    part.heeds_left_out_hauls(matches.left_out, matches.hauls, loaded.limits)
  } by {
    plan.plan_heeds_left_out_hauls(
      part, matches.left_out, recent, matches.hauls, lessons, loaded.limits,
    )
  }

  sections.append(plan_report.sections(tomorrow, loaded.limits))
  sections.join("\n")
}

fn workload_section(days: [Day], horse: Limits) -> Text {
  title = "DAILY WORKLOAD"
  if days.is_empty() { return section(title, ["No pulls have been recorded yet."]) }

  headings: List<Text> = [
    "Day",
    "Pulls",
    "Pulling",
    "Resting",
    "Total N·s",
    "Sustained N",
    "Peak N",
    "Peak at",
    ">{horse.sustained_limit_n} N",
    ">{horse.peak_limit_n} N",
  ]

  var lines = columns(headings, days.map(day => workload_row(day)))
  allowed = 1m * horse.daily_pulling_min
  for day in days {
    if day.pulling > allowed {
      lines.push(
        "! {day.date}: pulled for {overload(day.pulling - allowed)} more than a day's limit."
      )
    }
  }

  section(title, lines)
}

fn workload_row(day: Day) -> List<Text> {
  [
    "{day.date}",
    "{day.pull_count}",
    length(day.pulling),
    length(day.resting()),
    "{day.total.to_int(:half_up)}",
    if day.efforts.mean_force() is some(force) { "{force}" } else { "-" },
    "{day.highest.force}",
    clock(day.highest.at),
    overload(day.over_sustained_limit),
    overload(day.over_peak_limit),
  ]
}

fn drag_section(lessons: [Lesson], matches: Matches) -> Text {
  headings: List<Text> = ["Trail", "Ground", "Hauls", "Usual", "Hardest", "Hardest start"]
  var lines: List<Text> = if lessons.is_empty() {
    ["No hauls have been measured yet."]
  } else {
    columns(headings, lessons.map(lesson => drag_row(lesson)), text_columns: 2)
  }

  lines.reserve(matches.left_out.size)
  for haul in matches.left_out {
    line = haul.note.line
    lines.push("! The haul on line {line} of hauls.csv is left out: {haul.flaw.explanation}.")
  }

  for line in matches.noted_late {
    lines.push(
      "! The haul on line {line} of hauls.csv misses a pull that was already under way. Check its times."
    )
  }

  section("TRAIL DRAG (N per tonne, in the last {drag.recent_hauls} hauls)", lines)
}

fn drag_row(lesson: Lesson) -> List<Text> {
  [
    lesson.trail,
    lesson.ground,
    "{lesson.haul_count}",
    "{lesson.usual}",
    "{lesson.hardest.sustained}",
    "{lesson.hardest.starting}",
  ]
}

fn snag_section(spots: [Spot]) -> Text {
  title = "LIKELY SNAGS"
  if spots.is_empty() { return section(title, ["None found."]) }
  headings: List<Text> = ["Trail", "From the hitch", "Hauls snagged", "Worst N"]
  section(title, columns(headings, spots.map(spot => snag_row(spot))))
}

fn snag_row(spot: Spot) -> List<Text> {
  [
    spot.trail,
    "about {spot.meters} m",
    "{spot.snagged_hauls} of {spot.haul_count}",
    "{spot.worst_force}",
  ]
}

fn climb_section(likely: [Climb]) -> Text {
  title = "LIKELY CLIMBS"
  if likely.is_empty() { return section(title, ["None found."]) }
  headings: List<Text> = ["Trail", "From the hitch", "Hauls", "Worst N"]
  section(title, columns(headings, likely.map(climb => climb_row(climb))))
}

fn climb_row(climb: Climb) -> List<Text> {
  [
    climb.trail,
    "about {climb.meters} m",
    "{climb.shown_hauls} of {climb.haul_count}",
    "{climb.worst_force}",
  ]
}
