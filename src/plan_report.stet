// The sections of the report that are about tomorrow.
import ./layout { columns, hours_and_minutes, length, section }
import ./limits { Limits, MinuteOfDay }
import ./loads { Load }
import ./notes { WaitingLog }
import ./plan { Plan, TrailPlan }

pub fn sections(tomorrow: Plan, horse: Limits) -> List<Text> {
  [loads_section(tomorrow, horse), postponed_section(tomorrow), too_heavy_section(tomorrow, horse)]
}

fn loads_section(tomorrow: Plan, horse: Limits) -> Text {
  var lines = List<Text>()
  for part in tomorrow.trails {
    lines.append(trail_lines(part, horse))
    lines.push("")
  }

  load_count = tomorrow.trails.sum(part => part.loading.loads.size).with_noun("load", "loads")
  pulling = length(1s * tomorrow.pulling_s)
  working = length(1s * tomorrow.working_s)
  lines.push("In all: {load_count}, {pulling} of pulling, {working} with rests and walking back.")
  if horse.start_time is some(start)
      and tomorrow.trails.any(part => not part.loading.loads.is_empty()) {
    lines.push("Done at {time_after(start, tomorrow.elapsed_s)}.")
  }

  section("PLAN FOR TOMORROW", lines)
}

fn trail_lines(part: TrailPlan, horse: Limits) -> List<Text> {
  TrailPlan { trail, prediction, pace, loading, .. } = part
  drag = prediction.drag
  var lines: List<Text> = [
    "{trail.name} ({trail.length_m} m, {trail.ground})",
    "  Drag: {drag.sustained} N per tonne, {drag.starting} to start ({prediction.basis.description}).",
    "  Load up to {loads.max_kilograms(drag, horse)} kg. Expect {length(1s * pace.pulling_s)} of pulling.",
  ]

  if part.is_changed_by_left_out_hauls(horse) {
    lines.push("  This allows for a harder or slower haul that's left out above.")
  }

  breather = length(1s * pace.breather_s)
  if pace.climb_stop_m is some(meters) {
    lines.push("  Stop for {breather} before the climb, about {meters} m from the hitch.")
  }

  if pace.usual_stops() > 0 {
    stops = pace.usual_stops().with_noun("stop", "stops")
    interval = length(1s * horse.longest_pull_s)
    lines.push("  Stop for {breather} after each {interval} of pulling ({stops}).")
  }

  lines.push("  Rest for {length(1s * pace.rest_s)} after each load.")
  if loading.loads.is_empty() { return lines }

  var headings: List<Text> = ["Load", "Logs", "kg", "Sustained N", "Start N"]
  var rows =
    List.filled_by(loading.loads.size, index => load_row(index + 1, loading.loads[index], part))
  if horse.start_time is some(start) {
    headings.push("Set off")
    for index, edit row in rows { row.push(time_after(start, part.sets_off_s(index, horse))) }
  }

  lines + columns(headings, rows, text_columns: 2).map(line => "    {line}")
}

// With `start_time`, the plan's times are whole minutes, so nothing is rounded here.
fn time_after(start: MinuteOfDay, seconds: Int) -> Text { hours_and_minutes(start + seconds / 60) }

fn load_row(number: Int, load: Load, part: TrailPlan) -> List<Text> {
  drag = part.prediction.drag
  [
    "{number}",
    load.logs.map(log => log.label).join(" + "),
    "{load.kilograms}",
    "{(load.kilograms * drag.sustained).ceil_div(1000)}",
    "{(load.kilograms * drag.starting).ceil_div(1000)}",
  ]
}

fn postponed_section(tomorrow: Plan) -> Text {
  rows = tomorrow.trails.flat_map(part => part.loading.postponed.map(log => log_row(log)))
  log_section("LEFT FOR ANOTHER DAY", ["Trail", "Log", "kg"], rows)
}

fn too_heavy_section(tomorrow: Plan, horse: Limits) -> Text {
  rows = tomorrow.trails.flat_map(part => {
    limit: List<Text> = ["{loads.max_kilograms(part.prediction.drag, horse)}"]
    part.loading.too_heavy.map(log => log_row(log) + limit)
  })

  log_section("TOO HEAVY FOR THE HORSE", ["Trail", "Log", "kg", "Limit kg"], rows)
}

fn log_row(log: WaitingLog) -> List<Text> { [log.trail, log.label, "{log.kilograms}"] }

fn log_section(title: Str, take headings: List<Text>, take rows: List<List<Text>>) -> Text {
  if rows.is_empty() { return section(title, ["None."]) }
  section(title, columns(headings, rows, text_columns: 2))
}
