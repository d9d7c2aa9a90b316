// Lists one day's pulls and rests, for --pulls.
import time
import ./layout { clock, columns, length, overload, section }
import ./pulls { Pull }

pub fn write(day_pulls: [Pull], date: time.Date, shows_stretches: Bool) -> Text {
  title = "PULLS ON {date}"
  if day_pulls.is_empty() { return section(title, ["No pulls were recorded."]) }

  var headings: List<Text> = ["Start", "Pulling", "Total N·s", "Start N", "at", "Sustained N"]
  if shows_stretches { headings.append(["Stretch N", "at"]) }
  headings.append(["Peak N", "at", ">Sustained", ">Peak", "Rest"])

  rows = List.filled_by(day_pulls.size, index => {
    row(day_pulls[index], day_pulls.get(index + 1)?.start, shows_stretches)
  })

  section(title, columns(headings, rows))
}

fn row(pull: Pull, next_start: Moment?, shows_stretches: Bool) -> List<Text> {
  var cells: List<Text> = [
    clock(pull.start),
    length(pull.duration()),
    "{pull.total}",
    "{pull.starting_peak.force}",
    offset(pull.starting_peak.at - pull.start),
    if pull.sustained is some(effort) { "{effort.force}" } else { "-" },
  ]

  if shows_stretches { cells.append(stretch_cells(pull)) }
  cells + [
    "{pull.highest.force}",
    offset(pull.highest.at - pull.start),
    overload(pull.over_sustained_limit),
    overload(pull.over_peak_limit),
    if next_start is some(start) { length(start - pull.end) } else { "-" },
  ]
}

fn stretch_cells(pull: Pull) -> List<Text> {
  stretch = pull.hardest_stretch else return ["-", "-"]
  ["{stretch.force}", offset(stretch.at - pull.start)]
}

fn offset(since_start: Duration) -> Text {
  "+{since_start.seconds()}.{(since_start.ms() % 1000).zero_pad(3)}s"
}
