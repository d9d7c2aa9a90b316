import cli
import io
import system
import time
import ./diary
import ./mistake { Mistake }
import ./pull_list
import ./report

// Prints a logging horse's daily workload, likely snags and a plan for tomorrow's loads.
data Options {
  folder: cli.File,   // the folder with your limits, notes and readings
  pulls: time.Date?,  // list that day's pulls and rests instead
}

Options is cli.Cli { folder as "DIARY", pulls as "--pulls YYYY-MM-DD" }

fn report_error(exit_code: u8, message: Str) -> u8 {
  io.report(exit_code, "horse-diary: {system.unquoted_line(message)}")
}

fn write_text(folder: Path, only_day: time.Date?) -> Text {
  match only_day {
    some(date) => {
      (day_pulls, horse) = diary.load_pulls(folder, date)
      pull_list.write(day_pulls, date, shows_stretches: horse.stretch_s is not none)
    }
    none => report.write(diary.load(folder))
  }
}

fn main() -> u8 {
  options = cli.read<Options>("horse-diary") catch e { return cli.report(e) }
  text = write_text(options.folder.path(), options.pulls) catch failure {
    return match failure {
      Mistake(found) => report_error(1, found.message)
      io.Error(e) => report_error(2, e.unquoted())
    }
  }

  io.with_stdout(add => add(text)) catch e {
    return report_error(3, "the output is incomplete: {e.unquoted()}")
  }

  0
}
