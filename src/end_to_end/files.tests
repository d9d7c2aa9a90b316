// Reading horse.txt and the recordings, and refusing their mistakes.
import sim
import server/scenarios { run_command, write_file }
import ../main {
  printed, record_readings, record_steps, record_two_days, refusal, with_diary, write_hauls,
  write_horse, write_trails, write_waiting,
}
import ../samples { owners_limits, sample_limits }

test "a failure names its file, and prints no report" with scenarios {
  with_diary(sample_limits, () => {
    expect run_command("elsewhere") == refusal(2, "elsewhere/horse.txt: no such file or folder")
    write_file("diary/readings/a", "2027-01-06 08:00 10 Hz\n5\nERR\n")
    expect run_command("diary")
      == refusal(1, "readings/a: line 3: expected whole newtons, from -32768 to 32767")
    write_horse("")
    expect run_command("diary") == refusal(1, "horse.txt: sustained_limit_n isn't set")
  })
}

test "a damaged file gives a report or one line of complaint" (position: u16, byte: u8?)
    with scenarios {
  with_diary(sample_limits, () => {
    record_steps("a", "2027-01-06 08:00:00", rate: 10, [(3, 0), (9, 1000), (3, 0)])
    write_hauls(["2027-01-06,08:00,08:01,Ridge,dry,fir,4.5,30"])
    write_waiting(["A,Ridge,900,4,30"])
    path =
      "diary/{sim.one_of(["horse.txt", "trails.csv", "hauls.csv", "waiting.csv", "readings/a"])}"
    var contents = scenarios.read_file_bytes(path) else panic("it has just been written")
    at = Int(position) % contents.size
    if byte is some(changed) { contents[at] = changed } else { contents.truncate(at) }
    write_file(path, contents)

    result = run_command("diary")
    if result.stdout.is_empty() {
      expect (result.exit_code, result.stderr.lines().size) == (1, 1)
    } else {
      expect (result.exit_code, result.stderr) == (0, "")
    }
  })
}

test "a stretch that's too short is refused" with scenarios {
  with_diary("{owners_limits}stretch_s = 4", () => {
    expect run_command(each("diary", "diary --pulls 2027-01-05"))
      == refusal(1, "horse.txt: line 9: stretch_s must be a whole number from 5 to 60")
  })
}

test "a wrong start time is refused" with scenarios {
  with_diary("{owners_limits}start_time = {each("24:00", "07:30:00")}", () => {
    expect run_command(each("diary", "diary --pulls 2027-01-05"))
      == refusal(1, "horse.txt: line 9: start_time must be hours and minutes, from 00:00 to 23:59")
  })
}

test "a line may be longer than a piece of its file, and a recording may be empty" with scenarios {
  with_diary(sample_limits, () => {
    spaces = " ".repeat(300_000)
    write_file("diary/readings/a", "2027-01-06 08:00 1 Hz{spaces}\n900\n{spaces}{spaces}700\n800")
    write_file("diary/readings/b", "2027-01-07 08:00 1 Hz{each("", "\n")}")
    expect printed("diary --pulls 2027-01-06").contains("08:00:00       3s   2400.000")
    write_file("diary/readings/b", "")
    expect run_command("diary").stderr.starts_with("horse-diary: readings/b: line 1: expected")
  })
}

test "recordings may touch, but not overlap" with scenarios {
  with_diary(sample_limits, () => {
    record_steps("a", "2027-01-06 08:00:00", rate: 10, [(60, 900)])
    record_steps("b", "2027-01-06 08:01:00", rate: 10, [(60, 900)])
    expect run_command("diary").exit_code == 0
    record_steps("copy", "2027-01-06 08:01:{each("00", "59")}", rate: 10, [(60, 900)])
    expect run_command("diary") == refusal(1, "readings/copy: it starts before readings/b ends")
  })
}

test "recordings that share even one reading's time are refused" with scenarios {
  with_diary(sample_limits, () => {
    record_readings("a", "2027-01-06 08:00:00", rate: 1000, List.filled(1001, i16(0)))
    record_readings("b", "2027-01-06 08:00:01", rate: 1000, [900])
    expect run_command("diary") == refusal(1, "readings/b: it starts before readings/a ends")
  })
}

test "recordings that overlap only in slack are refused" with scenarios {
  with_diary(owners_limits, () => {
    write_trails(["Culmea,40,mud"])
    record_steps("a", "2027-01-05 08:00:00", rate: 1, [(3, 0), (1, 2000), (19, 1000), (3, 0)])
    record_steps("b", "2027-01-05 08:00:25", rate: 1, [(3, 0), (5, 900), (3, 0)])
    expect run_command("diary") == refusal(1, "readings/b: it starts before readings/a ends")
  })
}

test "--pulls refuses a mistake in another day's recording" with scenarios {
  with_diary(sample_limits, () => {
    record_two_days()
    lines = "1200\n".repeat(100)
    write_file("diary/readings/d", "2027-01-04 08:00 10 Hz\n{lines}{each("32768", "1-2")}\n{lines}")
    expect run_command("diary --pulls 2027-01-06")
      == refusal(1, "readings/d: line 102: expected whole newtons, from -32768 to 32767")
    record_steps("d", "2027-01-05 08:59:00", rate: 10, [(61, 900)])
    expect run_command("diary --pulls 2027-01-06")
      == refusal(1, "readings/c: it starts before readings/d ends")
  })
}
