// Reading the CSV files, however they were typed.
import sim
import server/scenarios { run_command, write_file }
import ../main {
  hauls_header, printed, record_steps, record_two_days, refusal, waiting_header, with_diary,
  write_hauls, write_trails, write_waiting,
}
import ../samples { owners_limits, sample_limits }

test "hauls.csv means the same however it's written" with scenarios {
  with_diary(sample_limits, () => {
    record_two_days()
    wanted = printed("diary")
    written = scenarios.read_file("diary/hauls.csv") else panic("it has just been written")
    text = written.trim_end()
    write_file(
      "diary/hauls.csv",
      each(
        text.replace("Ridge", "\"Ridge\""),
        text.replace("date", "Date"),
        "\u{feff}{text}\n".replace("\n", "\r\n"),
      ),
    )
    expect printed("diary") == wanted
    write_file("diary/hauls.csv", "{text}\r")
    expect run_command("diary").exit_code == 1
  })
}

test "a load's rows may be apart, with semicolons and Romanian names for the wood" with scenarios {
  with_diary(owners_limits, () => {
    write_trails(["Culmea,40,mud"])
    write_waiting(["A,Culmea,stejar,4,26", "B,Culmea,Mesteacăn,4,30"])
    write_file(
      "diary/hauls.csv",
      """
        date;from;to;trail;ground;wood;length_m;diameter_cm
        2027-01-05;9:00;9:01;Culmea;mud;fag;3;20
        2027-01-05;8:00;8:01;Culmea;mud;molid;4;30
        2027-01-05;9:00;9:01;culmea;MUD;620;4,5;25

        """,
    )
    record_steps("a", "2027-01-05 08:00:00", rate: 1, [(3, 0), (1, 1600), (39, 800), (3, 0)])
    record_steps("b", "2027-01-05 09:00:00", rate: 1, [(3, 0), (1, 2200), (39, 1400), (3, 0)])
    expect printed("diary") == """
      DAILY WORKLOAD
        Day         Pulls  Pulling  Resting  Total N·s  Sustained N  Peak N   Peak at  >1500 N  >3200 N
        2027-01-05      2    1m20s   59m20s      89600         1100    2200  09:00:03     2.0s        -

      TRAIL DRAG (N per tonne, in the last 5 hauls)
        Trail   Ground  Hauls  Usual  Hardest  Hardest start
        Culmea  mud         2   5810     5810           9129

      LIKELY SNAGS
        None found.

      PLAN FOR TOMORROW
        Culmea (40 m, mud)
          Drag: 5810 N per tonne, 9129 to start (measured).
          Load up to 258 kg. Expect 40s of pulling.
          Rest for 4m00s after each load.
            Load  Logs   kg  Sustained N  Start N
            1     A     245         1424     2237

        In all: 1 load, 40s of pulling, 5m20s with rests and walking back.

      LEFT FOR ANOTHER DAY
        None.

      TOO HEAVY FOR THE HORSE
        Trail   Log   kg  Limit kg
        Culmea  B    269       258

      """
  })
}

test "--pulls refuses the same hauls.csv files as the report does" (rows: List<(u8, u8)>)
    with scenarios {
  with_diary(sample_limits, () => {
    var times =
      rows.first_items(5).map(((from, minutes)) => (10 + from % 12, 10 + from % 12 + minutes % 4))
    if sim.one_of([true, false]) { times.sort() }
    write_hauls(times.map(((from, to)) => "2027-01-06,08:{from},08:{to},Ridge,dry,fir,4,30"))
    expect run_command("diary --pulls 2027-01-06").stderr == run_command("diary").stderr
  })
}

test "--pulls accepts hauls that aren't in order of time" with scenarios {
  with_diary(owners_limits, () => {
    write_trails(["Culmea,40,mud"])
    write_hauls([
      "2027-01-05,09:00,09:02,Culmea,mud,spruce,4,30",
      "2027-01-05,10:00,10:02,Culmea,mud,spruce,4,30",
      "2027-01-05,08:00,08:02,Culmea,mud,spruce,4,30",
    ])
    record_steps("a", "2027-01-05 08:00:00", rate: 1, [(3, 0), (1, 2000), (19, 1000), (3, 0)])
    expect printed("diary --pulls 2027-01-05") == """
      PULLS ON 2027-01-05
        Start     Pulling  Total N·s  Start N       at  Sustained N  Peak N       at  >Sustained  >Peak  Rest
        08:00:03      20s  21000.000     2000  +0.000s         1000    2000  +0.000s        1.0s      -     -

      """
  })
}

test "--pulls refuses hauls that overlap, though their rows are apart" with scenarios {
  with_diary(owners_limits, () => {
    write_trails(["Culmea,40,mud"])
    write_hauls([
      "2027-01-05,09:00,09:02,Culmea,mud,spruce,4,30",
      "2027-01-05,10:00,10:02,Culmea,mud,spruce,4,30",
      "2027-01-05,09:01,09:03,Culmea,mud,spruce,4,30",
    ])
    record_steps("a", "2027-01-05 08:00:00", rate: 1, [(3, 0), (1, 2000), (19, 1000), (3, 0)])
    expect run_command("diary --pulls 2027-01-05")
      == refusal(1, "hauls.csv: line 4: this overlaps a different haul, on line 2")
  })
}

test "empty rows above and below a header don't stop the report" with scenarios {
  with_diary(owners_limits, () => {
    write_file("diary/trails.csv", ";;\ntrail,length_m,ground\nCulmea,60,mud\n \n")
    write_file(
      "diary/hauls.csv",
      ",,,,,,,\n{hauls_header}\n2027-01-05,07:00,07:02,Culmea,mud,spruce,4,30\n"
        + ",,\n\t\n2027-01-05,08:00,08:02,Culmea,mud,spruce,4,30\n \n",
    )
    write_file(
      "diary/waiting.csv",
      ";;;;\n \nlog;trail;wood;length_m;diameter_cm;note\n"
        + "A;Culmea;spruce;4,5;30;\"wet; 12\"\" stump\"\n;\n",
    )
    record_steps("a", "2027-01-05 07:00:00", rate: 1, [(3, 0), (60, 800), (57, 0)])
    expect printed("diary") == """
      DAILY WORKLOAD
        Day         Pulls  Pulling  Resting  Total N·s  Sustained N  Peak N   Peak at  >1500 N  >3200 N
        2027-01-05      1    1m00s       0s      48000          800     800  07:00:03        -        -

      TRAIL DRAG (N per tonne, in the last 5 hauls)
        Trail   Ground  Hauls  Usual  Hardest  Hardest start
        Culmea  mud         1   3320     3320           3320
        ! The haul on line 6 of hauls.csv is left out: no pulls were recorded at that time.

      LIKELY SNAGS
        None found.

      PLAN FOR TOMORROW
        Culmea (60 m, mud)
          Drag: 3320 N per tonne, 3320 to start (measured).
          Load up to 451 kg. Expect 1m00s of pulling.
          Rest for 4m00s after each load.
            Load  Logs   kg  Sustained N  Start N
            1     A     271          900      900

        In all: 1 load, 1m00s of pulling, 6m00s with rests and walking back.

      LEFT FOR ANOTHER DAY
        None.

      TOO HEAVY FOR THE HORSE
        None.

      """
  })
}

test "ș and ț are the same letters with a cedilla, but other accents matter" with scenarios {
  with_diary(owners_limits, () => {
    write_trails(["Şaua,60,ÎNGHEŢAT"])
    write_hauls([
      "2027-01-05,07:00,07:02,Șaua,înghețat,spruce,4,30",
      "2027-01-05,08:00,08:02,şaua,îngheţat,spruce,4,30",
      "2027-01-05,09:00,09:02,S\u{327}aua,înghet\u{327}at,spruce,4,30",
      "2027-01-05,10:00,10:02,Şaua,inghetat,spruce,4,30",
    ])
    write_waiting(["Ţ1,Șaua,spruce,4,30", "ț2,şaua,spruce,4,22"])
    record_steps("a", "2027-01-05 07:00:00", rate: 1, [(3, 0), (60, 800), (57, 0)])
    record_steps("b", "2027-01-05 08:00:00", rate: 1, [(3, 0), (60, 2500), (57, 0)])
    record_steps("c", "2027-01-05 09:00:00", rate: 1, [(3, 0), (60, 1000), (57, 0)])
    record_steps("d", "2027-01-05 10:00:00", rate: 1, [(3, 0), (60, 3000), (57, 0)])
    expect printed("diary") == """
      DAILY WORKLOAD
        Day         Pulls  Pulling   Resting  Total N·s  Sustained N  Peak N   Peak at  >1500 N  >3200 N
        2027-01-05      4    4m00s  2h57m00s     438000         1825    3000  10:00:03    2m00s        -

      TRAIL DRAG (N per tonne, in the last 5 hauls)
        Trail  Ground    Hauls  Usual  Hardest  Hardest start
        Şaua   inghetat      1  12449    12449          12449
        Şaua   înghețat      3   4150    10374          10374

      LIKELY SNAGS
        None found.

      PLAN FOR TOMORROW
        Şaua (60 m, înghețat)
          Drag: 10374 N per tonne, 10374 to start (measured).
          Load up to 144 kg. Expect 1m00s of pulling.
          Rest for 4m00s after each load.
            Load  Logs   kg  Sustained N  Start N
            1     ț2    130         1349     1349

        In all: 1 load, 1m00s of pulling, 6m00s with rests and walking back.

      LEFT FOR ANOTHER DAY
        None.

      TOO HEAVY FOR THE HORSE
        Trail  Log   kg  Limit kg
        Şaua   Ţ1   241       144

      """
  })
}

const stray_quote = "a quote isn't closed before a line break. Look for a stray quote"

test "ditto marks don't lose a waiting log" with scenarios {
  with_diary(sample_limits, () => {
    write_file(
      "diary/waiting.csv",
      """
        {waiting_header},note
        A,Ridge,spruce,4,30,"wet, by the stream"
        B,Ridge,spruce,4,30,"
        C,Ridge,spruce,4,30,"

        """,
    )
    expect run_command("diary") == refusal(1, "waiting.csv: line 3: {stray_quote}")
  })
}

test "ditto marks don't lose a haul" with scenarios {
  with_diary(sample_limits, () => {
    write_file(
      "diary/hauls.csv",
      """
        {hauls_header},note
        2027-01-05,07:00,07:02,Ridge,mud,spruce,4,30,"
        2027-01-05,08:00,08:02,Ridge,mud,spruce,4,30,"

        """,
    )
    expect run_command(each("diary", "diary --pulls 2027-01-05"))
      == refusal(1, "hauls.csv: line 2: {stray_quote}")
  })
}
