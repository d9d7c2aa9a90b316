import ./samples { noted, recorded_pulls }

fn matched(haul_notes: [HaulNote], stretches: [(Int, Int)]) -> Matches {
  match_up(haul_notes, recorded_pulls("2027-01-06 08:00:00", stretches))
}

test "a haul's longer pulls count for more, and its hardest start counts" {
  stretches = [(5, 0), (3, 2000), (30, 1000), (20, 0), (3, 2400), (10, 1400), (5, 0)]
  haul = matched([noted("08:00", "08:01")], stretches).hauls[0]
  expect (haul.pulling, haul.sustained_force, haul.starting_force) == (46s, 1100, 2400)
}

// Pulls start at 08:00:50, 08:01:50 and 08:02:50.
const three_pulls = [(50, 0), (10, 900), (50, 0), (10, 900), (50, 0), (10, 900), (5, 0)]

fn pull_counts(haul_notes: [HaulNote]) -> List<Int> {
  matched(haul_notes, three_pulls).hauls.map(haul => haul.pulls.size)
}

test "a haul takes in its last minute, but no pull is in two hauls" {
  expect pull_counts([noted("08:00", "08:01")]) == [2]
  expect pull_counts([noted("08:01", "08:01")]) == [1]
  expect pull_counts([noted("08:00", "08:01"), noted("08:01", "08:02")]) == [1, 2]
}

test "a haul that wasn't properly measured is set aside, with the reason" {
  cases: List<(Flaw, List<(Int, Int)>)> = [
    (:no_pulls, [(60, 0)]),
    (:cut_off, [(5, 0), (30, 900)]),
    (:too_short, [(5, 0), (3, 900), (5, 0)]),
    (:too_short, [(5, 0), (7, 900), (5, 0)]),
    (:too_short, [(5, 0), (20, 300), (1, 3300), (6, 900), (5, 0)]),
  ]

  for (flaw, stretches) in cases {
    expect matched([noted("08:00", "08:01")], stretches)
      == Matches { unused: [Unused { line: 2, flaw }] }
  }
}
