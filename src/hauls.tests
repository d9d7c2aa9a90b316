import ./matcher { Matches }
import ./samples { matched, noted }

test "a haul's longer pulls count for more, and its hardest start counts" {
  steps = [(5, 0), (3, 2000), (18, 1000), (20, 0), (3, 2400), (6, 1400), (5, 0)]
  haul = matched([noted("08:00", "08:01")], steps).hauls[0]
  expect (haul.pulling, haul.sustained_force, haul.starting_force) == (30s, 1100, 2400)
}

test "a long pull that's harder than its haul's average stands in for it" {
  steps = [(5, 0), (3, 2000), (30, 1000), (20, 0), (3, 2400), (10, 1400), (5, 0)]
  haul = matched([noted("08:00", "08:01")], steps).hauls[0]
  expect (haul.pulling, haul.sustained_force, haul.starting_force) == (46s, 1400, 2400)
}

test "a long pull counts at its mean until it has 5 s of sustained effort" {
  (seconds, force) = each((3, 1231), (7, 1412), (8, 2000))
  steps = [(5, 0), (10, 1000), (seconds, 2000), (5, 0), (30, 300), (5, 0)]
  expect matched([noted("08:00", "08:01")], steps).hauls[0].sustained_force == force
}

test "a haul that wasn't properly measured is left out, with the reason" {
  note = noted("08:00", "08:01")
  brief = LeftOutHaul {
    note,
    flaw: :too_short,
    pulling: 3s,
    sustained_force: none,
    highest_force: 900,
  }

  steady = LeftOutHaul { ..brief, sustained_force: 900 }
  cases: List<(List<(Int, Int)>, LeftOutHaul)> = [
    ([(60, 0)], LeftOutHaul { ..brief, flaw: :no_pulls, pulling: 0s, highest_force: none }),
    ([(5, 0), (30, 900)], LeftOutHaul { ..steady, flaw: :cut_off, pulling: 30s }),
    ([(5, 0), (3, 900), (5, 0)], brief),
    ([(5, 0), (2, 900), (2, 0), (2, 900), (5, 0)], LeftOutHaul { ..brief, pulling: 6s }),
    ([(5, 0), (7, 900), (5, 0)], LeftOutHaul { ..steady, pulling: 7s }),
    ([(5, 0), (9, 900), (5, 0)], LeftOutHaul { ..steady, flaw: :too_quick, pulling: 9s }),
    (
      [(5, 0), (20, 300), (1, 3300), (6, 900), (5, 0)],
      LeftOutHaul { ..brief, pulling: 27s, sustained_force: 545, highest_force: 3300 },
    ),
  ]

  for (steps, wanted) in cases {
    expect matched([note], steps) == Matches { left_out: [wanted] }
  }
}

test "a haul that the gauge mostly missed gets the first reason that applies" {
  cases: List<(Flaw, List<(Int, Int)>)> = [
    (:no_pulls, [(60, 0)]),
    (:cut_off, [(5, 0), (3, 900)]),
    (:gauge_off, [(5, 0), (3, 900), (5, 0)]),
    (:gauge_off, [(5, 0), (9, 900), (5, 0)]),
  ]

  for (flaw, steps) in cases {
    found = matched([noted("08:00", "08:04")], steps).left_out
    expect found.map(haul => (haul.note.line, haul.flaw)) == [(2, flaw)]
  }
}
