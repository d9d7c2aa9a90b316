import ./samples { matched, noted }

fn haul_of(steps: List<(Int, Int)>) -> Haul {
  matched([noted("08:00", "08:01")], [(5, 0)] + steps + [(5, 0)], stretch_s: 10).hauls[0]
}

test "a haul shows a climb at just 125% of its total over its pulling time, slack and all" {
  // With a start of 3250 N, that's 40,000 N·s in 40 s.
  start = each(3250, 3251)
  haul = haul_of([(1, start), (10, 900), (2, 0), (16, 900), (1, 850), (10, 1250)])
  expect haul.ascent?.force == if start == 3250 { 1250 } else { none }
}

test "of two pulls' stretches with one force, the first counts, and rests don't move the foot" {
  second = each(2000, 2001)
  first_pull: List<(Int, Int)> = [(1, 2000), (19, 700), (9, 2000), (1, 1999)]
  haul = haul_of(first_pull + [(30, 0), (1, 2000), (19, 700), (10, second)])
  expect haul.ascent
    == Ascent { pulled_before: if second == 2000 { 18.5s } else { 48.5s }, force: second }
}

// A haul of 100 s, which comes to the foot of a climb half a second before `second`.
fn climbing_at(second: Int, force: Int = 2000) -> Haul {
  haul_of([(1, 2000), (second, 700), (10, force), (89 - second, 700)])
}

fn flat(count: Size) -> List<Haul> { List.filled(count, haul_of([(100, 2900)])) }

fn found_in(past: [Haul]) -> List<Climb> {
  likely(["Brook", "Ridge"].map(name => Trail { name, length_m: 199, ground: "mud" }), past)
}

test "a climb is at the lower median, rounded down, and its worst is from hauls that show it" {
  past = [climbing_at(70), climbing_at(20, force: 2200), climbing_at(50), climbing_at(30)]
  expect found_in(past + flat(1))
    == [Climb { trail: "Ridge", meters: 58, shown_hauls: 4, haul_count: 5, worst_force: 2200 }]
  expect found_in(past[..3]).map(climb => climb.meters) == [98]
}

test "a climb takes two of the last five hauls" {
  twice = List.filled(2, climbing_at(40))
  expect found_in(twice[..1]).is_empty()
  expect found_in(twice + flat(3)).size == 1
  expect found_in(twice + flat(4)).is_empty()
}
