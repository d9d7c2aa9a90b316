import ./samples { matched, noted }

fn haul_of(steps: List<(Int, Int)>) -> Haul {
  matched([noted("08:00", "08:01")], [(5, 0)] + steps + [(5, 0)]).hauls[0]
}

// A haul of 100 s, which starts hard and is jerked after `second` of them.
fn snagged_at(second: Int, force: Int = 2500) -> Haul {
  haul_of([(1, 2000), (second - 1, 1000), (1, force), (99 - second, 1000)])
}

fn clean(count: Size) -> List<Haul> { List.filled(count, haul_of([(100, 1000)])) }

fn spots(past: [Haul]) -> List<Spot> {
  trails = ["Brook", "Ridge"].map(name => Trail { name, length_m: 200, ground: "dry" })
  likely_spots(trails, past)
}

test "nearby jerks from several hauls are one spot, and a lone jerk is none" {
  expect spots([snagged_at(38), snagged_at(80), snagged_at(43, force: 2900), snagged_at(40)])
    == [Spot { trail: "Ridge", meters: 80, snagged_hauls: 3, haul_count: 4, worst_force: 2900 }]
  expect spots([snagged_at(38), snagged_at(44)]).is_empty()
}

test "spots are listed in the order that the horse meets them" {
  past = [70, 70, 70, 20, 20].map(second => snagged_at(second))
  expect spots(past).map(spot => spot.meters) == [40, 140]
}

test "two jerks in one haul don't make a spot" {
  twice = haul_of([(1, 2000), (39, 1000), (1, 2500), (3, 1000), (1, 2500), (55, 1000)])
  expect twice.jerks.size == 2
  expect spots([twice]).is_empty()
}

test "a breather doesn't move a spot, and starting again isn't a jerk" {
  paused = haul_of([(20, 1000), (60, 0), (2, 2800), (18, 1000), (1, 2500), (59, 1000)])
  expect spots([paused, paused]).map(spot => spot.meters) == [80]
}

test "a spot is forgotten once enough hauls have passed it" {
  expect spots(List.filled(2, snagged_at(40)) + clean(6)).size == 1
  expect spots(List.filled(2, snagged_at(40)) + clean(7)).is_empty()
  expect spots(List.filled(30, snagged_at(40)) + clean(12)).is_empty()
}
