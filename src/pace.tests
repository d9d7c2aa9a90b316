import ./samples { horse }

test "a short haul gets the shortest rest, and no breather at its very end" {
  expect for_trail(60, none, horse())
    == Pace { pulling_s: 60, breather_count: 0, breather_s: 20, rest_s: 120, walk_back_s: 60 }
}

test "a slow haul gets more breathers and a longer rest, rounded up" {
  slow = for_trail(60, 120.1s, horse())
  expect slow
    == Pace { pulling_s: 121, breather_count: 2, breather_s: 20, rest_s: 182, walk_back_s: 60 }
  expect slow.round_trip_s() == 403
}

test "a haul that was quicker than a walk shortens nothing" {
  expect for_trail(200, 30s, horse()) == for_trail(200, none, horse())
}

test "a climb gets a breather if just 10 s come before it, and otherwise changes nothing" {
  expect for_trail(110, 110s, horse(), climb_m: 10).climb_stop_m == 10
  expect for_trail(110, 122s, horse(), climb_m: each(0, 9)) == for_trail(110, 122s, horse())
}

test "each part of a trail has its own usual stops, by its unrounded time" {
  // The parts take 60 s and 60 s, 60.5 s and 60.5 s, 59.78 s and 62.22 s, and 50 s and 50 s.
  (slowest, climb_m, stops) = each((120s, 50, 0), (121s, 50, 2), (122s, 49, 1), (100s, 50, 0))
  split = for_trail(100, slowest, horse(), climb_m)
  expect (split.usual_stops(), split.breather_count) == (stops, stops + 1)
}

test "a climb adds one breather or none" (
  length_m: TrailMeters,
  seconds: u16,
  place: u32,
  with_limits: Limits,
) {
  level = for_trail(length_m, 1s * seconds, with_limits)
  split = for_trail(length_m, 1s * seconds, with_limits, climb_m: place % length_m)
  expect split.breather_count - level.breather_count is 0 | 1
  expect Pace { ..split, breather_count: level.breather_count, climb_stop_m: none } == level
}
