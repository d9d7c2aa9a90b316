import ./samples { horse }

test "a short haul gets the shortest rest, and no breather at its very end" {
  expect for_trail(60, none, horse())
    == Pace { pulling_s: 60, breather_count: 0, breather_s: 20, rest_s: 120, walk_back_s: 60 }
}

test "a slow haul gets more breathers and a longer rest, rounded up" {
  slow = for_trail(60, 120.1s, horse())
  expect slow
    == Pace { pulling_s: 121, breather_count: 2, breather_s: 20, rest_s: 182, walk_back_s: 60 }
  expect slow.round_trip_s() == 403
}

test "a haul that was quicker than a walk shortens nothing" {
  expect for_trail(200, 30s, horse()) == for_trail(200, none, horse())
}
