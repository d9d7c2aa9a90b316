import ./samples { horse }

// A load on Ridge takes 600 s of pulling and 2,280 s in all. One on Brook takes 60 s and 240 s.
// Each trail has five logs, which have to go one at a time.
fn planned(with_limits: Limits) -> Plan {
  trails = [
    Trail { name: "Ridge", length_m: 600, ground: "dry" },
    Trail { name: "Brook", length_m: 60, ground: "dry" },
  ]

  waiting = trails.flat_map(trail => {
    List.filled_by(5, index => WaitingLog { label: "{index}", trail: trail.name, kilograms: 100 })
  })

  make(trails, waiting, [], [], [], with_limits)
}

fn load_counts(plan: Plan) -> List<Int> { plan.trails.map(part => part.loading.loads.size) }

test "the trails share one day's pulling" {
  plan = planned(Limits { ..horse(), daily_pulling_min: 32 })
  expect load_counts(plan) == [3, 2]
  expect plan.trails.map(part => part.loading.postponed.size) == [2, 3]
  expect (plan.pulling_s, plan.working_s) == (32 * 60, 3 * 2280 + 2 * 240)
}

test "a load whose rest doesn't fit is put off, and a shorter trail gets the time" {
  expect load_counts(planned(Limits { ..horse(), workday_min: 38 })) == [1, 0]
  expect load_counts(planned(Limits { ..horse(), workday_min: 37 })) == [0, 5]
  expect load_counts(planned(Limits { ..horse(), workday_min: 3 })) == [0, 0]
}

test "the length of the day never changes a rest" (workday_min: limits.Minutes) {
  expect planned(Limits { ..horse(), workday_min }).trails.map(part => part.pace)
    == planned(horse()).trails.map(part => part.pace)
}

// With a second more for each breather, a load on Ridge takes 38m09s. One on Brook still takes 4m.
fn by_the_clock(workday_min: limits.Minutes) -> Limits {
  Limits { ..horse(), breather_s: 21, workday_min, start_time: 450 }
}

test "by the clock, each load waits for a whole minute after the one before" {
  timed = Limits { ..by_the_clock(240), daily_pulling_min: 32 }
  plan = planned(timed)
  times = plan.trails.map(part => {
    List.filled_by(part.loading.loads.size, index => 1s * part.sets_off_s(index, timed))
  })

  expect times == [[0m, 39m, 78m], [117m, 121m]]
  expect (plan.working_s, plan.elapsed_s) == (3 * 2289 + 2 * 240, 125 * 60)
}

test "those waits take their time from the day" {
  expect load_counts(planned(by_the_clock(78))) == [2, 0]
  expect load_counts(planned(by_the_clock(77))) == [1, 5]
  expect load_counts(planned(Limits { ..by_the_clock(77), start_time: none })) == [2, 0]
}
