import ./notes { HaulNote }
import ./samples { noted }

// A haul of 200 kg, so its drag is five times its force.
fn hauled(trail: Str, ground: Str, force: Int, starting_force: Int = 2000) -> Haul {
  Haul {
    note: HaulNote { ..noted("08:00", "08:05"), route: Frozen.of(Route { trail, ground }) },
    jerks: [],
    ascent: none,
    pulling: 100ms * force,
    sustained_force: force,
    starting_force,
    force_without_stretches: force,
  }
}

fn predicted(trail: Str, ground: Str, past: [Haul]) -> Prediction {
  predict(Trail { name: trail, length_m: 100, ground }, learn(past))
}

test "a trail is judged by the hardest of its last five hauls on that ground" {
  var past = [1400, 900, 1000, 700, 800].map(force => hauled("Ridge", "dry", force))
  past.push(hauled("Ridge", "mud", 1500))
  past.push(hauled("Ridge", "dry", 600, starting_force: 2500))
  hardest = Drag { sustained: 5000, starting: 12_500 }
  expect learn(past)[0] == Lesson {
    trail: "Ridge",
    ground: "dry",
    haul_count: 6,
    usual: 4000,
    hardest,
    slowest: 100s,
    hardest_without_stretches: 5000,
  }

  expect predicted("Ridge", "dry", past)
    == Prediction { drag: hardest, basis: :measured, slowest: 100s }
}

test "drag is rounded up" {
  var haul = hauled("Ridge", "dry", 1000)
  haul.note.kilograms = 300
  expect drag_of(haul) == Drag { sustained: 3334, starting: 6667 }
}

test "another trail can show that ground is harder, but not that it's easier" {
  past = [
    hauled("Ridge", "dry", 600),
    hauled("Brook", "dry", 800),
    hauled("Brook", "mud", 1200, starting_force: 2200),
    hauled("Brook", "snow", 400),
  ]

  expect predicted("Ridge", "mud", past) == Prediction {
    drag: Drag { sustained: 4500, starting: 11_000 },
    basis: :compared,
    slowest: 60s,
  }

  expect predicted("Ridge", "snow", past).drag == predicted("Ridge", "dry", past).drag
}

test "new ground gets the higher of the estimates with and without stretches" {
  (on_dry, on_mud, sustained) = each((1200, 1200, 4500), (800, 1600, 6000))
  past = [
    hauled("Ridge", "dry", 600),
    Haul { ..hauled("Brook", "dry", 800), sustained_force: on_dry },
    Haul { ..hauled("Brook", "mud", 1200), sustained_force: on_mud },
  ]

  expect predicted("Ridge", "mud", past).drag.sustained == sustained
}

test "with nothing to compare, the guess is at least as hard as any trail" {
  expect predicted("Ridge", "dry", [])
    == Prediction { drag: untried, basis: :guessed, slowest: none }
  expect predicted("Ridge", "mud", [hauled("Ridge", "dry", 600)]).drag == untried
  expect predicted("Ridge", "dry", [hauled("Cliff", "mud", 2400)]).drag.sustained == 12_000
}
