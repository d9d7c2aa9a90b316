import ./samples { horse }

// The sample horse can keep 300 kg moving against this, and can start 375 kg.
const ordinary = Drag { sustained: 5000, starting: 8000 }

fn packed(weights: [Int], max_loads: Size = 99, predicted: Drag = ordinary) -> Text {
  logs = weights.map(kilograms => WaitingLog { label: "{kilograms}", trail: "Ridge", kilograms })
  loading = pack(logs, predicted, horse(), max_loads)
  grouped = loading.loads.map(load => labels(load.logs)).join(", ")
  "{grouped}; heavy {labels(loading.too_heavy)}; later {labels(loading.postponed)}"
}

fn labels(logs: [WaitingLog]) -> Text {
  if logs.is_empty() { "-" } else { logs.map(log => log.label).join("+") }
}

test "a load may reach the limit exactly, but not pass it" {
  expect packed([100, 301, 200, 300, 101]) == "300, 200+100, 101; heavy 301; later -"
}

test "a hard start can be what limits a load" {
  expect packed([150, 151], predicted: Drag { sustained: 5000, starting: 20_000 })
    == "150; heavy 151; later -"
}

test "a top weight only counts where it's below what the forces allow" {
  (heaviest_load_kg, allowed) = each((1, 1), (299, 299), (301, 300))
  expect max_kilograms(ordinary, Limits { ..horse(), heaviest_load_kg }) == allowed
}

test "a load has no more logs than there are chains" {
  expect packed([1, 2, 3, 4, 5]) == "5+4+3+2, 1; heavy -; later -"
}

test "when the day is full, a heavy log is still told apart from one that only has to wait" {
  expect packed([250, 200, 50, 400], max_loads: 1) == "250+50; heavy 400; later 200"
  expect packed([250, 400], max_loads: 0) == "; heavy 400; later 250"
}

test "on an impossible trail, every log is too heavy" {
  expect packed([1], predicted: Drag { sustained: 1 << 50, starting: 1 }) == "; heavy 1; later -"
}
