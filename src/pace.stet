// How long one load on a trail takes, and the rests that go with it.
import ./limits { Limits }
import ./notes { TrailMeters }

pub data Pace {
  pulling_s: Int,
  breather_count: Int,
  breather_s: Int,
  rest_s: Int,
  walk_back_s: Int,  // Walking back for the next load doesn't count as rest.
}
  where pulling_s >= 1
    and breather_count >= 0
    and breather_s >= 0
    and rest_s >= 0
    and walk_back_s >= 0

pub fn Pace.round_trip_s(self) -> Int {
  @pulling_s + @breather_count * @breather_s + @rest_s + @walk_back_s
}

// Each stretch of pulling ends in a stop that's a full breather. The last of them is the rest.
pub spec fn Pace.keeps_required_rests(self, horse: Limits) -> Bool {
  @rest_s >= 60 * horse.rest_min
    and 100 * @rest_s >= horse.rest_percent * @pulling_s
    and min(@breather_s, @rest_s) >= horse.breather_s
    and @pulling_s <= (@breather_count + 1) * horse.longest_pull_s
}

pub spec fn Pace.is_no_quicker_than_a_walk(self, length_m: Int, horse: Limits) -> Bool {
  min(@pulling_s, @walk_back_s) * horse.walk_m_per_min >= 60 * length_m
}

// `slowest` is the pulling time of the trail's slowest recent haul, if it has had any.
pub fn for_trail(length_m: TrailMeters, slowest: Duration?, horse: Limits) -> Pace {
  claim result.keeps_required_rests(horse)

  // A rest could also be shortened by expecting too quick a haul.
  claim result.is_no_quicker_than_a_walk(length_m, horse)
  claim if slowest is some(measured) { 1_000_000 * result.pulling_s >= measured.micros() }

  walk_s = (60 * length_m).ceil_div(horse.walk_m_per_min)
  pulling_s = match slowest {
    some(measured) => max(walk_s, measured.micros().ceil_div(1_000_000))
    none => walk_s
  }

  shortest_rest_s = max(60 * horse.rest_min, horse.breather_s)
  Pace {
    pulling_s,
    breather_count: (pulling_s - 1) / horse.longest_pull_s,
    breather_s: horse.breather_s,
    rest_s: max(shortest_rest_s, (pulling_s * horse.rest_percent).ceil_div(100)),
    walk_back_s: walk_s,
  }
}
