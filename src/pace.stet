// How long one load on a trail takes, and the rests that go with it.
import ./limits { Limits }
import ./notes { TrailMeters }

// The horse is still fresh at a climb that comes sooner than this.
const least_before_climb_s = 10

pub data Pace {
  pulling_s: Int,
  breather_count: Int,        // This includes the one before a climb.
  climb_stop_m: Int? = none,  // How far that one is from the hitch.
  breather_s: Int,
  rest_s: Int,
  walk_back_s: Int,  // Walking back for the next load doesn't count as rest.
}
  where pulling_s >= 1
    and breather_count >= 0
    and breather_s >= 0
    and rest_s >= 0
    and walk_back_s >= 0

pub fn Pace.round_trip_s(self) -> Int {
  @pulling_s + @breather_count * @breather_s + @rest_s + @walk_back_s
}

// From when a load sets off until the next does. Times on the clock are whole minutes, and an
// earlier minute than this would cut the rest short.
pub fn Pace.interval_s(self, horse: Limits) -> Int {
  if horse.start_time is none { @round_trip_s() } else { @round_trip_s().round_up(60) }
}

// The breathers that come after each `longest_pull_s`.
pub fn Pace.usual_stops(self) -> Int { @breather_count - Int(@climb_stop_m is not none) }

// Each spell of pulling ends in a stop that's a full breather. The last of them is the rest.
pub spec fn Pace.keeps_required_rests(self, horse: Limits) -> Bool {
  @rest_s >= 60 * horse.rest_min
    and 100 * @rest_s >= horse.rest_percent * @pulling_s
    and min(@breather_s, @rest_s) >= horse.breather_s
    and @pulling_s <= (@breather_count + 1) * horse.longest_pull_s
}

pub spec fn Pace.is_no_quicker_than_a_walk(self, length_m: Int, horse: Limits) -> Bool {
  min(@pulling_s, @walk_back_s) * horse.walk_m_per_min >= 60 * length_m
}

// Times are multiplied by the trail's length here, so that nothing is rounded.
pub spec fn Pace.stops_for(self, climb_m: Int?, length_m: TrailMeters, horse: Limits) -> Bool {
  (whole, longest) = (@pulling_s * length_m, horse.longest_pull_s * length_m)
  before = @pulling_s * (climb_m else 0)
  if before < 10 * length_m {
    @climb_stop_m is none and @breather_count + 1 == @pulling_s.ceil_div(horse.longest_pull_s)
  } else {
    @climb_stop_m == climb_m
      and @breather_count + 1 == before.ceil_div(longest) + (whole - before).ceil_div(longest)
  }
}

// `slowest` is the pulling time of the trail's slowest recent haul, if it has had any.
pub fn for_trail(
  length_m: TrailMeters,
  slowest: Duration?,
  horse: Limits,
  climb_m: Int? = none,
) -> Pace {
  require if climb_m is some(meters) { 0 <= meters < length_m }
  claim result.keeps_required_rests(horse)
  claim result.stops_for(climb_m, length_m, horse)

  // A rest could also be shortened by expecting too quick a haul.
  claim result.is_no_quicker_than_a_walk(length_m, horse)
  claim if slowest is some(measured) { 1_000_000 * result.pulling_s >= measured.micros() }
  claim (result.pulling_s - 1) * horse.walk_m_per_min < 60 * length_m
    or (slowest is some(measured) and 1_000_000 * (result.pulling_s - 1) < measured.micros())

  walk_s = (60 * length_m).ceil_div(horse.walk_m_per_min)
  pulling_s = match slowest {
    some(measured) => max(walk_s, measured.micros().ceil_div(1_000_000))
    none => walk_s
  }

  var breather_count = stops_during(pulling_s, horse.longest_pull_s), climb_stop_m: Int? = none
  if climb_m is some(meters) and pulling_s * meters >= least_before_climb_s * length_m {
    climb_stop_m = meters

    // Multiplied by the trail's length, these times are whole numbers.
    (whole, before) = (pulling_s * length_m, pulling_s * meters)
    longest = horse.longest_pull_s * length_m
    breather_count = stops_during(before, longest) + 1 + stops_during(whole - before, longest)
  }

  shortest_rest_s = max(60 * horse.rest_min, horse.breather_s)
  Pace {
    pulling_s,
    breather_count,
    climb_stop_m,
    breather_s: horse.breather_s,
    rest_s: max(shortest_rest_s, (pulling_s * horse.rest_percent).ceil_div(100)),
    walk_back_s: walk_s,
  }
}

// None is needed at the very end, where the horse stops anyway.
fn stops_during(pulling: Int, longest_pull: Int) -> Int { pulling.ceil_div(longest_pull) - 1 }
