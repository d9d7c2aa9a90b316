// A haul that's left out can't show that a trail is easy, but the horse did pull as hard and as
// long as the gauge saw. So it gets a warning, and can still make the plan more cautious.
import ./drag
import ./hauls { Demand, Haul }
import ./notes { HaulNote, Trail }

// Why a noted haul isn't a fair measure of its trail. The first that applies is given.
pub table Flaw | explanation: Str {
  no_pulls     | "no pulls were recorded at that time"
  cut_off      | "the recording starts or stops during a pull"
  gauge_off    | "the gauge was off for over a minute of it"
  too_short    | "it has under 5 s of sustained effort"
  too_quick    | "it's too quick for the length of its trail"
}

// The log may never have started, so the plan takes its highest force as the force to start it.
pub data LeftOutHaul {
  note: HaulNote,
  flaw: Flaw,
  pulling: Duration,
  sustained_force: Int?,  // This is none with too little effort, and no long pull or stretch.
  highest_force: Int?,    // This is none if it has no pulls.
}

pub spec fn LeftOutHaul.demand(self) -> Demand {
  Demand {
    kilograms: @note.kilograms,
    pulling: @pulling,
    sustained_force: @sustained_force else 0,
    starting_force: @highest_force else 0,
  }
}

// Until tomorrow's ground has been measured on a trail, its left-out hauls on any ground count.
pub spec fn LeftOutHaul.counts_for(self, trail: Trail, is_ground_measured: Bool) -> Bool {
  @note.route.trail == trail.name and (@note.route.ground == trail.ground or not is_ground_measured)
}

// If it has a pull, it counts until five later hauls on its route have been measured.
pub spec fn LeftOutHaul.is_recent(self, measured: [Haul]) -> Bool {
  same_route = measured.filter(haul => haul.note.route.value == @note.route.value)
  @highest_force is not none and same_route.count(haul => haul.note.from > @note.from) < 5
}

// Each of the `others` is among them, with no less sustained force.
pub spec fn are_no_easier(all: [LeftOutHaul], others: [LeftOutHaul]) -> Bool {
  every other in others {
    any left_out in all {
      left_out == LeftOutHaul { ..other, sustained_force: left_out.sustained_force }
        and (left_out.sustained_force else 0) >= (other.sustained_force else 0)
    }
  }
}

pub fn recent(all: [LeftOutHaul], measured: [Haul]) -> List<LeftOutHaul> {
  claim every left_out: LeftOutHaul {
    result.has(left_out) == (all.has(left_out) and left_out.is_recent(measured))
  }

  by_route = measured.group_by(haul => haul.note.route.value)
  all.filter(left_out => {
    if left_out.highest_force is none { return false }
    same_route = by_route.get(left_out.note.route.value) else return true
    same_route.count(haul => haul.note.from > left_out.note.from) < drag.recent_hauls
  })
}
