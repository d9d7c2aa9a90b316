// A haul that's left out can't show that a trail is easy, but the horse did pull as hard and as
// long as the gauge saw. An attempt is that much of it.
import ./drag
import ./hauls { Haul }
import ./notes { HaulNote }

pub data Attempt {
  note: HaulNote,
  pulling: Duration,
  sustained_force: Int?,  // This is none with too little effort, and no long pull or stretch.
  starting_force: Int,    // Its highest reading, since the log may never have started.
}

// It counts until five later hauls on its route have been measured.
pub spec fn Attempt.is_recent(self, measured: [Haul]) -> Bool {
  same_route = measured.filter(haul => haul.note.route.value == @note.route.value)
  same_route.count(haul => haul.note.from > @note.from) < 5
}

// Each of the `others` is among them, with no less sustained force.
pub spec fn are_no_easier(all: [Attempt], others: [Attempt]) -> Bool {
  every other in others {
    any attempt in all {
      attempt == Attempt { ..other, sustained_force: attempt.sustained_force }
        and (attempt.sustained_force else 0) >= (other.sustained_force else 0)
    }
  }
}

pub fn recent(all: [Attempt], measured: [Haul]) -> List<Attempt> {
  claim every attempt: Attempt {
    result.has(attempt) == (all.has(attempt) and attempt.is_recent(measured))
  }

  by_route = measured.group_by(haul => haul.note.route.value)
  all.filter(attempt => {
    same_route = by_route.get(attempt.note.route.value) else return true
    same_route.count(haul => haul.note.from > attempt.note.from) < drag.recent_hauls
  })
}
