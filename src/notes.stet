// The owner's notes on trails, hauls and waiting logs. note_files.stet reads them.
import ./timber { Kilograms }

pub type TrailMeters = Int where 1 <= it <= 1_000_000

// Whatever the owner calls a state of the ground, such as "mud" or "noroi", as its `name_key`.
pub type Ground = Text

// `ground` is what's expected tomorrow.
pub data Trail { name: Text, length_m: TrailMeters, ground: Ground }

// A trail on one kind of ground. `trail` is spelled as the Trail's name is.
pub data Route { trail: Text, ground: Ground }

// A load that was dragged down a trail. There are many more notes than routes, so they share them.
pub data HaulNote {
  line: Int,
  from: Moment,
  to: Moment,
  route: Frozen<Route>,
  trail_m: TrailMeters,
  kilograms: Int,
} where from <= to

pub spec fn are_in_order(haul_notes: [HaulNote]) -> Bool {
  every j in 0..haul_notes.size {
    every i in 0..j {
      haul_notes[i].from < haul_notes[j].from and haul_notes[i].to <= haul_notes[j].from
    }
  }
}

// A log that's still to be hauled.
pub data WaitingLog { label: Text, trail: Text, kilograms: Kilograms }

// The plan goes a trail at a time, so any other log would be missing from it, or be in it twice.
pub spec fn each_has_one_trail(waiting: [WaitingLog], trails: [Trail]) -> Bool {
  every log in waiting { trails.count(trail => trail.name == log.trail) == 1 }
}
