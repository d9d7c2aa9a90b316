// Finds the places on a trail where loads keep catching.
import ./hauls { Haul }
import ./latest_hauls
import ./notes { Trail }

// A stump that has been cut away is forgotten after this many hauls, at the latest.
pub const recent_hauls = 12

// Jerks that are at most this far apart, in thousandths of the trail, are at the same spot.
const spot_width = 50

pub data Spot {
  trail: Text,
  meters: Int,  // From where the logs are hitched.
  snagged_hauls: Int,
  haul_count: Int,
  worst_force: Int,
}

type Jerk { haul: Int, thousandths: Int, force: Int }

pub fn likely_spots(trails: [Trail], all_hauls: [Haul]) -> List<Spot> {
  proved require latest_hauls.is_in_order(all_hauls)

  by_trail = all_hauls.group_by(haul => haul.note.route.trail)
  trails.flat_map(trail => {
    its_hauls = by_trail.get(trail.name) else return List<Spot>()
    spots_on(trail, its_hauls.last_items(recent_hauls))
  })
}

// One jerk may be a stumble, and two in many hauls may be chance.
fn is_likely(snagged_hauls: Int, haul_count: Int) -> Bool {
  snagged_hauls >= 2 and 4 * snagged_hauls >= haul_count
}

fn spots_on(trail: Trail, recent: [Haul]) -> List<Spot> {
  var jerks = jerks_by_place(recent), spots = List<Spot>()
  while busiest_stretch(jerks) is some(stretch) and is_likely(stretch.haul_count, recent.size) {
    here = jerks[stretch.first..stretch.end]
    spots.push(Spot {
      trail: trail.name,
      meters: (here[here.size / 2].thousandths * trail.length_m + 500) / 1000,
      snagged_hauls: stretch.haul_count,
      haul_count: recent.size,
      worst_force: here.map(jerk => jerk.force).max() else panic("a stretch has a jerk"),
    })

    jerks.remove_range(stretch.first, stretch.end)
  }

  spots.sorted_by(spot => spot.meters)
}

fn jerks_by_place(recent: [Haul]) -> List<Jerk> {
  var jerks = List<Jerk>()
  for index, haul in recent {
    for jerk in haul.jerks {
      jerks.push(Jerk { haul: index, thousandths: jerk.thousandths, force: jerk.force })
    }
  }

  jerks.sorted_by(jerk => jerk.thousandths)
}

// A range of the sorted jerks, and how many different hauls they came from.
type Stretch { first: Size, end: Size, haul_count: Int }

fn busiest_stretch(jerks: [Jerk]) -> Stretch? {
  var best: Stretch? = none
  for first, jerk in jerks {
    end = jerks.partition_point(other => other.thousandths <= jerk.thousandths + spot_width)
    haul_count = Set.of(jerks[first..end].map(other => other.haul)).size
    if haul_count > (best?.haul_count else 0) { best = Stretch { first, end, haul_count } }
  }

  best
}
