// Finds the places on a trail where loads keep catching.
import ./hauls { Haul, Jerk }
import ./latest_hauls
import ./notes { Trail }

// A stump that has been cut away is forgotten after this many hauls, at the latest.
pub const recent_hauls = 12

// Jerks that are at most this far apart, in thousandths of the trail, are at the same spot.
const spot_width = 50

pub data Spot {
  trail: Text,
  meters: Int,  // From where the logs are hitched.
  snagged_hauls: Int,
  haul_count: Int,
  worst_force: Int,
}

// A jerk, and the index of the haul that it's from.
type HaulJerk { haul: Int, jerk: Jerk }

pub fn likely_spots(trails: [Trail], all_hauls: [Haul]) -> List<Spot> {
  proved require latest_hauls.is_in_order(all_hauls)

  by_trail = all_hauls.group_by(haul => haul.note.route.trail)
  trails.flat_map(trail => {
    its_hauls = by_trail.get(trail.name) else return List<Spot>()
    spots_on(trail, its_hauls.last_items(recent_hauls))
  })
}

// One jerk may be a stumble, and two in many hauls may be chance.
fn is_likely(snagged_hauls: Int, haul_count: Int) -> Bool {
  snagged_hauls >= 2 and 4 * snagged_hauls >= haul_count
}

fn spots_on(trail: Trail, recent: [Haul]) -> List<Spot> {
  var jerks = jerks_by_place(recent), spots = List<Spot>()
  while busiest_cluster(jerks) is some(cluster) and is_likely(cluster.haul_count, recent.size) {
    here = jerks[cluster.first..cluster.end].map(each => each.jerk)
    spots.push(Spot {
      trail: trail.name,
      meters: (here[here.size / 2].thousandths * trail.length_m + 500) / 1000,
      snagged_hauls: cluster.haul_count,
      haul_count: recent.size,
      worst_force: here.map(jerk => jerk.force).max() else panic("a cluster has a jerk"),
    })

    jerks.remove_range(cluster.first, cluster.end)
  }

  spots.sorted_by(spot => spot.meters)
}

fn jerks_by_place(recent: [Haul]) -> List<HaulJerk> {
  var jerks = List<HaulJerk>()
  for index, haul in recent {
    for jerk in haul.jerks { jerks.push(HaulJerk { haul: index, jerk }) }
  }

  jerks.sorted_by(each => each.jerk.thousandths)
}

// A range of the sorted jerks, and how many different hauls they came from.
type Cluster { first: Size, end: Size, haul_count: Int }

fn busiest_cluster(jerks: [HaulJerk]) -> Cluster? {
  var best: Cluster? = none
  for first, nearest in jerks {
    limit = nearest.jerk.thousandths + spot_width
    end = jerks.partition_point(other => other.jerk.thousandths <= limit)
    haul_count = Set.of(jerks[first..end].map(other => other.haul)).size
    if haul_count > (best?.haul_count else 0) { best = Cluster { first, end, haul_count } }
  }

  best
}
