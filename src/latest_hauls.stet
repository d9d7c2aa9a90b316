// Keeps the hauls that are recent enough to matter, and counts the others.
import ./climbs
import ./drag
import ./hauls { Haul }
import ./notes { Route }
import ./snags

// This many are kept for each trail on each kind of ground, so they include the trail's own latest.
const kept_hauls = max(drag.recent_hauls, max(snags.recent_hauls, climbs.recent_hauls))

pub spec fn is_in_order(some_hauls: [Haul]) -> Bool {
  every j in 0..some_hauls.size {
    every i in 0..j { some_hauls[i].note.from <= some_hauls[j].note.from }
  }
}

// It's only dropped if there are twelve from its route that are no older.
pub spec fn is_kept_if_recent(haul: Haul, kept: [Haul]) -> Bool {
  kept.has(haul) or count_since(haul, kept) >= 12
}

pub spec fn count_since(haul: Haul, some_hauls: [Haul]) -> Int {
  some_hauls.count(
    other => other.note.route.value == haul.note.route.value and other.note.from >= haul.note.from
  )
}

pub type LatestHauls {
  by_route: Map<Route, List<Haul>> = Map(),
  pub readonly dropped: Map<Route, Int> = Map(),
  pub readonly added: ProofOnly<List<Haul>> = proof_only([]),
}
  claim every route, kept in @by_route { are_latest_of(kept, route, @added) }
  claim every haul in @added { @by_route.has(haul.note.route.value) }

spec fn are_latest_of(kept: [Haul], route: Route, added: [Haul]) -> Bool {
  is_in_order(kept)
    and (every haul in kept { haul.note.route.value == route })
    and (every haul: Haul { kept.count_of(haul) <= added.count_of(haul) })
    and every haul in added {
      if haul.note.route.value == route {
        kept.has(haul) or (kept.size >= 12 and haul.note.from <= kept[0].note.from)
      }
    }
}

pub fn LatestHauls.new() -> LatestHauls {
  claim result.added == []

  LatestHauls {}
}

// Hauls may be added in any order.
pub fn LatestHauls.add(edit self, take haul: Haul) {
  claim @added == old @added + [old haul]

  spec earlier = @added
  shared_route = copy haul.note.route
  route = shared_route.value
  @added = proof_only(@added + [haul])
  edit kept = @by_route.get_or_insert(route, [])
  if keep(edit kept, haul, proof_only(earlier)) { @dropped.increment(route) }
}

// Returns true if the oldest had to go.
fn keep(edit kept: List<Haul>, take haul: Haul, earlier: ProofOnly<List<Haul>>) -> Bool {
  spec route = (old haul).note.route.value
  proved require are_latest_of(kept, route, earlier)
  claim are_latest_of(kept, route, earlier + [old haul])

  at = kept.partition_point(other => other.note.from < haul.note.from)
  kept.insert(at, haul)
  if kept.size <= kept_hauls { return false }
  _ = kept.remove(0)
  true
}

pub fn LatestHauls.in_order(self) -> List<Haul> {
  claim is_in_order(result)
  claim every haul: Haul { result.count_of(haul) <= @added.count_of(haul) }
  claim every haul in @added { is_kept_if_recent(haul, result) }

  var all = List<Haul>()
  for route, kept in @by_route {
    invariant every haul: Haul {
      all.count_of(haul) <= if _rest.has(haul.note.route.value) { 0 } else { @added.count_of(haul) }
    }

    invariant every haul in @added {
      _rest.has(haul.note.route.value) or is_kept_if_recent(haul, all)
    }

    prove every haul in @added {
      haul.note.route.value != route or is_kept_if_recent(haul, kept)
    }

    all.extend(kept)
  }

  all.sort_by(haul => haul.note.from)
  all
}
