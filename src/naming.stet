// Finds the trail or the route that a row names, however the name was typed.
import unicode
import ./mistake { Mistake }
import ./notes { Route, Trail }

// Names with the same key are one name. Romanian keyboards type ș and ț with a comma or a cedilla.
// Unicode's key is in lower case, and has joined each letter to an accent that was typed after it.
pub fn name_key(name: Str) -> Text { unicode.name_key(name).replace("ş", "ș").replace("ţ", "ț") }

pub type TrailNames { by_key: Map<Text, Trail> }

pub fn TrailNames.of(trails: [Trail]) -> TrailNames {
  claim every _, found in result.by_key { trails.any(trail => trail.name == found.name) }

  TrailNames { by_key: Map.of(trails, trail => (name_key(trail.name), trail)) }
}

pub fn TrailNames.find(self, line: Int, typed: Str) -> Trail {
  @by_key.get(name_key(typed))
    else fail Mistake.on_line(line, "the trail {typed} isn't in trails.csv")
}

pub fn route_on(trail: Trail, typed_ground: Str) -> Frozen<Route> {
  Frozen.of(Route { trail: trail.name, ground: name_key(typed_ground) })
}
