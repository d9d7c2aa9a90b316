// Estimates what a log weighs from its wood and its size.
import math { pi }
import unicode

pub type AnyMeters = Decimal(2)

// These ranges take in any real log. Their low ends catch a number that's in the wrong unit.
pub type Density = Int where 100 <= it <= 2000  // In kg for a cubic meter.
pub type Meters = AnyMeters where 0 < it <= 100
pub type Centimeters = Int where 1 <= it <= 1000
pub type Kilograms = Int where 1 <= it <= 20_000_000

// Round figures for freshly felled logs with their bark on.
table Wood | romanian: Str | density: Density {
  spruce   | "molid"       | 850
  fir      | "brad"        | 950
  pine     | "pin"         | 900
  larch    | "larice"      | 900
  beech    | "fag"         | 1100
  oak      | "stejar"      | 1150
  hornbeam | "carpen"      | 1100
  ash      | "frasin"      | 950
  maple    | "paltin"      | 950
  birch    | "mesteacăn"   | 950
  alder    | "anin"        | 900
  poplar   | "plop"        | 850
}

// `wood` is a name in English or Romanian, or else the density itself.
pub fn density_of(wood: Str) -> Density? {
  if wood.to_int() is some(number) { return Density.of(number) }
  name = unicode.name_key(wood)
  Wood.all.first_where(known => known.name == name or known.romanian == name)?.density
}

// This is Huber's formula, which takes a log to be a cylinder as thick as its middle. It rounds up.
pub fn weight(density: Density, length: Meters, middle_diameter: Centimeters) -> Kilograms {
  radius = F64(middle_diameter) / 200.0
  kilograms = pi * radius * radius * F64(length) * F64(density)
  kilograms.ceil().to_int() else panic("the sizes' ranges keep the weight finite")
}

expect density_of("Fag") == 1100
expect density_of("beech") == 1100
expect density_of("620") == 620
expect density_of("6") is none
expect density_of("teak") is none
expect weight(850, 4, 30) == 241
expect weight(100, 0.01, 1) == 1
expect weight(2000, 100, 1000) == 15_707_964
