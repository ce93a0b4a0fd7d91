// Decides whether the hauls agree with a landing slip.
pub module

import ./weights { Kg, Species, Weights, total_of }

pub type Hundredths = Decimal(2)
pub type Percent = Hundredths where 0 <= it <= 100, "has to be a percentage from 0 to 100"

// The spec's rule in exact arithmetic, with no rounding. One percent is 100 units of a Percent.
pub spec fn is_within(logged: Int, landed: Int, tolerance: Percent) -> Bool {
  10_000 * (logged - landed) <= landed * tolerance.units
    and 10_000 * (landed - logged) <= landed * tolerance.units
}

pub spec fn all_agree(hauls: [Weights], slip: Weights, tolerance: Percent) -> Bool {
  every species, landed in slip {
    is_within(hauls.sum(weights => weights.get(species) else 0), landed, tolerance)
  }
}

// How one species in the hauls compares with the slip. It agrees from `least` to `most` kilograms.
pub data Comparison { species: Species, logged: i128, landed: Kg, least: i128, most: i128 }

pub fn Comparison.agrees(self) -> Bool { @least <= @logged <= @most }

pub fn compare(hauls: [Weights], species: Species, landed: Kg, tolerance: Percent) -> Comparison {
  claim result.species == species and result.landed == landed
  claim result.logged == hauls.sum(weights => weights.get(species) else 0)
  claim result.agrees() == is_within(result.logged, landed, tolerance)

  // A species that was landed can't go unlogged, unless the tolerance is all of its weight.
  claim if result.agrees() and landed > 0 and tolerance < 100 { result.logged > 0 }

  // A log that matches the scales exactly is never in the wrong.
  claim if result.logged == landed { result.agrees() }

  margin = i128(landed) * tolerance.units / 10_000  // Rounding up would exceed the percentage.
  logged = total_of(hauls, species)
  Comparison { species, logged, landed, least: landed - margin, most: landed + margin }
}

// Lists the species on the slip whose total in the hauls is outside the tolerance.
pub fn disagreements(hauls: [Weights], slip: Weights, tolerance: Percent) -> List<Comparison> {
  claim result.is_empty() == all_agree(hauls, slip, tolerance)

  var outside = List<Comparison>()
  for species, landed in slip {
    comparison = compare(hauls, species, landed, tolerance)
    if not comparison.agrees() { outside.push(comparison) }
  }

  outside
}
