// Weights by species, in whole kilograms.
pub module

pub type Species = Text where not it.is_empty()
pub type Kg = Int where it >= 0

// What one haul caught, or what one slip weighed.
pub type Weights = Map<Species, Kg>

// A species that isn't listed weighs nothing.
pub fn weight_of(weights: Weights, species: Species) -> Kg { weights.get(species) else 0 }

// Adds up one species over several hauls. No number of hauls can overflow an i128.
pub fn total_of(hauls: [Weights], species: Species) -> i128 {
  claim result == hauls.sum(weights => weights.get(species) else 0)

  var total: i128 = 0
  for at, weights in hauls {
    invariant total == hauls[..at].sum(done => done.get(species) else 0)

    total += weight_of(weights, species)
  }

  total
}

// Lists each species that any of the hauls names, once and in alphabetical order.
pub fn species_in(hauls: [Weights]) -> List<Species> {
  claim every species: Species {
    result.has(species) == hauls.any(weights => weights.has(species))
  }

  var found = Set<Species>()
  for weights in hauls { found.extend(weights.keys()) }
  found.keys().sorted()
}
