// The three ways to change a haul's weights.
pub module

import ./weights { Kg, Species, Weights, weight_of }

pub type WeightError = too_little(species: Species, has: Kg) | too_much(species: Species)

// Gives a species a new weight. At 0 kg it's no longer listed.
pub fn set(edit weights: Weights, species: Species, kg: Kg) {
  claim weight_of(weights, species) == kg
  claim every other: Species {
    other == species or weights.get(other) == (old weights).get(other)
  }

  if kg == 0 { _ = weights.swap_remove(species) } else { weights[species] = kg }
}

// Moves some of a species from one haul to another.
pub fn move(edit source: Weights, edit target: Weights, species: Species, kg: Kg)
    fails WeightError {
  claim succeeds
    == (kg <= weight_of(old source, species)
      and weight_of(old target, species) + kg <= Int.max_value())
  claim if succeeds {
    weight_of(target, species) == weight_of(old target, species) + kg
  }

  // Between them, the two hauls have as much of each species as they had.
  claim every any_species: Species {
    weight_of(source, any_species) + weight_of(target, any_species)
      == weight_of(old source, any_species) + weight_of(old target, any_species)
  }

  // So they also weigh what they did.
  claim source.values().sum() + target.values().sum()
    == (old source).values().sum() + (old target).values().sum()

  left = less(source, species, kg)
  gained = more(target, species, kg)
  set(edit source, species, left)
  set(edit target, species, gained)
}

// Records that some of a haul's fish were logged as the wrong species.
pub fn reclassify(edit weights: Weights, wrong: Species, right: Species, kg: Kg) fails WeightError {
  require wrong != right
  claim succeeds
    == (kg <= weight_of(old weights, wrong)
      and weight_of(old weights, right) + kg <= Int.max_value())
  claim if succeeds {
    weight_of(weights, right) == weight_of(old weights, right) + kg
  }

  claim every other: Species {
    other == wrong or other == right or weight_of(weights, other) == weight_of(old weights, other)
  }

  // The haul weighs what it did.
  claim weights.values().sum() == (old weights).values().sum()

  left = less(weights, wrong, kg)
  gained = more(weights, right, kg)
  set(edit weights, wrong, left)
  set(edit weights, right, gained)
}

fn less(weights: Weights, species: Species, kg: Kg) -> Kg {
  has = weight_of(weights, species)
  Kg.of(has - kg) else fail WeightError.too_little(species, has)
}

fn more(weights: Weights, species: Species, kg: Kg) -> Kg {
  weight_of(weights, species).checked_add(kg) else fail WeightError.too_much(species)
}
