// Short ways for any test to write weights.
pub fn kg(pairs: [(Species, Kg)]) -> Weights { Map.of_pairs(pairs) }

pub fn cod(weight: Kg) -> Weights { kg([("cod", weight)]) }
