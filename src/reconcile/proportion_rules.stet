// What sharing has to do, in exact arithmetic and in terms that share no code with it.
part of proportion

// Each haul's weight of one species.
pub spec fn column(hauls: [Weights], species: Species) -> [Int] {
  hauls.map(weights => weights.get(species) else 0)
}

pub spec fn is_fixed(fixed: Fixed, haul: Int, species: Species) -> Bool {
  fixed.hauls.has(haul) or fixed.figures.has((haul, species))
}

// What the hauls that can take a share have of the species.
pub spec fn free_kg(had: [Int], species: Species, fixed: Fixed) -> Int {
  range_list(0, had.size).sum(at => if is_fixed(fixed, at + 1, species) { 0 } else { had[at] })
}

pub spec fn fixed_kg(had: [Int], species: Species, fixed: Fixed) -> Int {
  range_list(0, had.size).sum(at => if is_fixed(fixed, at + 1, species) { had[at] } else { 0 })
}

// Whether the figures total the landed weight, the fixed ones are as they were, and each of the
// rest is less than 1 kg from its exact proportion of what's left.
pub spec fn is_fair(had: [Int], has: [Int], species: Species, landed: Int, fixed: Fixed) -> Bool {
  left = landed - fixed_kg(had, species, fixed)
  whole = free_kg(had, species, fixed)
  has.size == had.size and has.sum() == landed and every at in 0..had.size {
    if is_fixed(fixed, at + 1, species) {
      has[at] == had[at]
    } else {
      -whole < has[at] * whole - left * had[at] < whole
    }
  }
}

// Whether one species was shared if it had to be, and was otherwise left alone.
pub spec fn is_settled(
  had: [Int],
  has: [Int],
  species: Species,
  slip: Weights,
  tolerance: Percent,
  fixed: Fixed,
) -> Bool {
  if slip.get(species) is some(landed) and not is_within(had.sum(), landed, tolerance) {
    is_fair(had, has, species, landed, fixed)
  } else {
    has == had
  }
}

pub spec fn is_shared_out(
  before: [Weights],
  after: [Weights],
  slip: Weights,
  tolerance: Percent,
  fixed: Fixed,
) -> Bool {
  every species: Species {
    is_settled(column(before, species), column(after, species), species, slip, tolerance, fixed)
  }
}

pub spec fn has_room(had: [Int], species: Species, landed: Int, fixed: Fixed) -> Bool {
  fixed_kg(had, species, fixed) <= landed and free_kg(had, species, fixed) > 0
}

// Whether each species that's outside the tolerance has room to be shared.
pub spec fn all_have_room(
  hauls: [Weights],
  slip: Weights,
  tolerance: Percent,
  fixed: Fixed,
) -> Bool {
  every species, landed in slip {
    is_within(column(hauls, species).sum(), landed, tolerance)
      or has_room(column(hauls, species), species, landed, fixed)
  }
}

// Whether the slip or the command names every species that the hauls have some of.
pub spec fn all_are_named(hauls: [Weights], slip: Weights, off_slip: Set<Species>) -> Bool {
  every species: Species {
    slip.has(species) or off_slip.has(species) or column(hauls, species).sum() == 0
  }
}

proof fn shares_and_fixed_add_up(
  had: [Int],
  shares: [Int],
  has: [Int],
  species: Species,
  fixed: Fixed,
) {
  require shares.size == had.size and has.size == had.size
  require every at in 0..had.size {
    has[at] == shares[at] + if is_fixed(fixed, at + 1, species) { had[at] } else { 0 }
  }

  claim has.sum() == shares.sum() + fixed_kg(had, species, fixed)

  if not had.is_empty() {
    last = had.size - 1
    shares_and_fixed_add_up(had[..last], shares[..last], has[..last], species, fixed)
  }
}
