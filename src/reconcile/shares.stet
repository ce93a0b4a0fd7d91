// Shares the landed weights among the hauls, in proportion to what each has.
pub module

import decimal
import ./changes
import ./tolerance { Percent, compare }
import ./weights { Kg, Species, Weights, species_in, total_of, weight_of }

// The figures that sharing leaves alone. Hauls are numbered from 1.
pub data Fixed { hauls: Set<Int>, figures: Set<(Int, Species)> }

pub fn Fixed.has(self, haul: Int, species: Species) -> Bool {
  @hauls.has(haul) or @figures.has((haul, species))
}

pub type Obstacle =
  | too_much_fixed(species: Species, fixed: i128, landed: Kg)
  | no_haul_has_any(species: Species, left: Kg)
  | not_on_slip(species: Species)

// Has every species that's in the way, so that they can all be put right at once.
pub data CannotShare { obstacles: List<Obstacle> }

type WholeKg = Decimal(0)

// Brings each species on the slip that's outside the tolerance to exactly its landed weight.
pub fn share_out(
  hauls: [Weights],
  slip: Weights,
  tolerance: Percent,
  fixed: Fixed,
  off_slip: Set<Species>,
) -> List<Weights> fails CannotShare {
  var shared = copy hauls, obstacles = List<Obstacle>()
  for species, landed in slip {
    if compare(hauls, species, landed, tolerance).agrees() { continue }
    figures = share_species(hauls, species, landed, fixed) catch obstacle {
      obstacles.push(obstacle)
      continue
    }

    set_figures(edit shared, species, figures)
  }

  // It may be a misspelling of a species whose landed weight has just been shared out in full.
  for species in not_on_slip(hauls, slip) {
    if not off_slip.has(species) { obstacles.push(:not_on_slip(species)) }
  }

  if not obstacles.is_empty() { fail CannotShare { obstacles } }
  shared
}

// Lists the species that the hauls have some of, and that the slip doesn't name.
pub fn not_on_slip(hauls: [Weights], slip: Weights) -> List<Species> {
  species_in(hauls).filter(species => not slip.has(species) and total_of(hauls, species) > 0)
}

// Returns each haul's new weight of a species that doesn't total its landed weight.
fn share_species(hauls: [Weights], species: Species, landed: Kg, fixed: Fixed) -> List<Kg> {
  var free = List<Int>(), fixed_total: i128 = 0
  for at, weights in hauls {
    kg = weight_of(weights, species)
    is_fixed = fixed.has(at + 1, species)
    free.push(if is_fixed { 0 } else { kg })
    if is_fixed { fixed_total += kg }
  }

  if fixed_total > landed { fail Obstacle.too_much_fixed(species, fixed_total, landed) }
  left = landed - Int(fixed_total)

  // This gives what's left over to the largest remainders, and on a tie to the earlier haul.
  shares =
    WholeKg.units(left).split_by_weights(free) else fail Obstacle.no_haul_has_any(species, left)
  List.filled_by(hauls.size, at => {
    if fixed.has(at + 1, species) { weight_of(hauls[at], species) } else { shares[at].units }
  })
}

fn set_figures(edit hauls: List<Weights>, species: Species, figures: [Kg]) {
  require figures.size == hauls.size

  for at, kg in figures {
    // A figure of 0 kg that was entered at sea stays listed.
    if kg != weight_of(hauls[at], species) { changes.set(edit hauls[at], species, kg) }
  }
}
