// Shares the landed weights among the hauls, in proportion to what each has.
pub module

part proportion_rules

import decimal
import ./changes
import ./tolerance { Percent, compare, is_within }
import ./weights { Kg, Species, Weights, species_in, total_of, weight_of }

// The figures that sharing leaves alone. Hauls are numbered from 1.
pub data Fixed { hauls: Set<Int>, figures: Set<(Int, Species)> }

pub fn Fixed.has(self, haul: Int, species: Species) -> Bool {
  @hauls.has(haul) or @figures.has((haul, species))
}

pub type Obstacle =
  | too_much_fixed(species: Species, fixed: i128, landed: Kg)
  | no_haul_has_any(species: Species, left: Kg)
  | not_on_slip(species: Species)

// Has every species that's in the way, so that they can all be put right at once.
pub data CannotShare { obstacles: List<Obstacle> }

type WholeKg = Decimal(0)

// Brings each species on the slip that's outside the tolerance to exactly its landed weight.
pub fn share_out(
  hauls: [Weights],
  slip: Weights,
  tolerance: Percent,
  fixed: Fixed,
  off_slip: Set<Species>,
) -> List<Weights> fails CannotShare {
  claim succeeds
    == (all_have_room(hauls, slip, tolerance, fixed) and all_are_named(hauls, slip, off_slip))
  claim if succeeds { result.size == hauls.size }
  claim if succeeds { is_shared_out(hauls, result, slip, tolerance, fixed) }

  var shared = copy hauls, obstacles = List<Obstacle>()
  for species, landed in slip {
    invariant shared.size == hauls.size
    invariant obstacles.is_empty() == every done, its_landed in slip {
      _rest.has(done)
        or is_within(column(hauls, done).sum(), its_landed, tolerance)
        or has_room(column(hauls, done), done, its_landed, fixed)
    }

    invariant every other: Species {
      if _rest.has(other) {
        column(shared, other) == column(hauls, other)
      } else if obstacles.is_empty() {
        is_settled(column(hauls, other), column(shared, other), other, slip, tolerance, fixed)
      }
    }

    if compare(hauls, species, landed, tolerance).agrees() { continue }
    figures = share_species(hauls, species, landed, fixed) catch obstacle {
      obstacles.push(obstacle)
      continue
    }

    set_figures(edit shared, species, figures)
  }

  // It may be a misspelling of a species whose landed weight has just been shared out in full.
  unnamed = not_on_slip(hauls, slip).filter(species => not off_slip.has(species))
  prove every species: Species {
    unnamed.has(species) == (not_on_slip(hauls, slip).has(species) and not off_slip.has(species))
  }

  prove unnamed.is_empty() or unnamed.has(unnamed[0])
  prove unnamed.is_empty() == all_are_named(hauls, slip, off_slip)
  obstacles += unnamed.map(species => Obstacle.not_on_slip(species))

  if not obstacles.is_empty() { fail CannotShare { obstacles } }
  shared
}

// Lists the species that the hauls have some of, and that the slip doesn't name.
pub fn not_on_slip(hauls: [Weights], slip: Weights) -> List<Species> {
  claim every species: Species {
    result.has(species) == (not slip.has(species) and column(hauls, species).sum() != 0)
  }

  species_in(hauls).filter(species => not slip.has(species) and total_of(hauls, species) > 0)
}

// Returns each haul's new weight of a species that doesn't total its landed weight.
fn share_species(hauls: [Weights], species: Species, landed: Kg, fixed: Fixed) -> List<Kg> {
  claim succeeds == has_room(column(hauls, species), species, landed, fixed)
  claim if succeeds {
    is_fair(column(hauls, species), result, species, landed, fixed)
  }

  spec had = column(hauls, species)
  var free = List<Int>(), fixed_total: i128 = 0
  for at, weights in hauls {
    invariant free.size == at
    invariant every done in 0..at {
      free[done] == if is_fixed(fixed, done + 1, species) { 0 } else { had[done] }
    }

    invariant fixed_total == range_list(0, at)
      .sum(done => if is_fixed(fixed, done + 1, species) { had[done] } else { 0 })

    kg = weight_of(weights, species)
    stays = fixed.has(at + 1, species)
    free.push(if stays { 0 } else { kg })
    if stays { fixed_total += kg }
  }

  if fixed_total > landed { fail Obstacle.too_much_fixed(species, fixed_total, landed) }
  left = landed - Int(fixed_total)

  // This gives what's left over to the largest remainders, and on a tie to the earlier haul.
  shares =
    WholeKg.units(left).split_by_weights(free) else fail Obstacle.no_haul_has_any(species, left)
  figures: List<Kg> = List.filled_by(hauls.size, at => {
    if fixed.has(at + 1, species) { weight_of(hauls[at], species) } else { shares[at].units }
  })

  spec whole = free.sum()
  prove whole == free_kg(had, species, fixed)
  prove every at in 0..had.size { -whole < shares[at].units * whole - left * free[at] < whole }
  prove every at in 0..had.size {
    if free[at] == 0 { shares[at].units == 0 }
  }

  prove shares.map(share => share.units).sum() == left
  proof shares_and_fixed_add_up(had, shares.map(share => share.units), figures, species, fixed)
  figures
}

fn set_figures(edit hauls: List<Weights>, species: Species, figures: [Kg]) {
  require figures.size == hauls.size
  claim hauls.size == (old hauls).size and column(hauls, species) == figures
  claim every other: Species {
    other == species or column(hauls, other) == column(old hauls, other)
  }

  for at, kg in figures {
    invariant hauls.size == figures.size
    invariant every done in 0..at { weight_of(hauls[done], species) == figures[done] }
    invariant every haul in 0..hauls.size {
      every other: Species {
        other == species or hauls[haul].get(other) == (old hauls)[haul].get(other)
      }
    }

    // A figure of 0 kg that was entered at sea stays listed.
    if kg != weight_of(hauls[at], species) { changes.set(edit hauls[at], species, kg) }
  }
}
