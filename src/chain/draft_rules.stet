// What a draft has to be, in terms that share no code with it, and the lemmas that prove it.
part of draft

// The version of this haul that a change names, if it names one.
pub spec fn named_version(change: Change, haul: Int) -> Int? {
  match change {
    :move(source, _, _, _) if source.haul == haul => source.number
    :move(_, version, _, _) | :reclassify(version, _, _, _) | :set(version, _, _) => if version.haul
        == haul {
      version.number
    } else {
      none
    }
  }
}

// What a haul has of a species after one change, if it had `had` kilograms before.
pub spec fn kg_after(change: Change, haul: Int, species: Species, had: Int) -> Int {
  match change {
    :move(source, _, moved, kg) if source.haul == haul and moved == species => had - kg
    :move(_, target, moved, kg) if target.haul == haul and moved == species => had + kg
    :reclassify(version, wrong, _, kg) if version.haul == haul and wrong == species => had - kg
    :reclassify(version, _, right, kg) if version.haul == haul and right == species => had + kg
    :set(version, named, kg) if version.haul == haul and named == species => kg
    else => had
  }
}

pub spec fn kg_after_all(requested: [Change], haul: Int, species: Species, had: Int) -> Int {
  change = requested.last() else return had
  kg_after(change, haul, species, kg_after_all(requested[..requested.size - 1], haul, species, had))
}

pub spec fn has_version(book: Logbook, haul: Int, number: Int) -> Bool {
  1 <= haul <= book.hauls.size and 1 <= number <= book.hauls[haul - 1].revisions.size + 1
}

// The weight of one species, or with none, of all species together.
pub spec fn kg_in(weights: Weights, only: Species?) -> Int {
  if only is some(species) { weights.get(species) else 0 } else { weights.values().sum() }
}

pub spec fn saved_kg(book: Logbook, haul: Int, number: Int, only: Species?) -> Int {
  if not has_version(book, haul, number) { return 0 }
  chain = book.hauls[haul - 1]
  kg_in(if number == 1 { chain.at_sea.weights } else { chain.revisions[number - 2].weights }, only)
}

// Whether the draft revises just the versions that the changes name, and by just those changes.
pub spec fn is_draft_of(draft: Draft, book: Logbook, requested: [Change]) -> Bool {
  every haul: Int {
    if draft.get(haul) is some(revision) {
      has_version(book, haul, revision.replaces)
        and (any change in requested { named_version(change, haul) is not none })
        and (every change in requested {
          (named_version(change, haul) else revision.replaces) == revision.replaces
        })
        and every species: Species {
          (revision.weights.get(species) else 0) == kg_after_all(
            requested,
            haul,
            species,
            saved_kg(book, haul, revision.replaces, species),
          )
        }
    } else {
      every change in requested { named_version(change, haul) is none }
    }
  }
}

// What a version has of a species once these changes have been made to it.
pub spec fn drafted_kg(book: Logbook, done: [Change], version: Version, species: Species) -> Int {
  kg_after_all(done, version.haul, species, saved_kg(book, version.haul, version.number, species))
}

// Whether a version exists, and no earlier change has named another version of its haul.
pub spec fn can_name(book: Logbook, done: [Change], version: Version) -> Bool {
  has_version(book, version.haul, version.number) and every change in done {
    (named_version(change, version.haul) else version.number) == version.number
  }
}

// Whether a change can be made after those that are done.
pub spec fn is_possible(book: Logbook, done: [Change], change: Change) -> Bool {
  match change {
    :move(source, target, species, kg) => source.haul != target.haul
      and can_name(book, done, source)
      and can_name(book, done, target)
      and kg <= drafted_kg(book, done, source, species)
      and drafted_kg(book, done, target, species) + kg <= Int.max_value()
    :reclassify(version, wrong, right, kg) => wrong != right
      and can_name(book, done, version)
      and kg <= drafted_kg(book, done, version, wrong)
      and drafted_kg(book, done, version, right) + kg <= Int.max_value()
    :set(version, _, _) => can_name(book, done, version)
  }
}

// Whether every version that's named ends up with another weight of some species.
pub spec fn changes_each_haul(book: Logbook, requested: [Change]) -> Bool {
  every change in requested {
    every haul: Int {
      if named_version(change, haul) is some(number) { is_changed(book, requested, haul, number) }
    }
  }
}

pub spec fn is_changed(book: Logbook, requested: [Change], haul: Int, number: Int) -> Bool {
  any species: Species {
    kg_after_all(requested, haul, species, saved_kg(book, haul, number, species))
      != saved_kg(book, haul, number, species)
  }
}

// What a change does to one haul's place in the draft.
spec fn is_applied(before: Draft, after: Draft, book: Logbook, change: Change, haul: Int) -> Bool {
  number = named_version(change, haul) else return identical(after.get(haul), before.get(haul))
  revision = after.get(haul) else return false
  revision.replaces == number
    and if before.get(haul) is some(earlier) {
      earlier.replaces == number and every species: Species {
        (revision.weights.get(species) else 0)
          == kg_after(change, haul, species, earlier.weights.get(species) else 0)
      }
    } else {
      has_version(book, haul, number) and every species: Species {
        (revision.weights.get(species) else 0)
          == kg_after(change, haul, species, saved_kg(book, haul, number, species))
      }
    }
}

// Whether the draft has this version of its haul, or else could start from it.
spec fn can_draft(draft: Draft, book: Logbook, version: Version) -> Bool {
  revision = draft.get(version.haul) else return has_version(book, version.haul, version.number)
  revision.replaces == version.number
}

spec fn kg_so_far(draft: Draft, book: Logbook, version: Version, species: Species) -> Int {
  revision =
    draft.get(version.haul) else return saved_kg(book, version.haul, version.number, species)
  revision.weights.get(species) else 0
}

// The same as `is_possible`, but read from the draft.
spec fn can_apply(draft: Draft, book: Logbook, change: Change) -> Bool {
  match change {
    :move(source, target, species, kg) => source.haul != target.haul
      and can_draft(draft, book, source)
      and can_draft(draft, book, target)
      and kg <= kg_so_far(draft, book, source, species)
      and kg_so_far(draft, book, target, species) + kg <= Int.max_value()
    :reclassify(version, wrong, right, kg) => wrong != right
      and can_draft(draft, book, version)
      and kg <= kg_so_far(draft, book, version, wrong)
      and kg_so_far(draft, book, version, right) + kg <= Int.max_value()
    :set(version, _, _) => can_draft(draft, book, version)
  }
}

proof fn possible_changes_apply(draft: Draft, book: Logbook, done: [Change], change: Change) {
  require is_draft_of(draft, book, done)
  claim can_apply(draft, book, change) == is_possible(book, done, change)
}

proof fn one_more_change(
  before: Draft,
  after: Draft,
  book: Logbook,
  done: [Change],
  change: Change,
) {
  require is_draft_of(before, book, done)
  require every haul: Int { is_applied(before, after, book, change, haul) }
  claim is_draft_of(after, book, done + [change])
}

// This covers the first change that names a haul.
proof fn unnamed_haul_is_left_alone(requested: [Change], haul: Int, species: Species, had: Int) {
  about kg_after_all
  claim if every change in requested { named_version(change, haul) is none } {
    kg_after_all(requested, haul, species, had) == had
  }
}

// Whether a change gives a weight for this species in this haul.
pub spec fn names_figure(change: Change, haul: Int, species: Species) -> Bool {
  named_version(change, haul) is not none and match change {
    :move(_, _, named, _) | :set(_, named, _) => named == species
    :reclassify(_, wrong, right, _) => wrong == species or right == species
  }
}

// Whether a saved version lists a species at 0 kg, as an entry made at sea may.
pub spec fn lists_zero(book: Logbook, haul: Int, number: Int, species: Species) -> Bool {
  if not has_version(book, haul, number) { return false }
  chain = book.hauls[haul - 1]
  weights = if number == 1 { chain.at_sea.weights } else { chain.revisions[number - 2].weights }
  weights.get(species) == 0
}

// Whether the draft lists a species at 0 kg just where the old version did and no change names it.
pub spec fn lists_as_asked(draft: Draft, book: Logbook, requested: [Change]) -> Bool {
  every haul: Int {
    if draft.get(haul) is some(revision) {
      every species: Species {
        (revision.weights.get(species) == 0)
          == (lists_zero(book, haul, revision.replaces, species)
            and every change in requested { not names_figure(change, haul, species) })
      }
    }
  }
}

// What a change does to the species that one haul lists at 0 kg.
spec fn is_relisted(before: Draft, after: Draft, book: Logbook, change: Change, haul: Int) -> Bool {
  revision = after.get(haul) else return true
  every species: Species {
    (revision.weights.get(species) == 0)
      == (not names_figure(change, haul, species)
        and if before.get(haul) is some(earlier) {
          earlier.weights.get(species) == 0
        } else {
          lists_zero(book, haul, revision.replaces, species)
        })
  }
}

// Whether the changes can be made, and give just this draft.
pub spec fn is_made_by(draft: Draft, book: Logbook, requested: [Change]) -> Bool {
  (every at, change in requested { is_possible(book, requested[..at], change) })
    and is_draft_of(draft, book, requested)
    and lists_as_asked(draft, book, requested)
}

// The same changes give the same draft.
pub proof fn only_one_draft(one: Draft, other: Draft, book: Logbook, requested: [Change]) {
  require is_made_by(one, book, requested)
  claim is_made_by(other, book, requested) == (other == one)

  if is_made_by(other, book, requested) {
    prove every haul: Int { other.get(haul)?.replaces == one.get(haul)?.replaces }
    prove every haul: Int { other.get(haul) == one.get(haul) }
  }
}

// They do so whatever is entered later.
pub proof fn draft_lasts(draft: Draft, book: Logbook, later: Logbook, requested: [Change]) {
  require keeps_hauls(book.hauls, later.hauls) and is_made_by(draft, book, requested)
  claim is_made_by(draft, later, requested)
  claim changes_each_haul(later, requested) == changes_each_haul(book, requested)
}

// Whether a change is one that has to keep the trip's total of a species, or with none, of all.
pub spec fn keeps_total(change: Change, only: Species?) -> Bool {
  match change {
    :move(_, _, _, _) => true
    :reclassify(_, wrong, right, _) => only != wrong and only != right
    :set(_, species, _) => only is some(other) and other != species
  }
}

// How much more a haul's new version weighs than the one that it replaces.
pub spec fn haul_gain(draft: Draft, book: Logbook, haul: Int, only: Species?) -> Int {
  revision = draft.get(haul) else return 0
  kg_in(revision.weights, only) - saved_kg(book, haul, revision.replaces, only)
}

pub spec fn gain(draft: Draft, book: Logbook, only: Species?) -> Int {
  range_list(0, book.hauls.size).sum(at => haul_gain(draft, book, at + 1, only))
}

proof fn gain_of_one_haul(before: Draft, after: Draft, book: Logbook, haul: Int) {
  require 1 <= haul <= book.hauls.size
  require every other: Int {
    other == haul or identical(after.get(other), before.get(other))
  }

  claim every only: Species? {
    gain(after, book, only) - haul_gain(after, book, haul, only)
      == gain(before, book, only) - haul_gain(before, book, haul, only)
  } by {
    sum_differs_at(
      range_list(0, book.hauls.size),
      haul - 1,
      at => haul_gain(after, book, at + 1, only),
      at => haul_gain(before, book, at + 1, only),
    )
  }
}

proof fn gains_add_up(
  before: [Weights],
  after: [Weights],
  draft: Draft,
  book: Logbook,
  only: Species?,
) {
  require before.size == after.size
  require every at in 0..before.size {
    kg_in(after[at], only) == kg_in(before[at], only) + haul_gain(draft, book, at + 1, only)
  }

  claim after.sum(weights => kg_in(weights, only))
    == before.sum(weights => kg_in(weights, only))
      + range_list(0, before.size).sum(at => haul_gain(draft, book, at + 1, only))

  if not before.is_empty() {
    gains_add_up(before[..before.size - 1], after[..after.size - 1], draft, book, only)
  }
}

// Drafts an amendment and adds it, as the amend command does. Nothing calls this: it's here for its
// claim.
pub fn keeps_the_catch(
  book: Logbook,
  requested: [Change],
  by: Words,
  reason: Words,
  recorded_at: Moment,
  only: Species?,
) -> ProofOnly<Bool> {
  require not requested.is_empty()
  proved require every change in requested { keeps_total(change, only) }

  // Moves never make or lose a kilogram of any species, and reclassifying keeps the trip's total.
  claim if succeeds { result }

  var amended = copy book
  revisions = revise(book, requested)
  spec new_versions = revisions
  _ = amended.add(Entry { recorded_at, event: :amendment(Amendment { by, reason, revisions }) })
  (before, after) = (book.latest_weights(), amended.latest_weights())
  proof gains_add_up(before, after, new_versions, book, only)
  proof_only(
    after.sum(weights => kg_in(weights, only)) == before.sum(weights => kg_in(weights, only))
  )
}
