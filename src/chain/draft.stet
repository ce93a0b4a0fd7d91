// Turns the changes that someone asks for into new versions of the hauls that they name.
//
// A draft depends only on the versions that are named, which never change. So the same request
// always gives the same amendment, and the logbook can tell when it's a repeat.
pub module

part draft_rules

import reconcile/changes
import reconcile/weights { Kg, Species, Weights, species_in, weight_of }
import ./entries { Amendment, Change, Entry, Revision, Revisions, Version, Words }
import ./logbook { Logbook, Refusal, keeps_hauls }

pub type DraftError =
  | no_such_version(Version)
  | two_versions(haul: Int)
  | same_haul(haul: Int)
  | same_species(Species)
  | bad_weight(haul: Int, changes.WeightError)
  | unchanged(haul: Int)

// The new versions so far, by their haul's number.
pub type Draft = Map<Int, Revision>

// Makes the changes, which have to leave each haul that they name different.
pub fn revise(book: Logbook, requested: [Change]) -> Revisions {
  require not requested.is_empty()

  // A request is drafted exactly when each change is possible in its turn, and each haul changes.
  claim succeeds
    == (changes_each_haul(book, requested)
      and every at, change in requested { is_possible(book, requested[..at], change) })

  // The new versions are those that were asked for, to the kilogram.
  claim if succeeds { is_draft_of(result, book, requested) }
  claim if succeeds { lists_as_asked(result, book, requested) }

  // Together, they weigh what the versions that they replace did, unless a change says otherwise.
  claim every only: Species? {
    if succeeds and requested.all(change => keeps_total(change, only)) {
      gain(result, book, only) == 0
    }
  }

  draft = make_changes(book, requested)
  for haul, revision in draft {
    invariant every done, its in draft {
      _rest.has(done) or is_changed(book, requested, done, its.replaces)
    }

    before = saved_weights(book, Version { haul, number: revision.replaces })
    changed = changed_species(before, revision.weights)
    if changed.is_empty() { fail DraftError.unchanged(haul) }
    prove changed.has(changed[0])
  }

  draft
}

// Makes the changes in order, each to the result of those before it.
pub fn make_changes(book: Logbook, requested: [Change]) -> Draft {
  claim succeeds == every at, change in requested { is_possible(book, requested[..at], change) }
  claim if succeeds { is_draft_of(result, book, requested) }
  claim if succeeds { lists_as_asked(result, book, requested) }
  claim every only: Species? {
    if succeeds and requested.all(change => keeps_total(change, only)) {
      gain(result, book, only) == 0
    }
  }

  var draft = Draft()
  for at, change in requested {
    // The draft holds just the changes so far, and each of them was possible.
    invariant is_draft_of(draft, book, requested[..at])
    invariant lists_as_asked(draft, book, requested[..at])
    invariant every done in 0..at { is_possible(book, requested[..done], requested[done]) }
    invariant every only: Species? {
      if requested[..at].all(change => keeps_total(change, only)) { gain(draft, book, only) == 0 }
    }

    spec before = draft
    proof possible_changes_apply(draft, book, requested[..at], change)
    apply(edit draft, book, change)
    proof one_more_change(before, draft, book, requested[..at], change)
  }

  draft
}

pub fn changed_species(before: Weights, after: Weights) -> List<Species> {
  claim every species: Species {
    result.has(species) == ((before.get(species) else 0) != (after.get(species) else 0))
  }

  species_in([before, after])
    .filter(species => weight_of(before, species) != weight_of(after, species))
}

fn apply(edit draft: Draft, book: Logbook, change: Change) {
  proved require every haul, _ in draft { 1 <= haul <= book.hauls.size }
  claim succeeds == can_apply(old draft, book, change)
  claim every only: Species? {
    if succeeds and keeps_total(change, only) {
      gain(draft, book, only) == gain(old draft, book, only)
    }
  }

  claim if succeeds {
    every haul: Int { is_applied(old draft, draft, book, change, haul) }
  }

  claim if succeeds {
    every haul: Int { is_relisted(old draft, draft, book, change, haul) }
  }

  match change {
    :move(source, target, species, kg) => {
      if source.haul == target.haul { fail DraftError.same_haul(source.haul) }
      var giver = drafted(draft, book, source), taker = drafted(draft, book, target)
      changes.move(edit giver.weights, edit taker.weights, species, kg) catch e {
        fail DraftError.bad_weight(
          if e is :too_little(_, _) { source.haul } else { target.haul },
          e,
        )
      }

      draft[source.haul] = giver
      spec halfway = draft
      draft[target.haul] = taker
      proof gain_of_one_haul(old draft, halfway, book, source.haul)
      proof gain_of_one_haul(halfway, draft, book, target.haul)
    }
    :reclassify(version, wrong, right, kg) => {
      if wrong == right { fail DraftError.same_species(wrong) }
      var revision = drafted(draft, book, version)
      changes.reclassify(edit revision.weights, wrong, right, kg) catch e {
        fail DraftError.bad_weight(version.haul, e)
      }

      draft[version.haul] = revision
      proof gain_of_one_haul(old draft, draft, book, version.haul)
    }
    :set(version, species, kg) => {
      var revision = drafted(draft, book, version)
      changes.set(edit revision.weights, species, kg)
      draft[version.haul] = revision
      proof gain_of_one_haul(old draft, draft, book, version.haul)
    }
  }
}

// Returns the revision that replaces this version, with any changes that it has had so far.
fn drafted(draft: Draft, book: Logbook, version: Version) -> Revision {
  revision = draft.get(version.haul)
    else return Revision { replaces: version.number, weights: saved_weights(book, version) }
  if revision.replaces != version.number { fail DraftError.two_versions(version.haul) }
  revision
}

fn saved_weights(book: Logbook, version: Version) -> Weights {
  book.chain(version.haul).weights_at(version.number) else fail DraftError.no_such_version(version)
}
