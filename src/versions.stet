// Works out which version is meant where a change names a haul by its number alone.
//
// That's the latest, unless the command has been carried out already. Its own amendment has then
// moved the latest on, so it goes on meaning the versions that it replaced, and is known as a
// repeat.
part versions_rules

import chain/draft { changes_each_haul, is_made_by }
import chain/entries { Amendment, Change, Revision, Version }
import chain/logbook { Logbook, Refusal }
import chain/share
import ./arguments { AmendOptions, ChangeOption, VersionName }

// The command's changes, with every version in full.
pub fn changes_in_full(book: Logbook, options: AmendOptions) -> List<Change> {
  // It's refused just when a number alone is no haul's.
  claim fails == any option in options.changes { names_missing_haul(option, book) }

  // A version in full stays as it was typed. A number alone is the latest, except in a rerun.
  claim if succeeds {
    are_in_full(result, options, book, none)
      or any logged in book.amendments { is_rerun(logged.amendment, book, options, result) }
  }

  // No rerun is missed.
  claim every changes: List<Change> {
    if succeeds
        and any logged in book.amendments { is_rerun(logged.amendment, book, options, changes) } {
      any logged in book.amendments { is_rerun(logged.amendment, book, options, result) }
    }
  }

  names = options.changes.flat_map(option => option.names())
  for name in names {
    if name.number is none and not 1 <= name.haul <= book.hauls.size {
      fail Refusal.no_such_haul(name.haul)
    }
  }

  for logged in book.amendments {
    if as_rerun(book, logged.amendment, options, names) is some(again) { return again }
  }

  options.changes.map(option => in_full(option, book, Map()))
}

// Whether the command is a rerun of an amendment from a release that didn't save its changes.
pub fn reruns_older_amendment(book: Logbook, options: AmendOptions) -> Bool {
  names = options.changes.flat_map(option => option.names())
  book.amendments.any(logged => {
    logged.amendment.given is none and as_rerun(book, logged.amendment, options, names) is not none
  })
}

// The command's changes with every version in full, if it's a rerun of this amendment. `names` are
// all that its changes have.
fn as_rerun(
  book: Logbook,
  earlier: Amendment,
  options: AmendOptions,
  names: [VersionName],
) -> List<Change>? {
  proved require names == options.changes.flat_map(option => option.names())
  claim if result is some(again) { is_rerun(earlier, book, options, again) }
  claim every changes: List<Change> {
    if is_rerun(earlier, book, options, changes) { result is not none }
  }

  if not names.all(name => replaces(earlier, name)) { return none }
  again = options.changes.map(option => in_full(option, book, earlier.revisions))
  prove are_in_full(again, options, book, earlier)
  if repeats(book, earlier, options, again) { again } else { none }
}

// Whether an amendment replaced a version that this name could stand for.
fn replaces(earlier: Amendment, name: VersionName) -> Bool {
  revision = earlier.revisions.get(name.haul) else return false
  (name.number else revision.replaces) == revision.replaces
}

// Whether the command, with these as its changes, asks for the earlier amendment.
fn repeats(book: Logbook, earlier: Amendment, options: AmendOptions, changes: [Change]) -> Bool {
  claim result == asks_for(earlier, book, options, changes)

  if earlier.by != options.by or earlier.reason != options.reason { return false }
  if earlier.given is some(given) and tally(given) != tally(changes) { return false }

  // Changes that can't be made to its versions didn't make it.
  if options.share_request(changes) is some(request) {
    return share.is_repeat(book, earlier, request) catch _ { false }
  }

  revisions = draft.revise(book, changes) catch _ { return false }
  proof draft.only_one_draft(revisions, earlier.revisions, book, changes)
  earlier.share is none and earlier.revisions == revisions
}

// How many times each change is given.
fn tally(changes: [Change]) -> Map<Change, Int> {
  claim every change: Change {
    result.get(change) == if changes.has(change) { some(changes.count_of(change)) } else { none }
  }

  var counts = Map<Change, Int>()
  for change in changes { counts.increment(change) }
  counts
}

fn in_full(option: ChangeOption, book: Logbook, earlier: Map<Int, Revision>) -> Change {
  claim if earlier.is_empty() { is_in_full(result, option, book, none) }
  claim every made: Amendment {
    if identical(made.revisions, earlier)
        and every name in option.names() { replaces(made, name) } {
      is_in_full(result, option, book, made)
    }
  }

  match option {
    :move(source, target, weight) => :move(
      version(source, book, earlier),
      version(target, book, earlier),
      weight.name.species,
      weight.kg,
    )
    :reclassify(name, weight, right) =>
      :reclassify(version(name, book, earlier), weight.name.species, right.species, weight.kg)
    :set(name, weight) => :set(version(name, book, earlier), weight.name.species, weight.kg)
  }
}

fn version(name: VersionName, book: Logbook, earlier: Map<Int, Revision>) -> Version {
  number = name.number
    else earlier.get(name.haul)?.replaces
    else book.hauls[name.haul - 1].latest_version()
  Version { haul: name.haul, number }
}
