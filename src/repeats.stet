// Reads a command as it was read before, if it has been carried out already.
part repeats_rules

import chain/draft { changes_each_haul, is_made_by }
import chain/entries { Amendment, Change, Event, Haul, Slip }
import chain/logbook { Logbook, Refusal }
import chain/share
import reconcile/weights { Weights }
import ./arguments { AmendOptions, HaulOptions, SlipOptions, VersionName, Weight }
import ./spelling { Spellings, differs_only_in_species, has_listed_kg }
import ./versions { are_in_full, names_missing_haul }

pub fn resolve_haul(book: Logbook, options: HaulOptions) -> Haul {
  claim if succeeds {
    result == options.haul(result.weights) and has_listed_kg(result.weights, options.weights)
  }

  options.haul(resolve_weights(book, options.weights, caught => :haul(options.haul(caught))))
}

pub fn resolve_slip(book: Logbook, options: SlipOptions) -> Slip {
  claim if succeeds {
    result == options.slip(result.landed) and has_listed_kg(result.landed, options.weights)
  }

  options.slip(resolve_weights(book, options.weights, landed => :slip(options.slip(landed))))
}

// `entry` makes the haul or the slip that has these weights.
fn resolve_weights(book: Logbook, listed: [Weight], entry: fn(Weights) -> Event) -> Weights {
  spellings = Spellings.new(book)
  if spellings.older_weights(listed) is some(older) and book.number_of(entry(older)) is not none {
    return older
  }

  spellings.weights(listed)
}

// The same options, with the species that their names mean.
pub fn resolve_species(book: Logbook, options: AmendOptions) -> AmendOptions {
  claim differs_only_in_species(result, options)

  meant = Spellings.new(book).amend_options(options)
  older = spelling.older_amend_options(options)
  if older != meant and reruns_older_amendment(book, older) { older } else { meant }
}

// Whether the command is a rerun of an amendment from a release that didn't save its changes.
fn reruns_older_amendment(book: Logbook, options: AmendOptions) -> Bool {
  names = options.changes.flat_map(option => option.names())
  book.amendments.any(logged => {
    logged.amendment.given is none and as_rerun(book, logged.amendment, options, names) is not none
  })
}

// The command's changes, with every version in full.
pub fn resolve_versions(book: Logbook, options: AmendOptions) -> List<Change> {
  // It's refused just when a number alone is no haul's.
  claim fails == any option in options.changes { names_missing_haul(option, book) }

  // A version in full stays as it was typed. A number alone is the latest, except in a rerun.
  claim if succeeds {
    are_in_full(result, options, book, none)
      or any logged in book.amendments { is_rerun(logged.amendment, book, options, result) }
  }

  // No rerun is missed.
  claim every changes: List<Change> {
    if succeeds
        and any logged in book.amendments { is_rerun(logged.amendment, book, options, changes) } {
      any logged in book.amendments { is_rerun(logged.amendment, book, options, result) }
    }
  }

  names = options.changes.flat_map(option => option.names())
  for name in names {
    if name.number is none and not 1 <= name.haul <= book.hauls.size {
      fail Refusal.no_such_haul(name.haul)
    }
  }

  for logged in book.amendments {
    if as_rerun(book, logged.amendment, options, names) is some(again) { return again }
  }

  options.changes.map(option => versions.in_full(option, book, Map()))
}

// The command's changes with every version in full, if it's a rerun of this amendment. `names` are
// all that its changes have.
fn as_rerun(
  book: Logbook,
  saved: Amendment,
  options: AmendOptions,
  names: [VersionName],
) -> List<Change>? {
  proved require names == options.changes.flat_map(option => option.names())
  claim if result is some(again) { is_rerun(saved, book, options, again) }
  claim every changes: List<Change> {
    if is_rerun(saved, book, options, changes) { result is not none }
  }

  if not names.all(name => versions.replaces(saved, name)) { return none }
  again = options.changes.map(option => versions.in_full(option, book, saved.revisions))
  prove are_in_full(again, options, book, saved)
  if is_asking_for(book, saved, options, again) { again } else { none }
}

// Whether the command, with these as its changes, asks for the saved amendment.
fn is_asking_for(
  book: Logbook,
  saved: Amendment,
  options: AmendOptions,
  changes: [Change],
) -> Bool {
  claim result == asks_for(saved, book, options, changes)

  if saved.by != options.by or saved.reason != options.reason { return false }
  if saved.given is some(given) and tally(given) != tally(changes) { return false }

  // Changes that can't be made to its versions didn't make it.
  if options.share_request(changes) is some(request) {
    return share.is_repeat(book, saved, request) catch _ { false }
  }

  revisions = draft.revise(book, changes) catch _ { return false }
  proof draft.only_one_draft(revisions, saved.revisions, book, changes)
  saved.share is none and saved.revisions == revisions
}

// How many times each change is given.
fn tally(changes: [Change]) -> Map<Change, Int> {
  claim every change: Change {
    result.get(change) == if changes.has(change) { some(changes.count_of(change)) } else { none }
  }

  var counts = Map<Change, Int>()
  for change in changes { counts.increment(change) }
  counts
}
