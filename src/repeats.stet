// Recognizes a command that has been carried out already, so that it never counts twice.
//
// A *repeat* is an entry that the logbook already holds. It's confirmed under its first number, and
// isn't added. A *rerun* is an amend command that asks for just what a saved amendment did, once
// its hauls' numbers are read as the versions that were then replaced. Every rerun drafts a repeat,
// but so can other changes, if they give the same figures and name every version in full.
//
// A command's words can come to mean something else after it has been carried out. So steps 1 to 3
// each keep the old meaning if that leads to a saved entry, and otherwise take today's. Only step 4
// decides that the entry is a repeat.
//
// 1. Species. Names are read as an older release read them, if that makes a haul or a slip a repeat
//    (`resolve_haul`, `resolve_slip`), or makes an amend command a rerun of an amendment from such
//    a release (`resolve_species`). A haul or a slip goes straight on to step 4.
// 2. Versions. In a rerun, a haul's number alone is the version that the first such amendment
//    replaced, and otherwise it's the latest (`resolve_versions`). Only this step's test of a
//    rerun, which step 1 borrows, compares the changes themselves.
// 3. Figures. The same changes to the same versions always give the same figures (`draft.revise`).
//    A share would come out differently, so one that has been asked for before gets the amendment
//    that it made then (`resolve_share`).
// 4. The entry. It's a repeat if a saved one has the same words and figures (`Logbook.number_of`).
//    For an amendment, that leaves out the changes that it was given (`Amendment.matches`).
//
// `run` in main.stet takes step 1, and `amending.amendment` steps 2 and 3. `journal.record` takes
// step 4 before it saves anything, and so does `amending.preview`.
part repeats_rules

import chain/draft { changes_each_haul, is_made_by }
import chain/entries { Amendment, Change, Event, Haul, Share, Slip }
import chain/logbook { Logbook, Refusal }
import chain/share { is_made_for, is_record_of, is_same_share }
import reconcile/weights { Weights }
import ./arguments { AmendOptions, HaulOptions, SlipOptions, VersionName, Weight }
import ./spelling { Spellings, differs_only_in_species, has_listed_kg }
import ./versions { are_in_full, names_missing_haul }

// Step 1 for a haul.
pub fn resolve_haul(book: Logbook, options: HaulOptions) -> Haul {
  claim if succeeds {
    result == options.haul(result.weights) and has_listed_kg(result.weights, options.weights)
  }

  options.haul(resolve_weights(book, options.weights, caught => :haul(options.haul(caught))))
}

// Step 1 for a slip.
pub fn resolve_slip(book: Logbook, options: SlipOptions) -> Slip {
  claim if succeeds {
    result == options.slip(result.landed) and has_listed_kg(result.landed, options.weights)
  }

  options.slip(resolve_weights(book, options.weights, landed => :slip(options.slip(landed))))
}

// `entry` makes the haul or the slip that has these weights.
fn resolve_weights(book: Logbook, listed: [Weight], entry: fn(Weights) -> Event) -> Weights {
  spellings = Spellings.new(book)
  if spellings.older_weights(listed) is some(older) and book.number_of(entry(older)) is not none {
    return older
  }

  spellings.weights(listed)
}

// Step 1 for an amendment. Returns the same options, with the species that their names mean.
pub fn resolve_species(book: Logbook, options: AmendOptions) -> AmendOptions {
  claim differs_only_in_species(result, options)

  meant = Spellings.new(book).amend_options(options)
  older = spelling.older_amend_options(options)
  if older != meant and reruns_older_amendment(book, older) { older } else { meant }
}

// Whether the command is a rerun of an amendment from a release that didn't save its changes.
fn reruns_older_amendment(book: Logbook, options: AmendOptions) -> Bool {
  names = options.changes.flat_map(option => option.names())
  book.amendments.any(logged => {
    logged.amendment.given is none and as_rerun(book, logged.amendment, options, names) is not none
  })
}

// Step 2. Returns the command's changes, with every version in full.
pub fn resolve_versions(book: Logbook, options: AmendOptions) -> List<Change> {
  // It's refused just when a number alone is no haul's.
  claim fails == any option in options.changes { names_missing_haul(option, book) }

  // A version in full stays as it was typed. A number alone is the latest, except in a rerun.
  claim if succeeds {
    are_in_full(result, options, book, none)
      or any logged in book.amendments { is_rerun(logged.amendment, book, options, result) }
  }

  // No rerun is missed.
  claim every changes: List<Change> {
    if succeeds
        and any logged in book.amendments { is_rerun(logged.amendment, book, options, changes) } {
      any logged in book.amendments { is_rerun(logged.amendment, book, options, result) }
    }
  }

  names = options.changes.flat_map(option => option.names())
  for name in names {
    if name.number is none and not 1 <= name.haul <= book.hauls.size {
      fail Refusal.no_such_haul(name.haul)
    }
  }

  for logged in book.amendments {
    if as_rerun(book, logged.amendment, options, names) is some(again) { return again }
  }

  options.changes.map(option => versions.in_full(option, book, Map()))
}

// The command's changes with every version in full, if it's a rerun of this amendment. `names` are
// all that its changes have.
fn as_rerun(
  book: Logbook,
  saved: Amendment,
  options: AmendOptions,
  names: [VersionName],
) -> List<Change>? {
  proved require names == options.changes.flat_map(option => option.names())
  claim if result is some(again) { is_rerun(saved, book, options, again) }
  claim every changes: List<Change> {
    if is_rerun(saved, book, options, changes) { result is not none }
  }

  if not names.all(name => versions.replaces(saved, name)) { return none }
  again = options.changes.map(option => versions.in_full(option, book, saved.revisions))
  prove are_in_full(again, options, book, saved)
  if is_asking_for(book, saved, options, again) { again } else { none }
}

// Whether the command, with these as its changes, asks for the saved amendment.
fn is_asking_for(
  book: Logbook,
  saved: Amendment,
  options: AmendOptions,
  changes: [Change],
) -> Bool {
  claim result == asks_for(saved, book, options, changes)

  if saved.by != options.by or saved.reason != options.reason { return false }
  if saved.given is some(given) and tally(given) != tally(changes) { return false }

  // Changes that can't be made to its versions didn't make it.
  if options.share_request(changes) is some(request) {
    asked = share.asked_for(book, request) catch _ { return false }
    return matches_share(saved, request, asked)
  }

  revisions = draft.revise(book, changes) catch _ { return false }
  proof draft.only_one_draft(revisions, saved.revisions, book, changes)
  saved.share is none and saved.revisions == revisions
}

// How many times each change is given.
fn tally(changes: [Change]) -> Map<Change, Int> {
  claim every change: Change {
    result.get(change) == if changes.has(change) { some(changes.count_of(change)) } else { none }
  }

  var counts = Map<Change, Int>()
  for change in changes { counts.increment(change) }
  counts
}

// Step 3 for a share. Returns the amendment that this request has already made, or else a new one.
pub fn resolve_share(book: Logbook, request: share.Request) -> Amendment {
  // Whether it's new or a repeat, it records this request.
  claim if succeeds {
    result.by == request.by
      and result.reason == request.reason
      and result.share is some(record)
      and is_record_of(record, book, request)
  }

  claim if succeeds {
    is_saved(book, result)
      or last share.new_amendment(of) returned made
        and identical(of, book)
        and identical(made, result)
  }

  // A new one replaces each version that a change names.
  claim if succeeds and not is_saved(book, result) and result.share is some(record) {
    every haul, named in record.changed { result.revisions.get(haul)?.replaces == named.replaces }
  }

  // A request that has made its amendment never makes another.
  claim if succeeds
      and any logged in book.amendments { is_made_for(logged.amendment, book, request) } {
    is_saved(book, result)
  }

  claim if succeeds and not is_saved(book, result) {
    is_made_for(result, book, request) and result.given == request.changes
  }

  asked = share.asked_for(book, request)
  for logged in book.amendments {
    if matches_share(logged.amendment, request, asked) { return logged.amendment }
  }

  share.new_amendment(book, request, asked)
}

// The order of the options doesn't matter, nor does an --off-slip that the saved share didn't need.
fn matches_share(saved: Amendment, request: share.Request, asked: Share) -> Bool {
  claim result == is_same_share(saved, request, asked)

  made = saved.share else return false
  saved.by == request.by
    and saved.reason == request.reason
    and made.slip == asked.slip
    and made.changed == asked.changed
    and share.fixed_by(made) == share.fixed_by(asked)
    and made.off_slip.all(species => asked.off_slip.has(species))
}
