// What makes a command a rerun, in terms that share no code with the steps that look for one.
part of repeats

// Whether the command, with these as its changes, asks for just what a saved amendment did, and
// by the same changes in any order. One that didn't save its changes goes by its figures alone.
pub spec fn asks_for(
  saved: Amendment,
  book: Logbook,
  options: AmendOptions,
  changes: [Change],
) -> Bool {
  if saved.given is some(given) and not is_permutation(given, changes) { return false }
  if options.share_request(changes) is some(request) {
    share.is_made_for(saved, book, request)
  } else {
    saved.by == options.by
      and saved.reason == options.reason
      and saved.share is none
      and is_made_by(saved.revisions, book, changes)
      and changes_each_haul(book, changes)
  }
}

// The same, where the changes name the versions that it replaced.
pub spec fn is_rerun(
  saved: Amendment,
  book: Logbook,
  options: AmendOptions,
  changes: List<Change>,
) -> Bool {
  are_in_full(changes, options, book, saved) and asks_for(saved, book, options, changes)
}

pub spec fn is_saved(book: Logbook, made: Amendment) -> Bool {
  any logged in book.amendments { identical(logged.amendment, made) }
}
