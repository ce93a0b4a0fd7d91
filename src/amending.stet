// Drafts the amendment that an amend command asks for, and previews it. Nothing here saves it.
import chain/draft
import chain/entries { Amendment, Change, Entry, Event }
import chain/logbook { Logbook, holds, keeps_hauls }
import ./arguments { AmendOptions }
import ./repeats
import ./report { Outcome }
import ./versions

// The amendment that a command asks for, once its species have been looked up.
pub fn amendment(book: Logbook, options: AmendOptions) -> Amendment {
  claim if succeeds { result.by == options.by and result.reason == options.reason }
  claim if succeeds {
    changes = repeats.resolve_versions(book, options)
    if options.share_request(changes) is some(request) {
      identical(result, repeats.resolve_share(book, request))
    } else {
      result.share is none and identical(result.revisions, draft.revise(book, changes))
    }
  }

  // A new amendment has the figures that the latest versions give, and saves the changes that it
  // was given. A rerun is never new.
  claim if succeeds and every number: Int { not holds(book, Event.amendment(result), number) } {
    changes = repeats.resolve_versions(book, options)
    versions.are_in_full(changes, options, book, none)
      and repeats.is_rerun(result, book, options, changes)
      and result.given == changes
  }

  claim every changes: List<Change> {
    if succeeds and any logged in book.amendments {
      repeats.is_rerun(logged.amendment, book, options, changes)
    } {
      any logged in book.amendments { logged.amendment.matches(result) }
    }
  }

  changes = repeats.resolve_versions(book, options)
  if options.share_request(changes) is some(request) {
    shared = repeats.resolve_share(book, request)

    // A new share's changes name the latest versions, and those are the ones that it replaces.
    prove repeats.is_saved(book, shared) or versions.are_in_full(changes, options, book, none)
    prove repeats.is_saved(book, shared) or versions.are_in_full(changes, options, book, shared)
    return shared
  }

  revisions = draft.revise(book, changes)
  prove every logged in book.amendments {
    if repeats.is_rerun(logged.amendment, book, options, changes) {
      logged.amendment.revisions == revisions
    }
  } by {
    draft.only_one_draft(revisions, logged.amendment.revisions, book, changes)
  }

  Amendment { by: options.by, reason: options.reason, revisions, given: changes }
}

// Takes the steps that `journal.record` does, but adds the amendment only to a copy in memory.
pub fn preview(book: Logbook, options: AmendOptions) -> Outcome {
  claim before amendment(of, given) { identical(of, book) and identical(given, options) }

  // It shows the amendment that was drafted, once the rules have accepted it into this logbook.
  claim before report.preview(of, shown) {
    identical(of, book)
      and last amendment returned made
      and identical(made, shown)
      and Logbook.add returned _
  }

  claim before Logbook.add(of, entry) {
    identical(of, book)
      and last amendment returned made
      and identical(entry.event, Event.amendment(made))
      and every number: Int { not holds(book, entry.event, number) }
  }

  claim before report.preview_of_repeat(number) {
    last amendment returned made and holds(book, Event.amendment(made), number)
  }

  // It's refused just when one of those steps refuses.
  claim fails == (amendment failed _ or Logbook.add failed _)

  drafted = amendment(book, options)
  event = Event.amendment(drafted)
  if book.number_of(event) is some(number) {
    return Outcome {
      output: report.preview_of_repeat(number),
      replacement: book.replacement(event, number),
    }
  }

  var trial = copy book
  _ = trial.add(Entry { recorded_at: Moment.epoch(), event })  // The time decides nothing.
  Outcome { output: report.preview(book, drafted) }
}

// Adds an amendment as the amend command does, then any other entries, and drafts it again. Nothing
// calls this: it's here for its claim.
pub fn is_amended_once(
  book: Logbook,
  options: AmendOptions,
  recorded_at: Moment,
  later: [Entry],
) -> ProofOnly<Bool> {
  // However it names its hauls, the second draft is an amendment that's already there.
  claim if succeeds { result }

  changes = repeats.resolve_versions(book, options)
  first = amendment(book, options)
  if book.number_of(:amendment(first)) is not none { return proof_only(true) }
  var amended = copy book
  spec added = first
  number = amended.add(Entry { recorded_at, event: :amendment(first) })
  for entry in later {
    // The amendment stays, and so do the versions that it was drafted from.
    invariant keeps_hauls(book.hauls, amended.hauls)
    invariant 1 <= number <= amended.amendments.size
      and identical(amended.amendments[number - 1].amendment, added)

    _ = amended.add(entry) catch _ { continue }
  }

  proof draft.draft_lasts(added.share?.changed else added.revisions, book, amended, changes)
  prove repeats.is_rerun(amended.amendments[number - 1].amendment, amended, options, changes)
  again = amendment(amended, options)
  proof_only(amended.number_of(:amendment(again)) is not none)
}
