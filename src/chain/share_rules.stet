// What a share's amendment has to be, and why it's never added twice.
part of share

// Whether a `set` names this figure.
pub spec fn sets(request: Request, haul: Int, species: Species) -> Bool {
  any change in request.changes {
    change is :set(version, named, _) and version.haul == haul and named == species
  }
}

// Whether an amendment's share says what this request asks for.
pub spec fn is_record_of(share: Share, book: Logbook, request: Request) -> Bool {
  is_draft_of(share.changed, book, request.changes) and has_options_of(share, request)
}

pub spec fn has_options_of(share: Share, request: Request) -> Bool {
  share.slip == request.slip
    and (every species in share.off_slip { request.off_slip.has(species) })
    and every haul: Int {
      share.kept.has(haul) == request.kept.has(haul) and every species: Species {
        share.set.has((haul, species)) == sets(request, haul, species)
      }
    }
}

// Whether an amendment is the share that this request asks for.
pub spec fn is_made_for(made: Amendment, book: Logbook, request: Request) -> Bool {
  made.by == request.by
    and made.reason == request.reason
    and made.share is some(share)
    and is_made_by(share.changed, book, request.changes)
    and has_options_of(share, request)
}

spec fn asks_the_same(made: Share, asked: Share) -> Bool {
  made.slip == asked.slip
    and made.changed == asked.changed
    and (every haul: Int { made.kept.has(haul) == asked.kept.has(haul) })
    and (every figure: (Int, Species) { made.set.has(figure) == asked.set.has(figure) })
    and every species in made.off_slip { asked.off_slip.has(species) }
}

pub spec fn differs(before: Weights, after: Weights) -> Bool {
  any species: Species { (before.get(species) else 0) != (after.get(species) else 0) }
}

pub spec fn is_saved(book: Logbook, made: Amendment) -> Bool {
  any logged in book.amendments { identical(logged.amendment, made) }
}

pub spec fn is_made_without_changes(made: Amendment, request: Request) -> Bool {
  request.changes.is_empty()
    and made.by == request.by
    and made.reason == request.reason
    and made.share is some(share)
    and share.changed.is_empty()
    and has_options_of(share, request)
}

// The version that the first change names first.
pub spec fn first_named(request: Request) -> Version? {
  match try request.changes.first() {
    :move(named, _, _, _) | :reclassify(named, _, _, _) | :set(named, _, _) => named
  }
}

pub spec fn names_replaced(book: Logbook, request: Request) -> Bool {
  version = first_named(request) else return false
  1 <= version.haul <= book.hauls.size
    and version.number <= book.hauls[version.haul - 1].revisions.size
}

// Once this is true of a request it stays true, and the request can't make a new amendment.
pub spec fn is_spent(book: Logbook, request: Request) -> Bool {
  names_replaced(book, request)
    or any logged in book.amendments { is_made_without_changes(logged.amendment, request) }
}

// Adds a share as the amend command does, then any other entries, and drafts the share again.
// Nothing calls this: it's here for its claim.
pub fn is_added_once(
  book: Logbook,
  request: Request,
  recorded_at: Moment,
  later: [Entry],
) -> ProofOnly<Bool> {
  // Whatever was entered in between, the second draft is an amendment that's already there.
  claim if succeeds { result }

  var amended = copy book
  first = amendment(book, request)
  if book.number_of(:amendment(first)) is not none { return proof_only(true) }
  spec revisions = first.revisions
  _ = amended.add(Entry { recorded_at, event: :amendment(first) })

  // A share with changes has now replaced a version that it names. One without is found by its
  // record.
  prove if first_named(request) is some(version) {
    revisions.get(version.haul) is some(revision) and revision.replaces == version.number
  }

  prove if not request.changes.is_empty() { names_replaced(amended, request) }
  for entry in later {
    // No entry undoes that.
    invariant is_spent(amended, request)

    _ = amended.add(entry) catch _ { continue }
  }

  again = amendment(amended, request)
  proof_only(amended.number_of(:amendment(again)) is not none)
}
