// What a share's amendment has to be, and why it's never added twice.
part of share

// Whether the request fixes this figure.
pub spec fn fixes(request: Request, haul: Int, species: Species) -> Bool {
  request.kept.has(haul) or any change in request.changes {
    change is :set(version, named, _) and version.haul == haul and named == species
  }
}

// Whether an amendment's share says what this request asks for.
pub spec fn is_record_of(share: Share, book: Logbook, request: Request) -> Bool {
  share.slip == request.slip
    and is_draft_of(share.changed, book, request.changes)
    and (every species in share.off_slip { request.off_slip.has(species) })
    and every haul: Int {
      every species: Species {
        (share.kept.has(haul) or share.set.has((haul, species))) == fixes(request, haul, species)
      }
    }
}

pub spec fn differs(before: Weights, after: Weights) -> Bool {
  any species: Species { (before.get(species) else 0) != (after.get(species) else 0) }
}

pub spec fn is_saved(book: Logbook, made: Amendment) -> Bool {
  any logged in book.amendments { identical(logged.amendment, made) }
}

proof fn equal_drafts(one: Draft, other: Draft, book: Logbook, changes: [Change]) {
  require one == other and is_draft_of(other, book, changes)
  claim is_draft_of(one, book, changes)

  prove every haul: Int { one.get(haul) == other.get(haul) }
  prove every haul, revision in one {
    other.get(haul) is some(its)
      and its.replaces == revision.replaces
      and every species: Species { its.weights.get(species) == revision.weights.get(species) }
  }
}
