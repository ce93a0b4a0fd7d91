// What a share's amendment has to be.
part of share

// Whether a `set` names this figure.
pub spec fn sets(request: Request, haul: Int, species: Species) -> Bool {
  any change in request.changes {
    change is :set(version, named, _) and version.haul == haul and named == species
  }
}

// Whether an amendment's share says what this request asks for.
pub spec fn is_record_of(share: Share, book: Logbook, request: Request) -> Bool {
  is_draft_of(share.changed, book, request.changes) and has_options_of(share, request)
}

pub spec fn has_options_of(share: Share, request: Request) -> Bool {
  share.slip == request.slip
    and (every species in share.off_slip { request.off_slip.has(species) })
    and every haul: Int {
      share.kept.has(haul) == request.kept.has(haul) and every species: Species {
        share.set.has((haul, species)) == sets(request, haul, species)
      }
    }
}

// Whether an amendment is the share that this request asks for.
pub spec fn is_made_for(made: Amendment, book: Logbook, request: Request) -> Bool {
  made.by == request.by
    and made.reason == request.reason
    and made.share is some(share)
    and is_made_by(share.changed, book, request.changes)
    and has_options_of(share, request)
}

// The same, given what the request's changes have made.
pub spec fn is_same_share(amendment: Amendment, request: Request, asked: Share) -> Bool {
  amendment.by == request.by
    and amendment.reason == request.reason
    and amendment.share is some(made)
    and made.slip == asked.slip
    and made.changed == asked.changed
    and (every haul: Int { made.kept.has(haul) == asked.kept.has(haul) })
    and (every figure: (Int, Species) { made.set.has(figure) == asked.set.has(figure) })
    and every species in made.off_slip { asked.off_slip.has(species) }
}

pub spec fn differs(before: Weights, after: Weights) -> Bool {
  any species: Species { (before.get(species) else 0) != (after.get(species) else 0) }
}
