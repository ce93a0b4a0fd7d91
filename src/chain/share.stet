// Drafts the amendment that shares a slip's landed weights among the hauls.
//
// Unlike a draft of changes, this depends on every haul's latest version, so it would come out
// differently once it's saved. The amendment therefore keeps what was asked for, to know a repeat.
pub module

part share_rules

import reconcile/proportion { Fixed, column, is_shared_out, not_on_slip, share_out }
import reconcile/weights { Species, Weights }
import ./draft { Draft, DraftError, changed_species, is_draft_of, is_made_by, make_changes }
import ./entries { Amendment, Change, Revision, Share, Words }
import ./logbook { Chain, Logbook, Refusal, check_names_latest, names_latest, weights_after }

pub data Request {
  by: Words,
  reason: Words,
  slip: Int,
  changes: List<Change>,
  kept: List<Int>,
  off_slip: List<Species>,
}

pub type ShareError = not_in_force(slip: Int, in_force: Int) | nothing_to_share

// What a share's amendment keeps of its request. Fails if the changes can't be made.
pub fn asked_for(book: Logbook, request: Request) -> Share {
  claim if succeeds {
    is_record_of(result, book, request) and result.off_slip == request.off_slip
  }

  claim if succeeds { is_made_by(result.changed, book, request.changes) }

  // That's all it takes to tell whether an amendment is the share that this request asks for.
  claim every made: Amendment {
    is_made_for(made, book, request) == (succeeds and is_same_share(made, request, result))
  }

  changed = make_changes(book, request.changes)
  prove every other: Draft {
    is_made_by(other, book, request.changes) == (other == changed)
  } by {
    draft.only_one_draft(changed, other, book, request.changes)
  }

  Share {
    slip: request.slip,
    changed,
    kept: request.kept,
    set: request.changes.filter_map(change => figure_set_by(change)),
    off_slip: request.off_slip,
  }
}

fn figure_set_by(change: Change) -> (Int, Species)? {
  :set(version, species, _) = change else return none
  (version.haul, species)
}

pub fn fixed_by(share: Share) -> Fixed {
  claim every haul: Int { result.hauls.has(haul) == share.kept.has(haul) }
  claim every figure: (Int, Species) { result.figures.has(figure) == share.set.has(figure) }

  Fixed { hauls: Set.of(share.kept), figures: Set.of(share.set) }
}

// `asked` is what `asked_for` made of the request.
pub fn new_amendment(book: Logbook, request: Request, asked: Share) -> Amendment {
  claim if succeeds {
    result.by == request.by
      and result.reason == request.reason
      and result.given == request.changes
      and result.share is some(share)
      and identical(share, Share { ..asked, off_slip: share.off_slip })
      and every species in share.off_slip { asked.off_slip.has(species) }
  }

  // It needs the slip in force, hauls that exist, and their latest versions.
  claim if succeeds {
    asked.slip == book.slips.size
      and names_latest(book.hauls, asked.changed)
      and names_latest(book.hauls, result.revisions)
      and every haul in asked.kept { 1 <= haul <= book.hauls.size }
  }

  // The hauls end up as the changes left them, with the landed weights shared out.
  claim if succeeds {
    book.slips.last() is some(in_force)
      and is_shared_out(
        weights_after(book.hauls, asked.changed),
        weights_after(book.hauls, result.revisions),
        in_force.slip.landed,
        book.tolerance,
        fixed_by(asked),
      )
  }

  // No species is counted twice under another name, unless the command names it.
  claim if succeeds {
    book.slips.last() is some(in_force) and result.share is some(share) and every species: Species {
      in_force.slip.landed.has(species)
        or share.off_slip.has(species)
        or column(weights_after(book.hauls, asked.changed), species).sum() == 0
    }
  }

  // Each haul that a change names gets a version, and each new version differs from the last.
  claim if succeeds {
    every haul, _ in asked.changed { result.revisions.has(haul) }
  }

  claim if succeeds {
    every haul, revision in result.revisions {
      differs(book.hauls[haul - 1].latest_weights(), revision.weights)
    }
  }

  in_force = book.slips.last() else fail Refusal.not_landed
  if asked.slip != book.slips.size { fail ShareError.not_in_force(asked.slip, book.slips.size) }
  check_names_latest(book.hauls, asked.changed)
  for haul in asked.kept {
    if not 1 <= haul <= book.hauls.size { fail Refusal.no_such_haul(haul) }
  }

  landed = in_force.slip.landed
  changed = weights_after(book.hauls, asked.changed)
  shared = share_out(changed, landed, book.tolerance, fixed_by(asked), Set.of(asked.off_slip))
  revisions = new_versions(book.hauls, shared)
  for haul, _ in asked.changed {
    if not revisions.has(haul) { fail DraftError.unchanged(haul) }
  }

  prove every species: Species {
    column(weights_after(book.hauls, revisions), species) == column(shared, species)
  }

  if revisions.is_empty() { fail ShareError.nothing_to_share }
  share = Share { ..asked, off_slip: not_on_slip(changed, landed) }
  Amendment { by: request.by, reason: request.reason, revisions, share, given: request.changes }
}

// Revises each haul whose weights differ from its latest, in haul order.
fn new_versions(hauls: [Chain], weights: [Weights]) -> Draft {
  require weights.size == hauls.size
  claim names_latest(hauls, result)
  claim every at in 0..hauls.size {
    result.has(at + 1) == differs(hauls[at].latest_weights(), weights[at])
  }

  claim every haul, revision in result { identical(revision.weights, weights[haul - 1]) }

  var revisions = Draft()
  for at, chain in hauls {
    invariant every haul, revision in revisions {
      haul <= at and identical(revision.weights, weights[haul - 1])
    }

    invariant every done in 0..at {
      revisions.has(done + 1) == differs(hauls[done].latest_weights(), weights[done])
    }

    changed = changed_species(chain.latest_weights(), weights[at])
    if changed.is_empty() { continue }
    prove changed.has(changed[0])
    revisions[at + 1] = Revision { replaces: chain.latest_version(), weights: weights[at] }
  }

  revisions
}
