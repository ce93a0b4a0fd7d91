// Drafts the amendment that shares a slip's landed weights among the hauls.
//
// Unlike a draft of changes, this depends on every haul's latest version, so it would come out
// differently once it's saved. The amendment therefore keeps what was asked for, to know a repeat.
pub module

import reconcile/shares { Fixed, not_on_slip, share_out }
import reconcile/weights { Species, Weights }
import ./draft { Change, Draft, DraftError, changed_species, make_changes }
import ./entries { Amendment, Revision, Revisions, Share, Words }
import ./logbook { Chain, Logbook, Refusal, check_names_latest, weights_after }

pub data Request {
  by: Words,
  reason: Words,
  slip: Int,
  changes: List<Change>,
  kept: List<Int>,
  off_slip: List<Species>,
}

// Returns the amendment that this request has already made, or else a new one.
pub fn amendment(book: Logbook, request: Request) -> Amendment {
  asked = Share {
    slip: request.slip,
    changed: make_changes(book, request.changes),
    kept: request.kept,
    set: request.changes.filter_map(change => figure_set_by(change)),
    off_slip: request.off_slip,
  }

  earlier = book.amendments.first_where(
    logged => repeats(logged.amendment, request.by, request.reason, asked)
  )
  if earlier is some(logged) { return logged.amendment }
  new_amendment(book, request.by, request.reason, asked)
}

fn figure_set_by(change: Change) -> (Int, Species)? {
  :set(version, species, _) = change else return none
  (version.haul, species)
}

fn fixed_by(share: Share) -> Fixed {
  Fixed { hauls: Set.of(share.kept), figures: Set.of(share.set) }
}

fn repeats(earlier: Amendment, by: Words, reason: Words, asked: Share) -> Bool {
  share = earlier.share else return false
  earlier.by == by
    and earlier.reason == reason
    and share.slip == asked.slip
    and share.changed == asked.changed
    and fixed_by(share) == fixed_by(asked)
    and share.off_slip.all(species => asked.off_slip.has(species))
}

fn new_amendment(book: Logbook, by: Words, reason: Words, asked: Share) -> Amendment {
  in_force = book.slips.last() else fail Refusal.not_landed
  if asked.slip != book.slips.size { fail DraftError.not_in_force(asked.slip, book.slips.size) }
  check_names_latest(book.hauls, asked.changed)
  for haul in asked.kept {
    if not 1 <= haul <= book.hauls.size { fail Refusal.no_such_haul(haul) }
  }

  landed = in_force.slip.landed
  changed = weights_after(book.hauls, asked.changed)
  shared = share_out(changed, landed, book.tolerance, fixed_by(asked), Set.of(asked.off_slip))
  revisions = new_versions(book.hauls, shared)
  for haul, _ in asked.changed {
    if not revisions.has(haul) { fail DraftError.unchanged(haul) }
  }

  if revisions.is_empty() { fail DraftError.nothing_to_share }
  share = Share { ..asked, off_slip: not_on_slip(changed, landed) }
  Amendment { by, reason, revisions, share }
}

// Revises each haul whose weights differ from its latest, in haul order.
fn new_versions(hauls: [Chain], weights: [Weights]) -> Draft {
  require weights.size == hauls.size

  var revisions = Draft()
  for at, chain in hauls {
    if changed_species(chain.latest_weights(), weights[at]).is_empty() { continue }
    revisions[at + 1] = Revision { replaces: chain.latest_version(), weights: weights[at] }
  }

  revisions
}
