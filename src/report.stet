// What the commands print.
import unicode
import chain/draft { DraftError, changed_species }
import chain/entries { Amendment, Revision, Slip, Tow }
import chain/journal { Receipt, StorageError }
import chain/logbook { Chain, Logbook, Refusal, Replacement }
import chain/share { ShareError }
import reconcile/proportion { CannotShare, Obstacle }
import reconcile/tolerance { Comparison, Percent, compare }
import reconcile/weights { Weights, species_in, total_of, weight_of }

// What a command that wasn't refused has to say. It warns of a `replacement`.
pub data Outcome { output: Text, replacement: Replacement? = none, exit_code: u8 = 0 }

pub fn started(tolerance: Percent) -> Text {
  "confirmed: a logbook with a tolerance of {percent(tolerance)}\n"
}

pub fn confirmation(receipt: Receipt) -> Text {
  subject = match receipt.event {
    :start(tolerance) => return started(tolerance)
    :haul(_) => "haul {receipt.number}"
    :slip(_) => "slip {receipt.number}"
    :amendment(amendment) => "amendment {receipt.number} ({new_versions(amendment)})"
  }

  "confirmed: {subject}{if receipt.is_repeat { ", which was already in the logbook" } else { "" }}\n"
}

// What an amendment would change, in haul order.
pub fn preview(book: Logbook, amendment: Amendment) -> Text {
  var lines = "preview: nothing saved\n"
  for index, chain in book.hauls {
    revision = amendment.revisions.get(index + 1) else continue
    lines.add("{succession(index + 1, revision)}: {differences(chain, revision)}\n")
  }

  lines
}

pub fn preview_of_repeat(number: Int) -> Text { "preview: already amendment {number}\n" }

// The warning for a repeat whose figures are no longer those in force.
pub fn replaced(replacement: Replacement) -> Text {
  "nothing changes, and " + match replacement {
    :slip(number, in_force) => "slip {number} has since been replaced; "
      + "slip {in_force} is in force, so to correct it, give --replaces {in_force}"
    :amendment(number, is_share, latest) => "what amendment {number} made has since been replaced "
      + "(now at {latest.map(version => "{version}").join(", ")}); {how_to_amend_anew(is_share)}"
  }
}

fn how_to_amend_anew(is_share: Bool) -> Str {
  if is_share {
    "to share anew, give another reason, the slip in force, and any hauls' latest versions"
  } else {
    "to make the change anew, give the latest versions in full, or numbers alone and another reason"
  }
}

pub fn refusal(reason: Refusal) -> Text {
  match reason {
    :already_started => "this folder already has a logbook, and each trip needs its own"
    :same_tow(haul) => "haul {haul} has these times and this position, and stays as it was recorded"
    :already_landed => "this trip's catch has been landed, so it can't have more hauls"
    :no_hauls => "this trip has no hauls to land"
    :not_landed => "no landing slip has been entered"
    :wrong_slip(latest) => "slip {latest} is in force; to correct it, give --replaces {latest}"
    :no_such_haul(haul) => "there's no haul {haul}"
    :not_latest(haul, named, latest) =>
      "haul {haul} is at version {haul}.{latest}, not {haul}.{named}"
    :outside_tolerance(outside) => outside
      .map(found => "{found.species} would total {found.logged} kg, and has to be {allowed(found)}")
      .join("; ")
  }
}

pub fn draft_error(problem: DraftError) -> Text {
  match problem {
    :no_such_version(version) => "there's no version {version}"
    :two_versions(haul) => "the changes name two versions of haul {haul}"
    :same_haul(haul) => "weight can't be moved from haul {haul} to itself"
    :same_species(species) => "{species} can't be reclassified as itself"
    :bad_weight(haul, :too_little(species, has)) => "haul {haul} has only {has} kg of {species}"
    :bad_weight(haul, :too_much(species)) => "haul {haul} would have too much {species} to count"
    :unchanged(haul) => "the changes leave haul {haul} as it was"
  }
}

pub fn share_error(problem: ShareError) -> Text {
  match problem {
    :not_in_force(slip, in_force) => "slip {in_force} is in force, not slip {slip}"
    :nothing_to_share => "the hauls already agree with the slip, so no haul would change"
  }
}

pub fn cannot_share(problem: CannotShare) -> Text {
  problem.obstacles.map(found => obstacle(found)).join("; ")
}

fn obstacle(found: Obstacle) -> Text {
  match found {
    :too_much_fixed(species, fixed, landed) =>
      "{species} has {fixed} kg fixed, and only {landed} kg was landed"
    :no_haul_has_any(species, left) =>
      "{species} has {left} kg left to share, and no haul that can take a share has any"
    :not_on_slip(species) =>
      "{species} isn't on the slip, so reclassify it or name it in --off-slip"
  }
}

pub fn storage_error(problem: StorageError) -> Text {
  match problem {
    :no_logbook => "this folder has no logbook, or lacks one of its two files"
    :cut_short(lost) => "the log was cut short, and has lost {lost.with_noun("confirmed entry", "confirmed entries")}; "
      + "use a whole copy, or remove {journal.count_name} to go on with what's left"
    :cannot_open(why) => "the logbook can't be opened: {why}"
    :not_saved(why) => "the entry wasn't saved: {why}"
    :maybe_saved(why) => "the entry may not be saved, so run the same command again: {why}"
  }
}

fn new_versions(amendment: Amendment) -> Text {
  amendment.revisions.map((haul, revision) => succession(haul, revision)).join(", ")
}

fn succession(haul: Int, revision: Revision) -> Text {
  "{haul}.{revision.replaces + 1} replaces {haul}.{revision.replaces}"
}

pub fn replaced_weights(chain: Chain, revision: Revision) -> Weights {
  chain.weights_at(revision.replaces) else panic("a revision replaces a version of its haul")
}

pub fn differences(chain: Chain, revision: Revision) -> Text {
  before = replaced_weights(chain, revision)
  after = revision.weights
  changed_species(before, after)
    .map(species => "{species} {weight_of(before, species)} -> {weight_of(after, species)}")
    .join(", ")
}

// The latest version of each haul.
pub fn hauls(book: Logbook) -> Text {
  var rows: List<List<Text>> = [["version", "gear in", "gear out", "position", "kg"]]
  for index, chain in book.hauls {
    tow = chain.at_sea.tow
    rows.push([
      "{index + 1}.{chain.latest_version()}",
      time_text(tow.gear_in),
      time_text(tow.gear_out),
      position(tow),
      weight_list(chain.latest_weights()),
    ])
  }

  unicode.format_table(rows, [])
}

// Sets each species' total in the hauls beside its landed weight.
pub fn reconciliation(book: Logbook, slip: Slip) -> Text {
  logged = book.latest_weights()
  var rows: List<List<Text>> = [["species", "logged", "landed", "allowed"]]
  for species in species_in(logged + [slip.landed]) {
    if slip.landed.get(species) is some(landed) {
      found = compare(logged, species, landed, book.tolerance)
      rows.push([species, "{found.logged}", "{landed}", allowed(found), verdict(found)])
    } else {
      rows.push([species, "{total_of(logged, species)}", "", "", "not on the slip"])
    }
  }

  "slip {book.slips.size}, with a tolerance of {percent(book.tolerance)}\n"
    + unicode.format_table(rows, [:left, :right, :right])
}

fn allowed(found: Comparison) -> Text { "{found.least} to {found.most}" }

fn verdict(found: Comparison) -> Text {
  if found.agrees() { return "agrees" }
  if found.logged < found.least { "too low" } else { "too high" }
}

pub fn percent(tolerance: Percent) -> Text { "{tolerance.text().without_trailing_zeros()}%" }

pub fn time_text(moment: Moment) -> Text { "{moment}".replace(".000Z", "Z") }

pub fn position(tow: Tow) -> Text {
  "{tow.latitude.text().without_trailing_zeros()}, {tow.longitude.text().without_trailing_zeros()}"
}

pub fn weight_list(weights: Weights) -> Text {
  if weights.is_empty() { return "nothing" }
  species_in([weights]).map(species => "{species}={weight_of(weights, species)}").join(" ")
}
