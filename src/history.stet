// Tells an inspector why each figure is what it is.
//
// Names and reasons are only printed in a table's cells, where a line break can't forge a row.
import unicode
import chain/draft { changed_species }
import chain/entries { Revision, Share }
import chain/logbook { Chain, Logbook }
import reconcile/weights { Species }
import ./report { differences, percent, position, replaced_weights, time_text, weight_list }

// Every version of one haul, or of all of them, and then every slip.
pub fn describe(book: Logbook, only_haul: Int?) -> Text {
  var sections: List<Text> = ["tolerance: {percent(book.tolerance)}\n"]
  if only_haul is some(haul) {
    sections.push(haul_section(book, haul))
  } else {
    for haul in 1..=book.hauls.size { sections.push(haul_section(book, haul)) }
  }

  for slip in 1..=book.slips.size { sections.push(slip_section(book, slip)) }
  sections.join("\n")
}

fn haul_section(book: Logbook, haul: Int) -> Text {
  chain = book.chain(haul)
  tow = chain.at_sea.tow
  var rows: List<List<Text>> = [
    ["haul {haul}", "{time_text(tow.gear_in)} to {time_text(tow.gear_out)}, at {position(tow)}"],
    ["  {haul}.1", "recorded at sea, {clock_time(chain.recorded_at)}"],
    ["", "kg: {weight_list(chain.at_sea.weights)}"],
  ]

  for index, logged in book.amendments {
    amendment = logged.amendment
    revision = amendment.revisions.get(haul) else continue
    rows.push([
      "  {haul}.{revision.replaces + 1}",
      "replaces {haul}.{revision.replaces}, {clock_time(logged.recorded_at)}",
    ])
    rows.push(["", "amendment {index + 1} by {amendment.by}, reconciled with slip {logged.slip}"])
    rows.push(["", "reason: {amendment.reason}"])
    rows.push(["", "changed: {differences(chain, revision)}"])
    if amendment.share is some(share) {
      computed = shared_species(share, haul, chain, revision)
      if not computed.is_empty() {
        rows.push(["", "shared in proportion: {computed.join(", ")}"])
      }
    }

    if amendment.revisions.size > 1 {
      others = amendment.revisions.filter_map((other, its) => {
        if other == haul { none } else { "{other}.{its.replaces + 1}" }
      })

      rows.push(["", "together with: {others.join(", ")}"])
    }

    rows.push(["", "kg: {weight_list(revision.weights)}"])
  }

  unicode.format_table(rows, [])
}

// The species whose weight the sharing changed, from what the amendment's own changes had left.
fn shared_species(share: Share, haul: Int, chain: Chain, revision: Revision) -> List<Species> {
  before = share.changed.get(haul)?.weights else replaced_weights(chain, revision)
  changed_species(before, revision.weights)
}

fn slip_section(book: Logbook, number: Int) -> Text {
  logged = book.slips[number - 1]
  var rows: List<List<Text>> = [
    ["slip {number}", "weighed by {logged.slip.buyer}, entered {clock_time(logged.recorded_at)}"],
  ]

  if logged.slip.correction is some(correction) {
    rows.push(["", "replaces slip {correction.replaces}, by {correction.by}"])
    rows.push(["", "reason: {correction.reason}"])
  }

  rows.push(["", "kg: {weight_list(logged.slip.landed)}"])
  unicode.format_table(rows, [])
}

// The laptop's clock gives microseconds, which are only noise to a reader.
fn clock_time(moment: Moment) -> Text { time_text(Moment.from_seconds(moment.seconds())) }
