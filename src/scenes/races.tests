// Commands that run at the same time.
import server/scenarios { check_concurrent }
import ./helpers {
  after_an_amendment, after_landing, amend, at_sea, cod_and_haddock, mislabeled, reconciling,
  reweighed, sharing, third_tow, three_hauls, weighed,
}

test "two commands at sea act as if one ran after the other" with scenarios {
  other = each("trip show", "trip haul {third_tow} cod=6")
  at_sea(cod_and_haddock, () => check_concurrent("trip haul {third_tow} cod=5", other, reads: [
    "trip show",
  ]))
}

// The second amendment would fork haul 1's chain, and the corrected slip would rule the first out.
test "the skipper and the office, working at once, act as if one went first" with scenarios {
  other = each(
    "trip amend --by office --reason rival --reclassify 1.1 cod=50 haddock",
    "trip slip --buyer Quay cod=900 --replaces 1 --by office --reason typo",
    "trip check",
  )
  after_landing(
    cod_and_haddock,
    () => check_concurrent("trip {amend} {reconciling}", other, reads: ["trip show"]),
  )
}

test "commands with numbers alone, run at once, act as if one went first" with scenarios {
  command = "trip {mislabeled} --move 1 2 cod=10"
  other = each(command, "trip {amend} --move 1 2 cod=75", "trip {reweighed} --set 2 cod=120")
  after_an_amendment(() => check_concurrent(command, other, reads: ["trip show"]))
}

test "a share and another command, run at once, act as if one went first" with scenarios {
  command = "trip {weighed} --share 1 --off-slip hadock"
  other = each(
    command,
    "{command} --preview",
    "trip {sharing}",
    "trip slip --buyer Quay cod=900 --replaces 1 --by office --reason typo",
  )
  after_landing(three_hauls, () => check_concurrent(command, other, reads: ["trip show"]))
}
