// Sharing the landed weights among the hauls.
import server/scenarios { CommandResult, power_loss }
import ./helpers {
  after_landing, all_three, amend, at_sea, cod_and_haddock, expect_invalid, expect_refused,
  logbook_files, ok, previewed, reconciling, sharing, three_hauls, weighed,
}

test "a share is previewed, and another is made after its changes" with scenarios {
  after_landing(three_hauls, () => {
    expect previewed("{weighed} --share 1 --keep 3 --off-slip hadock") == CommandResult {
      stdout: """
        preview: nothing saved
        1.2 replaces 1.1: cod 100 -> 52, haddock 50 -> 130
        2.2 replaces 2.1: cod 100 -> 51

        """,
    }

    expect ok(sharing) == "{all_three}\n"
    power_loss()
    expect ok("show") == """
      version  gear in               gear out              position     kg
      1.2      2027-01-04T06:00:00Z  2027-01-04T09:30:00Z  57.25, -1.5  cod=90 haddock=69 ling=20
      2.2      2027-01-04T11:00:00Z  2027-01-04T15:00:00Z  57.4, -1.12  cod=78 haddock=34
      3.2      2027-01-05T05:00:00Z  2027-01-05T08:00:00Z  58, 0        cod=235 haddock=97 ling=21

      """
  })
}

// The preview has to be refused too, and neither may write to a file.
fn expect_share_refused(options: Str, reason: Str) {
  before = logbook_files()
  for ending in ["", " --preview"] { expect_refused("{weighed} {options}{ending}", reason) }
  expect logbook_files() == before
}

test "a share needs the slip in force, hauls that exist and their latest versions" with scenarios {
  at_sea(cod_and_haddock, () => {
    expect_share_refused("--share 1", "no landing slip has been entered")
    _ = ok("slip --buyer Quay cod=420 haddock=165")
    _ = ok("{amend} {reconciling}")
    expect_share_refused(
      "--share 1",
      "the hauls already agree with the slip, so no haul would change",
    )

    _ = ok("slip --buyer Quay cod=900 haddock=165 --replaces 1 --by office --reason typo")
    for slip in [-1, 0, 1, 3] {
      expect_share_refused("--share {slip}", "slip 2 is in force, not slip {slip}")
    }

    for haul in [0, 3] {
      expect_share_refused("--share 2 --keep {haul}", "there's no haul {haul}")
    }

    expect_share_refused("--share 2 --set 1.1 cod=901", "haul 1 is at version 1.2, not 1.1")
    expect_invalid("{amend} --set 1.2 cod=700 --keep 1", "need --share")
    expect_invalid("{amend} --set 1.2 cod=700 --off-slip ling", "need --share")
    expect_invalid("{amend} --preview", "an amendment needs a --move")
    expect_invalid("{amend} --share 2 --keep 1.2", "--keep")
    expect_invalid("{amend} --share 2 --share 2", "given twice")
  })
}

test "a share that's refused names each species that's in the way" with scenarios {
  misspelled = "hadock isn't on the slip, so reclassify it or name it in --off-slip"
  after_landing(three_hauls, () => {
    expect_share_refused("--share 1", misspelled)
    expect_share_refused("--share 1 --reclassify 2.1 hadock=24 haddock --off-slip cod", misspelled)

    // Cod is fixed above its landed weight in both, but at 404 kg it's within the tolerance.
    others =
      "haddock has 80 kg left to share, and no haul that can take a share has any; {misspelled}"
    expect_share_refused("--share 1 --keep 1 --keep 3 --set 2.1 cod=4", others)
    expect_share_refused(
      "--share 1 --keep 1 --keep 3 --set 2.1 cod=50",
      "cod has 450 kg fixed, and only 403 kg was landed; {others}",
    )

    expect ok("{weighed} --share 1 --off-slip ' HADOCK' --off-slip cod") == "{all_three}\n"
    expect ok("show").contains("cod=80 hadock=25")
  })
}

test "a haul that a change names has to differ once the sharing is done" with scenarios {
  after_landing(three_hauls, () => {
    // The sharing would take haul 2's cod back from 200 kg to 100.
    expect_share_refused(
      "--share 1 --off-slip hadock --move 3.1 2.1 cod=100 --set 1.1 cod=203",
      "the changes leave haul 2 as it was",
    )

    // This only fixes haul 1's cod, but its haddock is shared.
    expect ok("{weighed} --share 1 --off-slip hadock --set 1.1 cod=100") == "{all_three}\n"
    expect ok("show").contains("cod=100 haddock=83 ling=20")
  })
}
