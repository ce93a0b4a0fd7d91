// Amending hauls, named by their versions or by their numbers alone.
import server/scenarios { CommandResult, power_loss }
import ./helpers {
  after_an_amendment, after_landing, amend, at_sea, cod_and_haddock, expect_invalid, expect_refused,
  mislabeled, ok, previewed, reconciling, reweighed,
}

test "an amendment that reconciles the slip is confirmed, and survives a power cut" with scenarios {
  after_landing(cod_and_haddock, () => {
    expect ok("{amend} {reconciling}")
      == "confirmed: amendment 1 (1.2 replaces 1.1, 2.2 replaces 2.1)\n"
    expect ok("{amend} --move 2.2 1.2 cod=10")
      == "confirmed: amendment 2 (2.3 replaces 2.2, 1.3 replaces 1.2)\n"
    power_loss()
    expect ok("show") == """
      version  gear in               gear out              position     kg
      1.3      2027-01-04T06:00:00Z  2027-01-04T09:30:00Z  57.25, -1.5  cod=270 haddock=120
      2.3      2027-01-04T11:00:00Z  2027-01-04T15:00:00Z  57.4, -1.12  cod=160 haddock=40

      """
    expect ok("check").contains("430     420  378 to 462  agrees")
  })
}

test "an amendment has to reconcile every species, even those that it doesn't touch"
    with scenarios {
  after_landing(cod_and_haddock, () => {
    haddock = "haddock would total 120 kg, and has to be 149 to 181"
    expect_refused("{amend} --set 1.1 cod=220", haddock)
    expect_refused(
      "{amend} --move 1.1 2.1 cod=5",
      "cod would total 500 kg, and has to be 378 to 462; {haddock}",
    )
  })
}

test "a version is replaced only once" with scenarios {
  after_landing(cod_and_haddock, () => {
    _ = ok("{amend} {reconciling}")
    expect ok("{amend} {reconciling}").ends_with("which was already in the logbook\n")
    expect_refused("{amend} --reclassify 1.1 cod=41 haddock", "haul 1 is at version 1.2, not 1.1")
    expect_refused("{amend} --set 1.3 cod=250", "there's no version 1.3")
  })
}

test "an amendment that makes no sense is turned away" with scenarios {
  at_sea(cod_and_haddock, () => {
    expect_refused("{amend} {reconciling}", "no landing slip has been entered")
    expect_refused("{amend} --set 3.1 cod=1", "there's no haul 3")
    expect_refused("{amend} --move 2.1 1.1 cod=201", "haul 2 has only 200 kg of cod")
    expect_invalid(amend, "an amendment needs a --move")
    for name in ["2.", ".1", "two", "2.1.1", "+2", "''", "9223372036854775808"] {
      expect_invalid("{amend} --set {name} cod=1", "as in 3.1, or a haul alone, as in 3")
    }

    expect_invalid("{amend} --reclassify 1.1 cod=1 hake=1", "as in haddock")
    expect_invalid("amend --by Ann --reason '' {reconciling}", "can't be blank")
  })
}

test "an amendment can't have an author or a reason that the inspector can't see" with scenarios {
  signature = each("--by \u{200E} --reason scales", "--by Ann --reason \u{200B}")
  after_landing(
    cod_and_haddock,
    () => expect_invalid("amend {signature} {reconciling}", "can't be blank"),
  )
}

test "a haul's number alone stands for its latest version, and the forms can be mixed"
    with scenarios {
  after_an_amendment(() => {
    expect ok("{mislabeled} --move 2 1 cod=15 --move 1.2 2 haddock=5")
      == "confirmed: amendment 2 (2.2 replaces 2.1, 1.3 replaces 1.2)\n"
    expect previewed("{reweighed} --set 2 cod=120") == CommandResult {
      stdout: """
        preview: nothing saved
        1.4 replaces 1.3: cod 95 -> 140
        2.3 replaces 2.2: cod 185 -> 120

        """,
    }

    expect_refused("amend --by office --reason 'Another box' --move 1 9 cod=5", "there's no haul 9")
  })
}

test "a number alone needs its haul, and can't go with another version of it" with scenarios {
  after_an_amendment(() => {
    for command in [mislabeled, reweighed, "{mislabeled} --preview"] {
      for (changes, reason) in [
        ("--set 0 cod=1", "there's no haul 0"),
        ("--reclassify 3 cod=1 haddock", "there's no haul 3"),
        ("--move 9 9 cod=1", "there's no haul 9"),
        ("--set 1 cod=81 --set 1.1 haddock=61", "the changes name two versions of haul 1"),
        ("--set 1.1 cod=81 --set 1 haddock=61", "the changes name two versions of haul 1"),
        ("--move 1 1.2 cod=1", "weight can't be moved from haul 1 to itself"),
        ("--move 2 1.1 cod=1", "haul 1 is at version 1.2, not 1.1"),
        ("--move 1 2 cod=81", "haul 1 has only 80 kg of cod"),
      ] {
        expect_refused("{command} {changes}", reason)
      }
    }
  })
}
