// Commands that are given again, and those that only look as if they were.
import server/scenarios { CommandResult, power_loss, run_command }
import ./helpers {
  Trip, after_an_amendment, after_landing, all_three, amend, at_sea, cod_and_haddock,
  expect_invalid, expect_refused, first_tow, latest_versions, mislabeled, ok, on_laptop, only_cod,
  previewed, reconciling, replaced_slip_warning, replaced_warning, reweighed, sharing, three_hauls,
  weighed,
}

test "a haul that's entered again isn't counted twice" with scenarios {
  at_sea(cod_and_haddock, () => {
    expect ok("haul {first_tow} cod=300 haddock=80")
      == "confirmed: haul 1, which was already in the logbook\n"
    expect_refused(
      "haul {first_tow} cod=250",
      "haul 1 has these times and this position, and stays as it was recorded",
    )
  })
}

test "a slip that's entered again after it was corrected names the slip in force" with scenarios {
  correction = "slip --buyer Quay cod=310 --by office --reason typo --replaces"
  after_landing(only_cod, () => {
    for slip in [1, 2] { _ = ok("{correction} {slip}") }
    for index, command in ["slip --buyer 'Quay Fish' cod=300", "{correction} 1"] {
      expect run_command("trip {command}") == CommandResult {
        stdout: "confirmed: slip {index + 1}, which was already in the logbook\n",
        stderr: replaced_slip_warning(index + 1, 3),
      }
    }

    expect ok("{correction} 2") == "confirmed: slip 3, which was already in the logbook\n"
  })
}

test "an entry that differs from an earlier one in any detail isn't its repeat" with scenarios {
  correction = "slip --buyer Quay cod=420 --replaces 1 --by office --reason typo"
  after_landing(cod_and_haddock, () => {
    expect_refused(
      "slip --buyer Pier cod=420 haddock=165",
      "slip 1 is in force; to correct it, give --replaces 1",
    )

    _ = ok("{amend} {reconciling}")
    for word in ["Ann", "scales"] {
      expect_refused(
        "{amend.replace(word, "other")} {reconciling}",
        "haul 1 is at version 1.2, not 1.1",
      )
    }

    _ = ok(correction)
    for word in ["Quay", "cod", "office", "typo"] {
      expect_refused(
        correction.replace(word, "other"),
        "slip 2 is in force; to correct it, give --replaces 2",
      )
    }
  })
}

test "a command with numbers alone is a repeat when it's run again, whatever came between"
    with scenarios {
  command = each(
    "{mislabeled} --move 2 1 cod=15",
    "{mislabeled} --move 1 2 cod=80",
    "{mislabeled} --move 1.2 2 cod=5",
    "{mislabeled} --reclassify 1 cod=4 haddock",
    "{mislabeled} --set 2 cod=190",
    "{reweighed} --set 2 cod=120",
    "{reweighed} --move 2 1 haddock=5",
  )
  after_an_amendment(() => {
    confirmed = ok(command).trim_end()
    for later in [
      "show",
      "{mislabeled} --move 2 1 cod=1",
      "slip --buyer Quay cod=900 haddock=80 --replaces 1 --by office --reason typo",
      "{weighed} --share 2",
    ] {
      _ = ok(later)
      power_loss()
      before = ok("history")

      // Each later amendment revises both hauls, so it replaces all that this one made.
      latest = latest_versions()
        .map(haul => Text(haul.cut(' ').0))
        .filter(version => confirmed.contains("replaces {version.cut('.').0}."))
      stderr = if later == "show" {
        ""
      } else {
        replaced_warning(2, latest.join(", "), is_share: command.contains("--share"))
      }

      expect previewed(command)
        == CommandResult { stdout: "preview: already amendment 2\n", stderr }
      expect run_command("trip {command}")
        == CommandResult { stdout: "{confirmed}, which was already in the logbook\n", stderr }
      expect ok("history") == before
    }
  })
}

test "a repeat may be in either form, and a second box needs other words or its versions"
    with scenarios {
  after_an_amendment(() => {
    _ = ok("{mislabeled} --move {each("1 2", "1.2 2.1")} cod=10")
    repeat = "confirmed: amendment 2 (1.3 replaces 1.2, 2.2 replaces 2.1), which was already in the logbook\n"
    for hauls in ["1 2", "1.2 2", "1.2 2.1"] {
      expect ok("{mislabeled} --move {hauls} cod=10") == repeat
    }

    for index, another in [
      "{mislabeled} --move 1.3 2.2 cod=10",
      "{mislabeled} --move 1.4 2 cod=10",
      "{mislabeled} --move 1 2 cod=11",
      "{mislabeled.replace("office", "Ann")} --move 1 2 cod=10",
      "{mislabeled.replace("Two", "More")} --move 1 2 cod=10",
      "{mislabeled} --move 1 2 cod=10 --share 1",
    ] {
      expect ok(another).starts_with("confirmed: amendment {index + 3} (1.{index + 4} replaces ")
    }

    expect run_command("trip {mislabeled} --move 1 2 cod=10")
      == CommandResult { stdout: repeat, stderr: replaced_warning(2, "1.9, 2.8") }
    expect ok("show").contains("cod=9 haddock=60")
  })
}

test "amend's help says that the same short command is one box" with scenarios {
  on_laptop(() => {
    expect ok("amend --help")
      .contains("same short command, by one author for one reason, is one box")
  })
}

test "weights that are set back to those that a move once gave aren't that move's repeat"
    with scenarios {
  after_landing(only_cod, () => {
    _ = ok("{amend} --move 1 2 cod=10")
    _ = ok("{amend} --move 1 2 cod=5")
    confirmed = "confirmed: amendment 3 (1.4 replaces 1.3, 2.4 replaces 2.3)"
    expect ok("{amend} --set 1 cod=90 --set 2 cod=210") == "{confirmed}\n"
    expect ok("{amend} --set 1.3 cod=90 --set 2 cod=210")
      == "{confirmed}, which was already in the logbook\n"
    expect latest_versions() == ["1.4 cod=90", "2.4 cod=210"]
  })
}

test "a move isn't a repeat of other changes that gave the same figures" with scenarios {
  (earlier, options) = each(
    ("--set 1 cod=90 --set 2 cod=210", ""),
    ("--move 1 2 cod=4 --move 1 2 cod=6", " --share 1"),
  )
  after_landing(only_cod, () => {
    _ = ok("{amend} {earlier}{options}")

    // With every version in full, it's the figures that count.
    expect ok("{amend} --move 1.1 2.1 cod=10{options}").ends_with("already in the logbook\n")
    expect_refused("{amend} --move 1.1 2 cod=10{options}", "haul 1 is at version 1.2, not 1.1")
    expect ok("{amend} --move 1 2 cod=10{options}")
      == "confirmed: amendment 2 (1.3 replaces 1.2, 2.3 replaces 2.2)\n"
    expect latest_versions() == ["1.3 cod=80", "2.3 cod=220"]
  })
}

test "a repeat in another order is still known once other changes have replaced it" with scenarios {
  sorted = "amend --by office --reason 'Sorted on the quay'"
  after_landing(Trip { hauls: ["cod=100 haddock=50"], slip: "cod=85 haddock=65" }, () => {
    first = "confirmed: amendment 1 (1.2 replaces 1.1)"
    expect ok("{sorted} --set 1 cod=90 --set 1 haddock=60") == "{first}\n"
    expect ok("{sorted} --reclassify 1 cod=10 haddock")
      == "confirmed: amendment 2 (1.3 replaces 1.2)\n"
    expect_invalid("{sorted} --reclassify 1 cod=2 --preview", "can't begin with -")
    expect run_command("trip {sorted} --set 1 haddock=60 --set 1 cod=90") == CommandResult {
      stdout: "{first}, which was already in the logbook\n",
      stderr: replaced_warning(1, "1.3"),
    }
  })
}

test "a repeat warns that its version has been replaced, and so does its preview" with scenarios {
  anew = each("{amend} --set 1.3 cod=90", "amend --by Ann --reason again --set 1 cod=90")
  after_landing(only_cod, () => {
    _ = ok("{amend} --set 1 cod=90")
    _ = ok("{amend} --set 1 cod=110")
    stderr = replaced_warning(1, "1.3")
    for command in ["{amend} --set 1 cod=90", "{amend} --set 1.1 cod=90"] {
      expect previewed(command)
        == CommandResult { stdout: "preview: already amendment 1\n", stderr }
      expect run_command("trip {command}") == CommandResult {
        stdout: "confirmed: amendment 1 (1.2 replaces 1.1), which was already in the logbook\n",
        stderr,
      }
    }

    expect ok(anew) == "confirmed: amendment 3 (1.4 replaces 1.3)\n"
  })
}

test "a share that's run again is a repeat, even after later amendments and slips" with scenarios {
  command = each(sharing, "{weighed} --share 1 --off-slip hadock")
  after_landing(three_hauls, () => {
    _ = ok(command)
    for (later, latest) in [
      ("show", ""),
      ("{amend} --move 1.2 2.2 cod=5", "1.3, 2.3"),
      (
        "slip --buyer Quay cod=900 haddock=200 ling=40 --replaces 1 --by office --reason typo",
        "1.3, 2.3",
      ),
      ("{weighed} --share 2 --off-slip hadock", "1.4, 2.4, 3.3"),
    ] {
      _ = ok(later)
      power_loss()
      before = ok("history")
      stderr = if latest == "" { "" } else { replaced_warning(1, latest, is_share: true) }
      expect previewed(command)
        == CommandResult { stdout: "preview: already amendment 1\n", stderr }
      expect run_command("trip {command}")
        == CommandResult { stdout: "{all_three}, which was already in the logbook\n", stderr }
      expect ok("history") == before
    }
  })
}

test "a share's options may be in any order, but one that asks for anything else isn't its repeat"
    with scenarios {
  command = "{weighed} --share 1 --keep 3 --keep 2 --off-slip hadock --set 1.1 cod=3"
  after_landing(three_hauls, () => {
    _ = ok(command)
    expect ok(
      "{weighed} --set 1.1 cod=3 --keep 2 --keep 3 --keep 2 --off-slip eel --off-slip hadock --share 1"
    ) == "confirmed: amendment 1 (1.2 replaces 1.1), which was already in the logbook\n"
    for (word, other) in [
      ("office", "Ann"),
      ("quay", "pier"),
      ("--keep 2", ""),
      ("hadock", "eel"),
      ("cod=3", "cod=2"),
    ] {
      expect_refused(command.replace(word, other), "haul 1 is at version 1.2, not 1.1")
    }

    expect_refused(
      "{amend} --set 1.1 cod=3 --set 1.1 haddock=130",
      "haul 1 is at version 1.2, not 1.1",
    )
  })
}
