// Whole trips through the real main. The folder scenes has a file for each subject.
import server/scenarios { CommandResult, run_command }
import ./scenes/helpers {
  after_landing, changes_in_history, cod_and_haddock, expect_refused, first_tow, latest_versions,
  ok, on_laptop, replaced_slip_warning, start_logbook,
}

test "the trip in README.md runs as it's shown" with scenarios {
  share = "amend --by Ann --reason 'Weighed on the quay' --share 1"
  after_landing(cod_and_haddock, () => {
    expect run_command("trip check").exit_code == 1
    expect ok("{share} --preview") == """
      preview: nothing saved
      1.2 replaces 1.1: cod 300 -> 252, haddock 80 -> 110
      2.2 replaces 2.1: cod 200 -> 168, haddock 40 -> 55

      """
    expect ok(share) == "confirmed: amendment 1 (1.2 replaces 1.1, 2.2 replaces 2.1)\n"
    expect changes_in_history(1)
      == ["changed: cod 300 -> 252, haddock 80 -> 110", "shared in proportion: cod, haddock"]
    expect run_command("trip check").exit_code == 0

    for command in [
      "amend --by Ann --reason 'Sorted again' --reclassify 1.2 cod=10 haddock --set 2.2 cod=170",
      "amend --by office --reason 'A box was mislabeled' --move 1 2 cod=10",
      "slip --replaces 1 --by office --reason Typo --buyer 'Quay Fish' cod=480 haddock=165",
      "amend --by office --reason 'The slip was corrected' --share 2 --keep 2",
    ] {
      _ = ok(command)
    }

    expect latest_versions() == ["1.5 cod=300 haddock=120", "2.4 cod=180 haddock=55"]
  })
}

test "a trip is reconciled with a corrected slip, to the edge of its tolerance" with scenarios {
  slip = "slip --buyer 'Quay Fish' cod=250 haddock=90"
  correction = "slip --replaces 1 --by office --reason Typo --buyer 'Quay Fish' cod=199 haddock=90"
  signed = "amend --by Ann --reason 'Weighed on the quay'"
  on_laptop(() => {
    start_logbook("7.5")
    expect ok("haul {first_tow} cod=300 haddock=80 ling=9") == "confirmed: haul 1\n"
    expect ok(slip) == "confirmed: slip 1\n"
    expect ok(correction) == "confirmed: slip 2\n"
    expect run_command("trip {slip}") == CommandResult {
      stdout: "confirmed: slip 1, which was already in the logbook\n",
      stderr: replaced_slip_warning(1, 2),
    }

    expect run_command("trip check") == CommandResult {
      exit_code: 1,
      stdout: """
        slip 2, with a tolerance of 7.5%
        species  logged  landed  allowed
        cod         300     199  185 to 213  too high
        haddock      80      90  84 to 96    too low
        ling          9                      not on the slip

        """,
    }

    expect_refused(
      "{signed} --set 1 cod=214 --set 1 haddock=84",
      "cod would total 214 kg, and has to be 185 to 213",
    )
    expect ok("{signed} --set 1 cod=213 --set 1 haddock=84")
      == "confirmed: amendment 1 (1.2 replaces 1.1)\n"
  })
}
