// Whole trips through the real main. The folder scenes has a file for each subject.
import server/scenarios { CommandResult, run_command }
import ./scenes/helpers {
  expect_refused, first_tow, ok, on_laptop, replaced_slip_warning, start_logbook,
}

test "a trip is reconciled with a corrected slip, to the edge of its tolerance" with scenarios {
  slip = "slip --buyer 'Quay Fish' cod=250 haddock=90"
  correction = "slip --replaces 1 --by office --reason Typo --buyer 'Quay Fish' cod=199 haddock=90"
  signed = "amend --by Ann --reason 'Weighed on the quay'"
  on_laptop(() => {
    start_logbook("7.5")
    expect ok("haul {first_tow} cod=300 haddock=80 ling=9") == "confirmed: haul 1\n"
    expect ok(slip) == "confirmed: slip 1\n"
    expect ok(correction) == "confirmed: slip 2\n"
    expect run_command("trip {slip}") == CommandResult {
      stdout: "confirmed: slip 1, which was already in the logbook\n",
      stderr: replaced_slip_warning(1, 2),
    }

    expect run_command("trip check") == CommandResult {
      exit_code: 1,
      stdout: """
        slip 2, with a tolerance of 7.5%
        species  logged  landed  allowed
        cod         300     199  185 to 213  too high
        haddock      80      90  84 to 96    too low
        ling          9                      not on the slip

        """,
    }

    expect_refused(
      "{signed} --set 1 cod=214 --set 1 haddock=84",
      "cod would total 214 kg, and has to be 185 to 213",
    )
    expect ok("{signed} --set 1 cod=213 --set 1 haddock=84")
      == "confirmed: amendment 1 (1.2 replaces 1.1)\n"
  })
}
