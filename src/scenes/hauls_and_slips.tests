// Starting a logbook, logging hauls, and entering and checking the slip.
import server/scenarios { CommandResult, read_file, run_command, write_file }
import ./helpers {
  after_landing, at_sea, cod_and_haddock, expect_invalid, expect_refused, first_tow, ok, on_laptop,
  second_tow, start_logbook, third_tow,
}

test "a logbook isn't started twice" with scenarios {
  reason = "this folder already has a logbook, and each trip needs its own"
  on_laptop(() => {
    start_logbook("7.5")
    expect ok("new --tolerance 7.5") == "confirmed: a logbook with a tolerance of 7.5%\n"
    expect_refused("new --tolerance 20", reason)
    _ = ok("haul {first_tow}")
    expect_refused("new --tolerance 7.5", reason)
  })
}

test "a mistyped folder doesn't become a logbook" with scenarios {
  on_laptop(() => {
    write_file("photos/a.jpg", "")
    for folder in ["missing", "photos"] {
      for command in ["show", "haul {first_tow}"] {
        expect run_command("{folder} {command}") == CommandResult {
          exit_code: 3,
          stderr: "haulbook: this folder has no logbook, or lacks one of its two files\n",
        }
      }

      expect read_file("{folder}/logbook.0") is none
    }
  })
}

test "a haul that makes no sense is turned away" with scenarios {
  at_sea(cod_and_haddock, () => {
    for weight in [
      "cod", "cod=", "=5", "cod=-5", "cod=1.5", "cod=9223372036854775808", "'a\tb=1'",
    ] {
      expect_invalid("haul {third_tow} {weight}", "as in cod=120")
    }

    expect_invalid("haul {third_tow} cod=1 Cod=2", "a species is listed twice")
    expect_invalid("haul {third_tow.replace("58", "90.000001")}", "from -90 to 90")
    expect_invalid("haul {third_tow.replace("--lon 0", "--lon 181")}", "from -180 to 180")
    expect_invalid("haul {third_tow.replace("T08", "T05")}", "has to be after --gear-in")
    expect_invalid("new --tolerance 101", "from 0 to 100")
  })
}

test "a slip needs hauls, and ends them" with scenarios {
  on_laptop(() => {
    start_logbook("10")
    expect_refused("slip --buyer Quay cod=5", "this trip has no hauls to land")
    _ = ok("haul {first_tow} cod=5")
    expect_invalid("slip --buyer Quay", "at least one species")
    expect_invalid("slip --buyer ' ' cod=5", "can't be blank")
    expect_invalid("slip --buyer Quay cod=2 cod=3", "a species is listed twice")
    _ = ok("slip --buyer Quay cod=5")
    expect_refused(
      "haul {second_tow}",
      "this trip's catch has been landed, so it can't have more hauls",
    )
  })
}

test "a mistyped slip is corrected by one that names it" with scenarios {
  correction = "slip --buyer Quay cod=480 --by office --reason typo --replaces"
  after_landing(cod_and_haddock, () => {
    reason = "slip 1 is in force; to correct it, give --replaces 1"
    expect_refused("slip --buyer Quay cod=480", reason)
    expect_refused("{correction} 2", reason)
    expect_invalid("slip --buyer Quay cod=480 --replaces 1", "go together")
    expect ok("{correction} 1") == "confirmed: slip 2\n"
    expect ok("{correction} 1") == "confirmed: slip 2, which was already in the logbook\n"
    expect ok("check").contains("500     480  432 to 528  agrees")
  })
}

test "a haul's or a slip's first mistake is reported without reading the logbook" with scenarios {
  on_laptop(() => {
    expect_invalid("haul {first_tow.replace("T09", "T05")} cod=1 COD=2", "after --gear-in")
    expect_invalid("haul {first_tow} cod=1 COD=2", "a species is listed twice")
    expect_invalid("slip --buyer Quay cod=1 COD=2 --by Ann", "a species is listed twice")
    for options in [
      "--replaces 1",
      "--by Ann",
      "--reason typo",
      "--replaces 1 --by Ann",
      "--replaces 1 --reason typo",
      "--by Ann --reason typo",
    ] {
      expect_invalid("slip --buyer Quay cod=1 {options}", "go together")
    }
  })
}

test "check compares each species with the slip" with scenarios {
  at_sea(cod_and_haddock, () => {
    expect_refused("check", "no landing slip has been entered")
    _ = ok("haul {third_tow} ling=9 Sébaste=10")
    _ = ok("slip --buyer Quay cod=420 Haddock=165 SÉBASTE=11 sole=4")
    expect run_command("trip check") == CommandResult {
      exit_code: 1,
      stdout: """
        slip 1, with a tolerance of 10%
        species  logged  landed  allowed
        cod         500     420  378 to 462  too high
        haddock     120     165  149 to 181  too low
        ling          9                      not on the slip
        sole          0       4  4 to 4      too low
        sébaste      10      11  10 to 12    agrees

        """,
    }
  })
}
