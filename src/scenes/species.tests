// Names that are one species though they're typed differently, and names that look like options.
import server/scenarios { run_command }
import ./helpers {
  Trip, after_landing, amend, at_sea, cod_and_haddock, expect_invalid, expect_refused, first_tow,
  latest_versions, logbook_files, ok, on_laptop, only_cod, start_logbook, third_tow,
}

// A name that's pasted from the buyer's slip may have characters that nobody can see.
test "a species can't be counted apart under a name that looks the same" with scenarios {
  twin = each("sea\u{A0}bass", "sea  bass", "sea bass\u{200B}", "\u{FEFF}sea bass")
  at_sea(cod_and_haddock, () => {
    _ = ok("haul {third_tow} 'sea bass=100'")
    _ = ok("slip --buyer Quay 'sea bass=100'")
    expect_refused(
      "{amend} --set 1.1 '{twin}=100'",
      "sea bass would total 200 kg, and has to be 90 to 110",
    )
  })
}

test "a slip in Turkish capitals agrees with a haul in lower case" with scenarios {
  on_laptop(() => {
    start_logbook("10")
    _ = ok("haul {first_tow} hamsi=100 sarıkanat=10")
    expect_invalid("slip --buyer Quay sarıkanat=5 SARIKANAT=5", "a species is listed twice")
    _ = ok("slip --buyer Quay HAMSİ=100 SARIKANAT=10")
    expect ok("check") == """
      slip 1, with a tolerance of 10%
      species    logged  landed  allowed
      hamsi         100     100  90 to 110  agrees
      sarikanat      10      10  9 to 11    agrees

      """
  })
}

test "an option isn't saved as the species that was left out of a --reclassify" with scenarios {
  after_landing(only_cod, () => {
    before = logbook_files()
    for option in ["--preview", "--help", "-h"] {
      expect_invalid("{amend} --reclassify 1 cod=5 {option}", "can't begin with -")
    }

    expect logbook_files() == before
  })
}

test "weight that's under an option's name can be put back" with scenarios {
  name = each("--preview", "--help", "-h")
  changes = each("--reclassify 1 {name}=5 cod", "--set 1 {name}=0 --set 1 cod=100")
  after_landing(Trip { hauls: ["-- cod=95 {name}=5"], slip: "cod=100" }, () => {
    expect ok("{amend} {changes}") == "confirmed: amendment 1 (1.2 replaces 1.1)\n"
    expect latest_versions() == ["1.2 cod=100"]
  })
}

// Runs a command with an option that saves nothing in place of each of its words in turn.
fn expect_no_word_hides(option: Str, command: Str) {
  before = logbook_files()
  words = command.words().list()
  for at in 0..words.size {
    typed = "trip {words[..at].join(" ")} {option} {words[at + 1..].join(" ")}"
    expect not run_command(typed).stdout.starts_with("confirmed") and logbook_files() == before
  }

  expect ok(command).starts_with("confirmed")
}

test "whichever word is left out, a command that asks for a preview or for help saves nothing"
    with scenarios {
  option = each("--preview", "--help", "-h")
  at_sea(cod_and_haddock, () => {
    for command in [
      "haul {third_tow} ling=5",
      "slip --buyer Quay cod=500",
      "slip --buyer Quay cod=490 --replaces 1 --by office --reason typo",
      "amend --by Ann --reason one --move 1 2 cod=5 --reclassify 1 cod=5 hake --set 2 cod=201",
      "amend --by Ann --reason two --share 2 --set 1 cod=9 --keep 1 --off-slip haddock --off-slip hake --off-slip ling",
    ] {
      expect_no_word_hides(option, command)
    }
  })
}
