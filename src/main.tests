// These tests run the real main on a simulated machine.
import random
import server/scenarios { CommandResult, power_loss, read_file, run_command, write_file }
import ./scenes/helpers {
  after_an_amendment, after_landing, amend, at_sea, cod_and_haddock, expect_invalid, expect_refused,
  first_tow, mislabeled, ok, on_laptop, plain_lines, previewed, reconciling, replaced_slip_warning,
  replaced_warning, reweighed, second_tow, start_logbook, third_tow,
}
import ./model
import ./random_requests { next_request, next_request_with_numbers, next_request_with_shares }

test "a haul that makes no sense is turned away" with scenarios {
  at_sea(cod_and_haddock, () => {
    for weight in [
      "cod", "cod=", "=5", "cod=-5", "cod=1.5", "cod=9223372036854775808", "'a\tb=1'",
    ] {
      expect_invalid("haul {third_tow} {weight}", "as in cod=120")
    }

    expect_invalid("haul {third_tow} cod=1 Cod=2", "a species is listed twice")
    expect_invalid("haul {third_tow.replace("58", "90.000001")}", "from -90 to 90")
    expect_invalid("haul {third_tow.replace("--lon 0", "--lon 181")}", "from -180 to 180")
    expect_invalid("haul {third_tow.replace("T08", "T05")}", "has to be after --gear-in")
    expect_invalid("new --tolerance 101", "from 0 to 100")
  })
}

test "a logbook isn't started twice" with scenarios {
  reason = "this folder already has a logbook, and each trip needs its own"
  on_laptop(() => {
    start_logbook("7.5")
    expect ok("new --tolerance 7.5") == "confirmed: a logbook with a tolerance of 7.5%\n"
    expect_refused("new --tolerance 20", reason)
    _ = ok("haul {first_tow}")
    expect_refused("new --tolerance 7.5", reason)
  })
}

test "a mistyped folder doesn't become a logbook" with scenarios {
  on_laptop(() => {
    write_file("photos/a.jpg", "")
    for folder in ["missing", "photos"] {
      for command in ["show", "haul {first_tow}"] {
        expect run_command("{folder} {command}") == CommandResult {
          exit_code: 3,
          stderr: "haulbook: this folder has no logbook, or lacks one of its two files\n",
        }
      }

      expect read_file("{folder}/logbook.0") is none
    }
  })
}

test "check compares each species with the slip" with scenarios {
  at_sea(cod_and_haddock, () => {
    expect_refused("check", "no landing slip has been entered")
    _ = ok("haul {third_tow} ling=9 Sébaste=10")
    _ = ok("slip --buyer Quay cod=420 Haddock=165 SÉBASTE=11 sole=4")
    expect run_command("trip check") == CommandResult {
      exit_code: 1,
      stdout: """
        slip 1, with a tolerance of 10%
        species  logged  landed  allowed
        cod         500     420  378 to 462  too high
        haddock     120     165  149 to 181  too low
        ling          9                      not on the slip
        sole          0       4  4 to 4      too low
        sébaste      10      11  10 to 12    agrees

        """,
    }
  })
}

test "a slip needs hauls, and ends them" with scenarios {
  on_laptop(() => {
    start_logbook("10")
    expect_refused("slip --buyer Quay cod=5", "this trip has no hauls to land")
    _ = ok("haul {first_tow} cod=5")
    expect_invalid("slip --buyer Quay", "at least one species")
    expect_invalid("slip --buyer ' ' cod=5", "can't be blank")
    expect_invalid("slip --buyer Quay cod=2 cod=3", "a species is listed twice")
    _ = ok("slip --buyer Quay cod=5")
    expect_refused(
      "haul {second_tow}",
      "this trip's catch has been landed, so it can't have more hauls",
    )
  })
}

test "a mistyped slip is corrected by one that names it" with scenarios {
  correction = "slip --buyer Quay cod=480 --by office --reason typo --replaces"
  after_landing(cod_and_haddock, () => {
    reason = "slip 1 is in force; to correct it, give --replaces 1"
    expect_refused("slip --buyer Quay cod=480", reason)
    expect_refused("{correction} 2", reason)
    expect_invalid("slip --buyer Quay cod=480 --replaces 1", "go together")
    expect ok("{correction} 1") == "confirmed: slip 2\n"
    expect ok("{correction} 1") == "confirmed: slip 2, which was already in the logbook\n"
    expect ok("check").contains("500     480  432 to 528  agrees")
  })
}

test "an amendment that reconciles the slip is confirmed, and survives a power cut" with scenarios {
  after_landing(cod_and_haddock, () => {
    expect ok("{amend} {reconciling}")
      == "confirmed: amendment 1 (1.2 replaces 1.1, 2.2 replaces 2.1)\n"
    expect ok("{amend} --move 2.2 1.2 cod=10")
      == "confirmed: amendment 2 (2.3 replaces 2.2, 1.3 replaces 1.2)\n"
    power_loss()
    expect ok("show") == """
      version  gear in               gear out              position     kg
      1.3      2027-01-04T06:00:00Z  2027-01-04T09:30:00Z  57.25, -1.5  cod=270 haddock=120
      2.3      2027-01-04T11:00:00Z  2027-01-04T15:00:00Z  57.4, -1.12  cod=160 haddock=40

      """
    expect ok("check").contains("430     420  378 to 462  agrees")
  })
}

test "an amendment has to reconcile every species, even those that it doesn't touch"
    with scenarios {
  after_landing(cod_and_haddock, () => {
    haddock = "haddock would total 120 kg, and has to be 149 to 181"
    expect_refused("{amend} --set 1.1 cod=220", haddock)
    expect_refused(
      "{amend} --move 1.1 2.1 cod=5",
      "cod would total 500 kg, and has to be 378 to 462; {haddock}",
    )
  })
}

test "a version is replaced only once" with scenarios {
  after_landing(cod_and_haddock, () => {
    _ = ok("{amend} {reconciling}")
    expect ok("{amend} {reconciling}").ends_with("which was already in the logbook\n")
    expect_refused("{amend} --reclassify 1.1 cod=41 haddock", "haul 1 is at version 1.2, not 1.1")
    expect_refused("{amend} --set 1.3 cod=250", "there's no version 1.3")
  })
}

test "an amendment that makes no sense is turned away" with scenarios {
  at_sea(cod_and_haddock, () => {
    expect_refused("{amend} {reconciling}", "no landing slip has been entered")
    expect_refused("{amend} --set 3.1 cod=1", "there's no haul 3")
    expect_refused("{amend} --move 2.1 1.1 cod=201", "haul 2 has only 200 kg of cod")
    expect_invalid(amend, "an amendment needs a --move")
    for name in ["2.", ".1", "two", "2.1.1", "+2", "''", "9223372036854775808"] {
      expect_invalid("{amend} --set {name} cod=1", "as in 3.1, or a haul alone, as in 3")
    }

    expect_invalid("{amend} --reclassify 1.1 cod=1 hake=1", "as in haddock")
    expect_invalid("amend --by Ann --reason '' {reconciling}", "can't be blank")
  })
}

test "an amendment can't have an author or a reason that the inspector can't see" with scenarios {
  signature = each("--by \u{200E} --reason scales", "--by Ann --reason \u{200B}")
  after_landing(
    cod_and_haddock,
    () => expect_invalid("amend {signature} {reconciling}", "can't be blank"),
  )
}

test "a haul's number alone stands for its latest version, and the forms can be mixed"
    with scenarios {
  after_an_amendment(() => {
    expect ok("{mislabeled} --move 2 1 cod=15 --move 1.2 2 haddock=5")
      == "confirmed: amendment 2 (2.2 replaces 2.1, 1.3 replaces 1.2)\n"
    expect previewed("{reweighed} --set 2 cod=120") == CommandResult {
      stdout: """
        preview: nothing saved
        1.4 replaces 1.3: cod 95 -> 140
        2.3 replaces 2.2: cod 185 -> 120

        """,
    }

    expect_refused("amend --by office --reason 'Another box' --move 1 9 cod=5", "there's no haul 9")
  })
}

test "a number alone needs its haul, and can't go with another version of it" with scenarios {
  after_an_amendment(() => {
    for command in [mislabeled, reweighed, "{mislabeled} --preview"] {
      for (changes, reason) in [
        ("--set 0 cod=1", "there's no haul 0"),
        ("--reclassify 3 cod=1 haddock", "there's no haul 3"),
        ("--move 9 9 cod=1", "there's no haul 9"),
        ("--set 1 cod=81 --set 1.1 haddock=61", "the changes name two versions of haul 1"),
        ("--set 1.1 cod=81 --set 1 haddock=61", "the changes name two versions of haul 1"),
        ("--move 1 1.2 cod=1", "weight can't be moved from haul 1 to itself"),
        ("--move 2 1.1 cod=1", "haul 1 is at version 1.2, not 1.1"),
        ("--move 1 2 cod=81", "haul 1 has only 80 kg of cod"),
      ] {
        expect_refused("{command} {changes}", reason)
      }
    }
  })
}

// A model of the spec, which shares nothing with the program. Its world is small, so that many
// amendments are accepted: two hauls, and three species of which the last isn't on the slip.
type Fish = cod | haddock | ling
type Which = Int where 0 <= it <= 1
type Amount = Int where 0 <= it <= 60

type Edit =
  | move(source: Which, Fish, Amount)
  | reclassify(Which, wrong: Fish, right: Fish, Amount)
  | set(Which, Fish, Amount)

type Request { first: Edit, second: Edit?, then_power_fails: Bool }
type Step = Int where 0 <= it < 12

// Makes an edit to the weights, and returns it as an option. A weight may become negative.
fn make_edit(
  edit hauls: [[Int; 3]; 2],
  edit named: [Bool; 2],
  versions: [Int; 2],
  change: Edit,
) -> Text {
  names = [0, 1].map(at => "{at + 1}.{versions[at]}")
  match change {
    :move(source, fish, kg) => {
      hauls[source][Int(fish)] -= kg
      hauls[1 - source][Int(fish)] += kg
      named = [true, true]
      "--move {names[source]} {names[1 - source]} {fish.name}={kg}"
    }
    :reclassify(at, wrong, right, kg) => {
      hauls[at][Int(wrong)] -= kg
      hauls[at][Int(right)] += kg
      named[at] = true
      "--reclassify {names[at]} {wrong.name}={kg} {right.name}"
    }
    :set(at, fish, kg) => {
      hauls[at][Int(fish)] = kg
      named[at] = true
      "--set {names[at]} {fish.name}={kg}"
    }
  }
}

test "amendments match a simple model" (requests: [Request; 12], stale_step: Step) with scenarios {
  on_laptop(() => {
    start_logbook("25")
    _ = ok("haul {first_tow} cod=40 haddock=20 ling=9")
    _ = ok("haul {second_tow} cod=35 haddock=25")
    _ = ok("slip --buyer Quay cod=70 haddock=50")
    var hauls = [[40, 20, 9], [35, 25, 0]], versions = [1, 1]
    for index, request in requests {
      var after = hauls, named = [false, false], options = "", is_possible = true
      names_old_versions = index == stale_step
      given = if names_old_versions { [versions[0] - 1, versions[1] - 1] } else { versions }

      for change in [some(request.first), request.second].filter_map(edit_or_none => edit_or_none) {
        options += " " + make_edit(edit after, edit named, given, change)
        if change is :reclassify(_, wrong, right, _) and wrong == right { is_possible = false }
        if after.any(haul => haul.any(kg => kg < 0)) { is_possible = false }
      }

      is_accepted = is_possible
        and not names_old_versions
        and [0, 1].all(at => not named[at] or after[at] != hauls[at])
        and (after[0][0] + after[1][0] - 70).abs() * 100 <= 70 * 25
        and (after[0][1] + after[1][1] - 50).abs() * 100 <= 50 * 25
      result = run_command("trip amend --by Ann --reason r{index}{options}")
      expect result.exit_code == if is_accepted { 0 } else { 1 }
      if is_accepted {
        hauls = after
        for at in 0..2 {
          if named[at] { versions[at] += 1 }
        }
      }

      if request.then_power_fails { power_loss() }
      shown = ok("show").lines().map(line => line.words().list().map(word => Text(word)))
      for at in 0..2 {
        expect shown[at + 1][0] == "{at + 1}.{versions[at]}"
        caught = Fish.all
          .filter(fish => hauls[at][Int(fish)] > 0)
          .map(fish => "{fish.name}={hauls[at][Int(fish)]}")
        expect shown[at + 1][5..].join(" ")
          == if caught.is_empty() { "nothing" } else { caught.join(" ") }
      }
    }
  })
}

// Each kind of trip has all that the one before it does.
type TripKind = plain | shares | numbers_alone

fn check_random_trip(seed: u64, kind: TripKind) {
  on_laptop(() => {
    var rng = random.new(seed), earlier = List<model.Request>()
    var trip = model.Trip { tolerance: [0, 1, 250, 1000, 3333, 10_000][rng.below(6)] }
    start_logbook(trip.percent())
    for _ in 0..40 {
      request = match kind {
        :plain => next_request(edit rng, trip, earlier)
        :shares => next_request_with_shares(edit rng, trip, earlier)
        :numbers_alone => next_request_with_numbers(edit rng, trip, earlier)
      }

      is_previewed = kind != :plain and request is :amend(_, _) | :share(_, _, _)
      preview = if is_previewed { some(previewed(request.command())) } else { none }
      result = run_command("trip {request.command()}")
      if preview is some(shown) {
        expect shown == CommandResult { ..result, stdout: trip.preview(request) }
      }

      if result.exit_code == 0 {
        expect result.stderr == match trip.outdated(request) {
          none => ""
          some(:slip(number, in_force)) => replaced_slip_warning(number, in_force)
          some(:amendment(number, latest, is_share)) => replaced_warning(number, latest, is_share)
        }
      }

      match trip.enter(request) {
        :added(entry) => {
          expect (result.exit_code, result.stdout) == (0, "confirmed: {entry}\n")
          earlier.push(request)
        }
        :repeat(entry) => expect (result.exit_code, result.stdout)
          == (0, "confirmed: {entry}, which was already in the logbook\n")
        :refused => expect (result.exit_code, result.stdout) == (1, "")
      }

      if rng.below(4) == 0 { power_loss() }
      expect plain_lines(ok("show")) == trip.show()
      checked = run_command("trip check")
      expect checked.exit_code == if trip.agrees() { 0 } else { 1 }
      expect plain_lines(checked.stdout) == trip.check()
    }

    expect plain_lines(ok("history")) == trip.history(none)
    for haul in 1..=trip.hauls.size {
      expect plain_lines(ok("history {haul}")) == trip.history(haul)
    }
  })
}

test "a whole trip matches a model, and so do show, check and history" (seed: u64) with scenarios {
  set_time_limit(120s)
  check_random_trip(seed, :plain)
}

test "so does a trip with shares and previews" (seed: u64) with scenarios {
  set_time_limit(120s)
  check_random_trip(seed, :shares)
}

test "so does a trip whose changes name hauls by their numbers alone" (seed: u64) with scenarios {
  set_time_limit(120s)
  check_random_trip(seed, :numbers_alone)
}
