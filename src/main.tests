// These tests run the real main on a simulated machine.
import random
import server/scenarios { CommandResult, power_loss, run_command }
import ./scenes/helpers {
  expect_refused, first_tow, ok, on_laptop, plain_lines, previewed, replaced_slip_warning,
  replaced_warning, second_tow, start_logbook,
}
import ./model
import ./random_requests { next_request, next_request_with_numbers, next_request_with_shares }

test "a trip is reconciled with a corrected slip, to the edge of its tolerance" with scenarios {
  slip = "slip --buyer 'Quay Fish' cod=250 haddock=90"
  correction = "slip --replaces 1 --by office --reason Typo --buyer 'Quay Fish' cod=199 haddock=90"
  signed = "amend --by Ann --reason 'Weighed on the quay'"
  on_laptop(() => {
    start_logbook("7.5")
    expect ok("haul {first_tow} cod=300 haddock=80 ling=9") == "confirmed: haul 1\n"
    expect ok(slip) == "confirmed: slip 1\n"
    expect ok(correction) == "confirmed: slip 2\n"
    expect run_command("trip {slip}") == CommandResult {
      stdout: "confirmed: slip 1, which was already in the logbook\n",
      stderr: replaced_slip_warning(1, 2),
    }

    expect run_command("trip check") == CommandResult {
      exit_code: 1,
      stdout: """
        slip 2, with a tolerance of 7.5%
        species  logged  landed  allowed
        cod         300     199  185 to 213  too high
        haddock      80      90  84 to 96    too low
        ling          9                      not on the slip

        """,
    }

    expect_refused(
      "{signed} --set 1 cod=214 --set 1 haddock=84",
      "cod would total 214 kg, and has to be 185 to 213",
    )
    expect ok("{signed} --set 1 cod=213 --set 1 haddock=84")
      == "confirmed: amendment 1 (1.2 replaces 1.1)\n"
  })
}

// A model of the spec, which shares nothing with the program. Its world is small, so that many
// amendments are accepted: two hauls, and three species of which the last isn't on the slip.
type Fish = cod | haddock | ling
type Which = Int where 0 <= it <= 1
type Amount = Int where 0 <= it <= 60

type Edit =
  | move(source: Which, Fish, Amount)
  | reclassify(Which, wrong: Fish, right: Fish, Amount)
  | set(Which, Fish, Amount)

type Request { first: Edit, second: Edit?, then_power_fails: Bool }
type Step = Int where 0 <= it < 12

// Makes an edit to the weights, and returns it as an option. A weight may become negative.
fn make_edit(
  edit hauls: [[Int; 3]; 2],
  edit named: [Bool; 2],
  versions: [Int; 2],
  change: Edit,
) -> Text {
  names = [0, 1].map(at => "{at + 1}.{versions[at]}")
  match change {
    :move(source, fish, kg) => {
      hauls[source][Int(fish)] -= kg
      hauls[1 - source][Int(fish)] += kg
      named = [true, true]
      "--move {names[source]} {names[1 - source]} {fish.name}={kg}"
    }
    :reclassify(at, wrong, right, kg) => {
      hauls[at][Int(wrong)] -= kg
      hauls[at][Int(right)] += kg
      named[at] = true
      "--reclassify {names[at]} {wrong.name}={kg} {right.name}"
    }
    :set(at, fish, kg) => {
      hauls[at][Int(fish)] = kg
      named[at] = true
      "--set {names[at]} {fish.name}={kg}"
    }
  }
}

test "amendments match a simple model" (requests: [Request; 12], stale_step: Step) with scenarios {
  on_laptop(() => {
    start_logbook("25")
    _ = ok("haul {first_tow} cod=40 haddock=20 ling=9")
    _ = ok("haul {second_tow} cod=35 haddock=25")
    _ = ok("slip --buyer Quay cod=70 haddock=50")
    var hauls = [[40, 20, 9], [35, 25, 0]], versions = [1, 1]
    for index, request in requests {
      var after = hauls, named = [false, false], options = "", is_possible = true
      names_old_versions = index == stale_step
      given = if names_old_versions { [versions[0] - 1, versions[1] - 1] } else { versions }

      for change in [some(request.first), request.second].filter_map(edit_or_none => edit_or_none) {
        options += " " + make_edit(edit after, edit named, given, change)
        if change is :reclassify(_, wrong, right, _) and wrong == right { is_possible = false }
        if after.any(haul => haul.any(kg => kg < 0)) { is_possible = false }
      }

      is_accepted = is_possible
        and not names_old_versions
        and [0, 1].all(at => not named[at] or after[at] != hauls[at])
        and (after[0][0] + after[1][0] - 70).abs() * 100 <= 70 * 25
        and (after[0][1] + after[1][1] - 50).abs() * 100 <= 50 * 25
      result = run_command("trip amend --by Ann --reason r{index}{options}")
      expect result.exit_code == if is_accepted { 0 } else { 1 }
      if is_accepted {
        hauls = after
        for at in 0..2 {
          if named[at] { versions[at] += 1 }
        }
      }

      if request.then_power_fails { power_loss() }
      shown = ok("show").lines().map(line => line.words().list().map(word => Text(word)))
      for at in 0..2 {
        expect shown[at + 1][0] == "{at + 1}.{versions[at]}"
        caught = Fish.all
          .filter(fish => hauls[at][Int(fish)] > 0)
          .map(fish => "{fish.name}={hauls[at][Int(fish)]}")
        expect shown[at + 1][5..].join(" ")
          == if caught.is_empty() { "nothing" } else { caught.join(" ") }
      }
    }
  })
}

// Each kind of trip has all that the one before it does.
type TripKind = plain | shares | numbers_alone

fn check_random_trip(seed: u64, kind: TripKind) {
  on_laptop(() => {
    var rng = random.new(seed), earlier = List<model.Request>()
    var trip = model.Trip { tolerance: [0, 1, 250, 1000, 3333, 10_000][rng.below(6)] }
    start_logbook(trip.percent())
    for _ in 0..40 {
      request = match kind {
        :plain => next_request(edit rng, trip, earlier)
        :shares => next_request_with_shares(edit rng, trip, earlier)
        :numbers_alone => next_request_with_numbers(edit rng, trip, earlier)
      }

      is_previewed = kind != :plain and request is :amend(_, _) | :share(_, _, _)
      preview = if is_previewed { some(previewed(request.command())) } else { none }
      result = run_command("trip {request.command()}")
      if preview is some(shown) {
        expect shown == CommandResult { ..result, stdout: trip.preview(request) }
      }

      if result.exit_code == 0 {
        expect result.stderr == match trip.outdated(request) {
          none => ""
          some(:slip(number, in_force)) => replaced_slip_warning(number, in_force)
          some(:amendment(number, latest, is_share)) => replaced_warning(number, latest, is_share)
        }
      }

      match trip.enter(request) {
        :added(entry) => {
          expect (result.exit_code, result.stdout) == (0, "confirmed: {entry}\n")
          earlier.push(request)
        }
        :repeat(entry) => expect (result.exit_code, result.stdout)
          == (0, "confirmed: {entry}, which was already in the logbook\n")
        :refused => expect (result.exit_code, result.stdout) == (1, "")
      }

      if rng.below(4) == 0 { power_loss() }
      expect plain_lines(ok("show")) == trip.show()
      checked = run_command("trip check")
      expect checked.exit_code == if trip.agrees() { 0 } else { 1 }
      expect plain_lines(checked.stdout) == trip.check()
    }

    expect plain_lines(ok("history")) == trip.history(none)
    for haul in 1..=trip.hauls.size {
      expect plain_lines(ok("history {haul}")) == trip.history(haul)
    }
  })
}

test "a whole trip matches a model, and so do show, check and history" (seed: u64) with scenarios {
  set_time_limit(120s)
  check_random_trip(seed, :plain)
}

test "so does a trip with shares and previews" (seed: u64) with scenarios {
  set_time_limit(120s)
  check_random_trip(seed, :shares)
}

test "so does a trip whose changes name hauls by their numbers alone" (seed: u64) with scenarios {
  set_time_limit(120s)
  check_random_trip(seed, :numbers_alone)
}
