// Compares whole random trips with model.tests.
import random
import server/scenarios { CommandResult, power_loss, run_command }
import ./helpers {
  ok, on_laptop, plain_lines, previewed, replaced_slip_warning, replaced_warning, start_logbook,
}
import ./model
import ./random_requests { next_request, next_request_with_numbers, next_request_with_shares }

// Each kind of trip has all that the one before it does.
type TripKind = plain | shares | numbers_alone

fn check_random_trip(seed: u64, kind: TripKind) {
  on_laptop(() => {
    var rng = random.new(seed), earlier = List<model.Request>()
    var trip = model.Trip { tolerance: [0, 1, 250, 1000, 3333, 10_000][rng.below(6)] }
    start_logbook(trip.percent())
    for _ in 0..40 {
      request = match kind {
        :plain => next_request(edit rng, trip, earlier)
        :shares => next_request_with_shares(edit rng, trip, earlier)
        :numbers_alone => next_request_with_numbers(edit rng, trip, earlier)
      }

      is_previewed = kind != :plain and request is :amend(_, _) | :share(_, _, _)
      preview = if is_previewed { some(previewed(request.command())) } else { none }
      result = run_command("trip {request.command()}")
      if preview is some(shown) {
        expect shown == CommandResult { ..result, stdout: trip.preview(request) }
      }

      if result.exit_code == 0 {
        expect result.stderr == match trip.outdated(request) {
          none => ""
          some(:slip(number, in_force)) => replaced_slip_warning(number, in_force)
          some(:amendment(number, latest, is_share)) => replaced_warning(number, latest, is_share)
        }
      }

      match trip.enter(request) {
        :added(entry) => {
          expect (result.exit_code, result.stdout) == (0, "confirmed: {entry}\n")
          earlier.push(request)
        }
        :repeat(entry) => expect (result.exit_code, result.stdout)
          == (0, "confirmed: {entry}, which was already in the logbook\n")
        :refused => expect (result.exit_code, result.stdout) == (1, "")
      }

      if rng.below(4) == 0 { power_loss() }
      expect plain_lines(ok("show")) == trip.show()
      checked = run_command("trip check")
      expect checked.exit_code == if trip.agrees() { 0 } else { 1 }
      expect plain_lines(checked.stdout) == trip.check()
    }

    expect plain_lines(ok("history")) == trip.history(none)
    for haul in 1..=trip.hauls.size {
      expect plain_lines(ok("history {haul}")) == trip.history(haul)
    }
  })
}

test "a trip's confirmations, show, check and history match the model" (seed: u64) with scenarios {
  set_time_limit(120s)
  check_random_trip(seed, :plain)
}

test "a trip with shares and previews matches the model" (seed: u64) with scenarios {
  set_time_limit(120s)
  check_random_trip(seed, :shares)
}

test "a trip that names hauls by their numbers alone matches the model" (seed: u64) with scenarios {
  set_time_limit(120s)
  check_random_trip(seed, :numbers_alone)
}
