import reconcile/weights { Kg, cod }
import ./entries { Amendment, Haul, Revision, Slip, Tow }

fn saved(event: Event) -> List<u8> { bytes.encode(Entry { recorded_at: Moment.epoch(), event }) }

fn haul() -> List<u8> {
  tow = Tow { gear_in: Moment.epoch(), gear_out: Moment.epoch() + 1h, latitude: 0, longitude: 0 }
  saved(:haul(Haul { tow, weights: cod(100) }))
}

fn amendment(replaces: Int, kg: Kg) -> List<u8> {
  revisions = Map.of_pairs([(1, Revision { replaces, weights: cod(kg) })])
  saved(:amendment(Amendment { by: "Ann", reason: "the scales", revisions }))
}

test "a log has to begin with its start" {
  var found: Logbook? = none
  expect not replay(edit found, haul()) and not replay(edit found, "nonsense")
}

test "a log that forks a chain or breaks the tolerance isn't replayed" {
  var found: Logbook? = none
  slip = saved(:slip(Slip { buyer: "Quay", landed: cod(50) }))
  for record in [saved(:start(10)), haul(), slip, amendment(1, 50)] {
    expect replay(edit found, record)
  }

  expect not replay(edit found, amendment(1, 51))
  expect not replay(edit found, amendment(2, 56))
  expect replay(edit found, amendment(2, 55))
}
