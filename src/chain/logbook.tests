import reconcile/weights { Kg, cod }
import ./entries { Correction, Tow }

fn haul(hour: Int, weights: Weights) -> Event {
  gear_in = Moment.epoch() + 1h * hour
  :haul(Haul {
    tow: Tow { gear_in, gear_out: gear_in + 1h, latitude: 57, longitude: -1.5 },
    weights,
  })
}

fn Logbook.enter(edit self, event: Event) -> Int {
  @add(Entry { recorded_at: Moment.epoch(), event })
}

test "hauls are numbered in the order that they're entered, and not by their times" {
  var book = Logbook.new(10)
  expect book.enter(haul(9, cod(100))) == 1
  expect book.enter(haul(2, cod(50))) == 2
  expect book.latest_weights() == [cod(100), cod(50)]
}

test "a haul can't be entered again with other weights" {
  var book = Logbook.new(10)
  _ = book.enter(haul(1, cod(100)))
  expect book.enter(haul(1, cod(90))) fails :same_tow(1)
  expect book.number_of(haul(1, cod(90))) is none
  expect book.number_of(haul(1, cod(100))) == 1
}

test "the tolerance can't be set again" {
  var book = Logbook.new(10)
  expect book.enter(:start(50)) fails :already_started
}

// Two hauls of 100 kg of cod, and a slip for 150 kg, which allows 135 to 165.
fn landed() -> Logbook {
  var book = Logbook.new(10)
  for hour in [1, 2] { _ = book.enter(haul(hour, cod(100))) }
  _ = book.enter(:slip(Slip { buyer: "Quay", landed: cod(150) }))
  book
}

fn correction_of(replaces: Int) -> Event {
  correction = Correction { replaces, by: "office", reason: "typo" }
  :slip(Slip { buyer: "Quay", landed: cod(90), correction })
}

test "the first slip can't correct another" {
  var book = Logbook.new(10)
  _ = book.enter(haul(1, cod(100)))
  expect book.enter(correction_of(each(0, 1))) fails :not_landed
}

test "only the slip in force can be corrected" {
  var book = landed()
  expect book.enter(correction_of(1)) == 2
  expect book.enter(correction_of(each(0, 1, 3))) fails :wrong_slip(2)
  expect book.enter(correction_of(2)) == 3
}

// Each revision is a haul, the version that it replaces, and its new weight of cod.
fn amendment(revisions: [(Int, Int, Kg)]) -> Event {
  by_haul = Map.of(
    revisions,
    each_one => (each_one.0, Revision { replaces: each_one.1, weights: cod(each_one.2) }),
  )
  :amendment(Amendment { by: "office", reason: "the scales", revisions: by_haul })
}

test "an amendment adds versions, and leaves the entries made at sea" {
  var book = landed()
  expect book.enter(amendment([(1, 1, 80), (2, 1, 85)])) == 1
  expect book.enter(amendment([(2, 2, 55)])) == 2
  expect book.latest_weights() == [cod(80), cod(55)]
  expect book.hauls.map(chain => chain.latest_version()) == [2, 3]
  expect book.hauls.map(chain => chain.at_sea.weights) == [cod(100), cod(100)]
}

test "an amendment that only comes closer is refused" {
  var book = landed()
  expect book.enter(amendment([(1, 1, 66)])) fails :outside_tolerance(_)
  expect book.enter(amendment([(1, 1, 34)])) fails :outside_tolerance(_)
  expect book == landed()
}

test "only a haul's latest version can be replaced" {
  var book = landed()
  _ = book.enter(amendment([(1, 1, 50)]))
  expect book.enter(amendment([(2, 1, 95), (1, 1, 55)])) fails :not_latest(1, 1, 2)
  expect book.enter(amendment([(1, 3, 55)])) fails :not_latest(1, 3, 2)
  expect book.enter(amendment([(each(0, 3, Int.min_value()), 1, 0)])) fails :no_such_haul(_)
  expect book.latest_weights() == [cod(50), cod(100)]
}

test "an amendment needs a slip, and is judged by the one in force" {
  var book = Logbook.new(0)
  _ = book.enter(haul(1, cod(100)))
  expect book.enter(amendment([(1, 1, 90)])) fails :not_landed
  _ = book.enter(:slip(Slip { buyer: "Quay", landed: cod(900) }))
  correction = Correction { replaces: 1, by: "office", reason: "typo" }
  _ = book.enter(:slip(Slip { buyer: "Quay", landed: cod(90), correction }))
  expect book.enter(amendment([(1, 1, 900)])) fails :outside_tolerance(_)
  expect book.enter(amendment([(1, 1, 90)])) == 1
}
