import reconcile/weights { Kg }
import ./entries { Tow }

fn cod(kg: Kg) -> Weights { Map.of_pairs([("cod", kg)]) }

fn haul(hour: Int, weights: Weights) -> Event {
  gear_in = Moment.epoch() + 1h * hour
  :haul(Haul {
    tow: Tow { gear_in, gear_out: gear_in + 1h, latitude: 57, longitude: -1.5 },
    weights,
  })
}

fn Logbook.enter(edit self, event: Event) -> Int {
  @add(Entry { recorded_at: Moment.epoch(), event })
}

test "hauls are numbered in the order that they're entered, and not by their times" {
  var book = Logbook.new(10)
  expect book.enter(haul(9, cod(100))) == 1
  expect book.enter(haul(2, cod(50))) == 2
  expect book.latest_weights() == [cod(100), cod(50)]
}

test "a haul can't be entered again with other weights" {
  var book = Logbook.new(10)
  _ = book.enter(haul(1, cod(100)))
  expect book.enter(haul(1, cod(90))) fails :same_tow(1)
  expect book.number_of(haul(1, cod(90))) is none
  expect book.number_of(haul(1, cod(100))) == 1
}

test "the tolerance can't be set again" {
  var book = Logbook.new(10)
  expect book.enter(:start(50)) fails :already_started
}
