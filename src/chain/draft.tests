import reconcile/weights { kg }
import ./entries { Haul, Tow }

fn first(haul: Int) -> Version { Version { haul, number: 1 } }

// Haul 1 has 100 kg of cod and 20 kg of hake, and haul 2 has 50 kg of cod.
fn revised(requested: [Change]) -> List<(Int, Weights)> {
  var book = Logbook.new(10)
  for index, weights in [kg([("cod", 100), ("hake", 20)]), kg([("cod", 50)])] {
    gear_in = Moment.epoch() + 1h * index
    tow = Tow { gear_in, gear_out: gear_in + 1h, latitude: 0, longitude: 0 }
    _ = book.add(Entry { recorded_at: gear_in, event: :haul(Haul { tow, weights }) })
  }

  revise(book, requested).map((haul, revision) => (haul, revision.weights))
}

test "a move revises both hauls, and a species that's used up is dropped" {
  expect revised([:move(first(1), first(2), "hake", 20)])
    == [(1, kg([("cod", 100)])), (2, kg([("cod", 50), ("hake", 20)]))]
}

test "changes to one haul build on each other, and make one version" {
  expect revised([:set(first(2), "cod", 70), :reclassify(first(2), "cod", "ling", 60)])
    == [(2, kg([("cod", 10), ("ling", 60)]))]
}

test "a haul can't give more than it has, or hold more than can be counted" {
  expect revised([:move(first(2), first(1), "cod", 51)]) fails DraftError.bad_weight(
    2,
    :too_little("cod", 50),
  )
  expect revised([:reclassify(first(2), "hake", "cod", 1)]) fails DraftError.bad_weight(
    2,
    :too_little("hake", 0),
  )
  expect revised([
    :set(first(2), "cod", Int.max_value()),
    :move(first(1), first(2), "cod", 1),
  ]) fails DraftError.bad_weight(2, :too_much("cod"))
}

test "a change has to name one version that exists, and change it" {
  second = Version { haul: 1, number: 2 }
  expect revised([:set(first(each(0, 3)), "cod", 1)]) fails Refusal.no_such_haul(_)
  expect revised([
    :set(Version { haul: 1, number: each(0, 2) }, "cod", 1),
  ]) fails DraftError.no_such_version(_)
  expect revised([:set(first(1), "cod", 1), :set(second, "cod", 2)]) fails DraftError.two_versions(
    1
  )
  expect revised([:move(first(1), first(1), "cod", 1)]) fails DraftError.same_haul(1)
  expect revised([:reclassify(first(1), "cod", "cod", 1)]) fails DraftError.same_species("cod")
  expect revised([:set(first(1), "cod", 100)]) fails DraftError.unchanged(1)
}
