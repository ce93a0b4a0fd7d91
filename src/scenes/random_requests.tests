// Draws requests for random_trips.tests. They follow the trip so far, so that many are accepted and
// the rest only just miss.
import random { Rng }
import ./model { Catch, Edit, Name, Request, Revised, Sharing, Signature, Slip, Trip }

pub fn next_request(edit rng: Rng, trip: Trip, earlier: [Request]) -> Request {
  if not earlier.is_empty() and rng.below(5) == 0 {
    again = earlier[rng.below(earlier.size)]
    return if rng.below(2) == 0 { again } else { reworded(edit rng, again) }
  }

  // Out of ten, how many are hauls and how many are slips. The rest are amendments.
  (hauls, slips) = if not trip.slips.is_empty() {
    (1, 1)
  } else if trip.hauls.size < 3 {
    (8, 1)
  } else {
    (4, 5)
  }

  roll = rng.below(10)
  if roll < hauls { return :haul(rng.below(6), new_catch(edit rng)) }
  if roll < hauls + slips { return :slip(new_slip(edit rng, trip)) }

  var edits = List<Edit>()
  for fish in 0..3 {
    landed = trip.slips.last()?.landed[fish] else continue
    if (trip.total(fish) - landed).abs() > trip.margin(landed) or rng.below(8) == 0 {
      edits.push(to_the_margin(edit rng, trip, fish, landed))
    }
  }

  while edits.is_empty() or rng.below(3) == 0 { edits.push(new_edit(edit rng, trip)) }
  :amend(new_signature(edit rng), edits)
}

// The same, for a trip in which half of the requests after landing are shares, or slips that call
// for one.
pub fn next_request_with_shares(edit rng: Rng, trip: Trip, earlier: [Request]) -> Request {
  if trip.slips.is_empty() or rng.below(2) == 0 { return next_request(edit rng, trip, earlier) }
  if trip.agrees() and rng.below(2) == 0 { return :slip(distant_slip(edit rng, trip)) }

  var edits = List<Edit>(), kept = List<Int>()
  while rng.below(2) == 0 { edits.push(new_edit(edit rng, trip)) }
  while rng.below(4) == 0 { kept.push(new_name(edit rng, trip).haul) }
  off_slip = [0, 1, 2].filter(_ => rng.below(4) > 0)
  sharing = Sharing { slip: near(edit rng, trip.slips.size, 12), kept, off_slip }
  :share(new_signature(edit rng), edits, sharing)
}

// The same again, with most hauls named by their numbers alone. A request that's made again may
// name them either way, and may reach the same figures by other changes.
pub fn next_request_with_numbers(edit rng: Rng, trip: Trip, earlier: [Request]) -> Request {
  request = if not trip.amendments.is_empty() and rng.below(3) == 0 {
    again = earlier[earlier.size - 1 - rng.below(trip.amendments.size)]
    match again {
      :amend(signature, edits) => :amend(signature, restated(edit rng, trip, edits))
      :share(signature, edits, sharing) =>
        :share(signature, restated(edit rng, trip, edits), sharing)
      :haul(_, _) | :slip(_) => again
    }
  } else {
    next_request_with_shares(edit rng, trip, earlier)
  }

  request.renamed(name => Name { ..name, is_alone: rng.below(4) > 0 })
}

// Half of the time these are the same changes. The rest are likely to give the same figures.
fn restated(edit rng: Rng, trip: Trip, edits: [Edit]) -> List<Edit> {
  match rng.below(10) {
    0 | 1 => edits.reversed()
    2 | 3 => edits.flat_map(change => in_two_steps(change))
    4 => trip.amendments[rng.below(trip.amendments.size)].revised.flat_map(one => as_sets(one))
    else => edits
  }
}

fn in_two_steps(change: Edit) -> List<Edit> {
  match change {
    :move(source, target, fish, kg) => [
      :move(source, target, fish, kg / 2),
      :move(source, target, fish, kg - kg / 2),
    ]
    :reclassify(name, wrong, right, kg) => [
      :reclassify(name, wrong, right, kg / 2),
      :reclassify(name, wrong, right, kg - kg / 2),
    ]
    :set(_, _, _) => [change, change]
  }
}

fn as_sets(revised: Revised) -> List<Edit> {
  [0, 1, 2].map(fish => Edit.set(revised.name, fish, revised.weights[fish] else 0))
}

fn distant_slip(edit rng: Rng, trip: Trip) -> Slip {
  var landed: Catch = [none; 3]
  for fish in 0..3 {
    if fish == 0 or rng.below(4) > 0 {
      landed[fish] = (trip.total(fish) + 3) * rng.below(200) / 100
    }
  }

  Slip { buyer: "Quay", landed, corrects: (trip.slips.size, new_signature(edit rng)) }
}

// The same request, but perhaps from someone else, for another reason or with one option changed.
fn reworded(edit rng: Rng, request: Request) -> Request {
  match request {
    :haul(latitude, _) => :haul(latitude, new_catch(edit rng))
    :slip(slip) => {
      signature = new_signature(edit rng)
      :slip(Slip {
        ..slip,
        buyer: new_buyer(edit rng),
        corrects: slip.corrects.map(it => (it.0, signature)),
      })
    }
    :amend(_, edits) => :amend(new_signature(edit rng), edits)
    :share(signature, edits, sharing) => match rng.below(5) {
      0 => :share(new_signature(edit rng), edits, sharing)
      1 => :share(signature, edits.reversed(), sharing)
      2 => :share(signature, edits, Sharing { ..sharing, slip: sharing.slip + 1 })
      3 => :share(signature, edits, Sharing { ..sharing, kept: [1 + rng.below(3)] })
      else => :share(signature, edits, Sharing { ..sharing, off_slip: [rng.below(3)] })
    }
  }
}

fn new_buyer(edit rng: Rng) -> Text {
  if rng.below(2) == 0 { "Quay" } else { "Pier" }
}

fn new_signature(edit rng: Rng) -> Signature {
  Signature {
    by: if rng.below(2) == 0 { "Ann" } else { "office" },
    reason: if rng.below(2) == 0 { "scales" } else { "typo" },
  }
}

fn new_catch(edit rng: Rng) -> Catch {
  var weights: Catch = [none; 3]
  for fish in 0..3 {
    roll = rng.below(8)
    if roll > 0 {
      weights[fish] = if roll == 1 { 0 } else { rng.below(200) }
    }
  }

  weights
}

// Usually the number that's right, and now and then one of its neighbors.
fn near(edit rng: Rng, right: Int, one_in: Int) -> Int {
  if rng.below(one_in) > 0 { return right }
  max(right + 2 * rng.below(2) - 1, 0)
}

fn new_slip(edit rng: Rng, trip: Trip) -> Slip {
  var landed: Catch = [none; 3]
  for fish in 0..3 {
    if fish == 0 or rng.below(3) > 0 { landed[fish] = near(edit rng, trip.total(fish), 4) }
  }

  if rng.below(2) == 0 { landed[0] = trip.total(0) * (80 + rng.below(70)) / 100 }
  is_correction = if rng.below(5) == 0 { trip.slips.is_empty() } else { not trip.slips.is_empty() }
  corrects = (near(edit rng, trip.slips.size, 3), new_signature(edit rng))
  Slip { buyer: new_buyer(edit rng), landed, corrects: if is_correction { corrects } else { none } }
}

fn new_name(edit rng: Rng, trip: Trip) -> Name {
  haul = near(edit rng, 1 + rng.below(max(trip.hauls.size, 1)), 20)
  Name { haul, version: near(edit rng, trip.hauls.get(haul - 1)?.versions.size else 1, 12) }
}

fn new_edit(edit rng: Rng, trip: Trip) -> Edit {
  (name, fish) = (new_name(edit rng, trip), rng.below(3))
  has = trip.hauls.get(name.haul - 1)?.latest()[fish] else 0
  kg = if rng.below(4) == 0 { near(edit rng, has, 3) } else { rng.below(8) }
  match rng.below(4) {
    0 | 1 => :move(name, new_name(edit rng, trip), fish, kg)
    2 => :reclassify(name, fish, rng.below(3), kg)
    else => :set(name, fish, kg)
  }
}

// Brings a species to one end of what's allowed, or a kilogram either side of it.
fn to_the_margin(edit rng: Rng, trip: Trip, fish: Int, landed: Int) -> Edit {
  name = new_name(edit rng, trip)
  has = trip.hauls.get(name.haul - 1)?.latest()[fish] else 0
  limit = landed + trip.margin(landed) * (2 * rng.below(2) - 1)
  :set(name, fish, max(has + near(edit rng, limit, 3) - trip.total(fish), 0))
}
