import ./weights { cod, kg }

fn keeping(hauls: [Int]) -> Fixed { Fixed { hauls: Set.of(hauls), figures: Set() } }

// Shares out cod, with no tolerance.
fn shared_cod(logged: [Kg], landed: Kg, kept: [Int] = []) -> List<Kg> {
  hauls = logged.map(had => cod(had))
  share_out(hauls, cod(landed), 0, keeping(kept), Set()).map(weights => weight_of(weights, "cod"))
}

test "what's left over goes to the largest remainders, and on a tie to the lower haul" {
  expect shared_cod([100, 300], 313) == [78, 235]
  expect shared_cod([5, 5, 5], 11) == [4, 4, 3]
  expect shared_cod([0, 3, 1], 2) == [0, 2, 0]
  expect shared_cod([0, 1, 3], 2) == [0, 1, 1]
  expect shared_cod([7, 9], 0) == [0, 0]
}

test "a kept haul takes no share, and may take all of the landed weight" {
  expect shared_cod([100, 100, 300], 403, kept: [3]) == [52, 51, 300]
  expect shared_cod([100, 100, 300], 300, kept: [3]) == [0, 0, 300]
}

test "the largest weights are shared exactly" {
  most = Int.max_value()
  expect shared_cod([most, most, most], most) == [most / 3 + 1, most / 3, most / 3]
  expect shared_cod([most - 1, most], 1) == [0, 1]
  expect shared_cod([1, 1], most) == [most / 2 + 1, most / 2]
  expect shared_cod([most, most, 1], most, kept: [1, 2]) fails CannotShare { .. }
}

test "a species that's within the tolerance or off the slip is left alone, as is a set figure" {
  hauls = [kg([("cod", 50), ("hake", 9), ("ling", 4)]), kg([("cod", 50), ("hake", 1)])]
  fixed = Fixed { hauls: Set(), figures: Set.of([(1, "hake"), (2, "cod")]) }
  expect share_out(hauls, kg([("cod", 111), ("hake", 20)]), 10, fixed, Set.of(["ling"]))
    == [hauls[0], kg([("cod", 50), ("hake", 11)])]
}

test "a species that's shared down to 0 kg is dropped, but one that was logged at 0 kg stays" {
  hauls = [kg([("cod", 1)]), kg([("cod", 0), ("ling", 0)]), kg([("cod", 99)])]
  expect share_out(hauls, kg([("cod", 10)]), 10, keeping([]), Set())
    == [kg([]), hauls[1], kg([("cod", 10)])]
}

test "every species that's in the way is named" {
  hauls = [kg([("cod", 60), ("hake", 5), ("lign", 2)]), kg([("cod", 9), ("cdo", 1), ("eel", 3)])]
  slip = kg([("cod", 50), ("hake", 20), ("ling", 2)])
  _ = share_out(hauls, slip, 10, keeping([1]), Set.of(["eel"])) catch e {
    expect e.obstacles == [
      :too_much_fixed("cod", 60, 50),
      :no_haul_has_any("hake", 15),
      :no_haul_has_any("ling", 2),
      :not_on_slip("cdo"),
      :not_on_slip("lign"),
    ]
    return
  }

  panic("it was shared")
}

// The rule of the largest remainders, a kilogram at a time.
fn plain_shares(logged: [Kg], landed: Kg) -> List<Kg> {
  var whole: i128 = 0
  for had in logged { whole += had }
  var shares: List<Kg> = logged.map(had => Int(i128(landed) * had / whole))
  var remainders = logged.map(had => i128(landed) * had % whole)
  while shares.sum() < landed {
    var best = 0
    for at, remainder in remainders {
      if remainder > remainders[best] { best = at }
    }

    shares[best] += 1
    remainders[best] = -1
  }

  shares
}

test "any weights are shared as the plain rule has it" (logged: List<Kg>, landed: Kg) {
  if logged.any(had => had > 0) {
    expect shared_cod(logged, landed) == plain_shares(logged, landed)
  }
}

test "so are many hauls with many ties" (logged: [u8; 70], landed: u16) {
  few = logged.map(had => Kg(had % 4 + 1))
  expect shared_cod(few, landed) == plain_shares(few, landed)
}
