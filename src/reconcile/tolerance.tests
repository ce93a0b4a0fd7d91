import ./weights { cod }

fn agrees(logged: Kg, landed: Kg, tolerance: Percent) -> Bool {
  disagreements([cod(logged)], cod(landed), tolerance).is_empty()
}

test "a total exactly on the margin agrees, and one kilogram more doesn't" {
  expect agrees(180, 200, 10) and agrees(220, 200, 10)
  expect not agrees(179, 200, 10) and not agrees(221, 200, 10)
}

test "the margin is rounded down to whole kilograms" {
  expect agrees(180, 199, 10) and agrees(218, 199, 10)
  expect not agrees(179, 199, 10) and not agrees(219, 199, 10)
  expect agrees(9, 9, 10) and not agrees(10, 9, 10)
  expect agrees(215, 200, 7.5) and not agrees(216, 200, 7.5)
}

test "a species that's landed at 0 kg has to be logged at 0 kg" {
  expect agrees(0, 0, 100) and not agrees(1, 0, 100)
}

test "each species is judged alone, and only if it's on the slip" {
  hauls: List<Weights> = [cod(60), Map.of_pairs([("cod", 90), ("hake", 50), ("ling", 7)])]
  slip: Weights = Map.of_pairs([("hake", 100), ("cod", 100), ("sole", 3)])
  expect disagreements(hauls, slip, 10).map(found => (found.species, found.logged))
    == [("hake", 50), ("cod", 150), ("sole", 0)]
}

test "the largest weights don't overflow" {
  most = Int.max_value()
  expect disagreements([cod(most), cod(most)], cod(most), 100).is_empty()
  expect disagreements([cod(most), cod(most), cod(1)], cod(most), 100).size == 1
}
