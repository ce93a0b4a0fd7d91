import ./spelling { chars_with }

// The author and the reason of an amendment, or none if they're turned away.
fn amendment_words(by: Str, reason: Str) -> List<Text>? {
  given = ["--by={by}", "--reason={reason}", "--set", "1.1", "cod=1"]
  options = cli.parse<AmendOptions>("amend", given.map(word => word[..])) catch _ { return none }
  [options.by, options.reason]
}

// The buyer, the author and the reason of a corrected slip, or none if they're turned away.
fn slip_words(buyer: Str, by: Str, reason: Str) -> List<Text>? {
  given = ["--buyer={buyer}", "--replaces=1", "--by={by}", "--reason={reason}", "cod=1"]
  options = cli.parse<SlipOptions>("slip", given.map(word => word[..])) catch _ { return none }
  [options.buyer, options.by else "", options.reason else ""]
}

test "each name and reason needs something to read, and is then kept as it was given" {
  for c in chars_with(each("Default_Ignorable_Code_Point", "White_Space", "Cc")) {
    (blank, fine) = ("{c} {c}", "{c}é")
    expect amendment_words(fine, fine) == [fine, fine]
    expect amendment_words(blank, fine) is none and amendment_words(fine, blank) is none
    expect slip_words(fine, fine, fine) == [fine, fine, fine]
    expect slip_words(blank, fine, fine) is none
    expect slip_words(fine, blank, fine) is none and slip_words(fine, fine, blank) is none
  }
}

fn can_reclassify(weight: Str, species: Str) -> Bool {
  given = ["--by=Ann", "--reason=sorted", "--reclassify", "1", weight, species]
  _ = cli.parse<AmendOptions>("amend", given) catch _ { return false }
  true
}

test "weight can be reclassified from a species that begins with a dash, but never to one" (
  rest: Text,
) {
  name = "{each("", " ", "\u{200B}")}{each("-", "--", "x-")}{rest}"
  species = SpeciesName.read(name)?.species else return
  expect can_reclassify("cod=5", name) == not species.starts_with("-")
  expect can_reclassify("{name}=5", "cod")
}
