// Every character that has this Unicode property.
pub fn chars_with(property: Str) -> List<Char> {
  ranges = unicode.property_ranges(property) else panic("Unicode has the property")
  var found = List<Char>()
  for range in ranges.chunks(2) {
    for code in range[0]..=range[1] {
      found.push(Char.of(u32(code)) else panic("it's a character"))
    }
  }

  found
}

// Checks a name in each place where a command can give one. Control characters are turned away.
fn expect_species(typed: Str, species: Species?) {
  expected = if typed.chars.any(c => c.is_unsafe_to_print()) { none } else { species }
  expect SpeciesName.read(typed)?.species == expected
  expect Weight.read("{typed}=5")?.name.species == expected
}

test "no character that can't be seen makes another species" {
  for c in chars_with("Default_Ignorable_Code_Point") {
    expect_species("{c}se{c}\u{301}baste{c}", "sébaste")
    expect_species("{c} sea {c} bass {c}", "sea bass")
    expect_species("{c}", none)
  }
}

test "no kind or amount of space makes another species" {
  for c in chars_with("White_Space") {
    expect_species("sea{c}bass", "sea bass")
    expect_species("{c}sea {c}{c}bass{c}", "sea bass")
    expect_species("{c}", none)
  }
}

test "no letter's case makes another species" {
  for c in chars_with("Cased") {
    name = "x{c}x"
    for other in [unicode.upper(name), unicode.lower(name)] {
      expect_species(other, SpeciesName.read(name)?.species)
    }
  }
}

// The last two are İ with its dot as a mark, and what earlier releases saved for it.
test "dotted or not, and whatever mark it has, i is one letter" {
  for letter in ["I", "İ", "ı", "i", "I\u{307}", "i\u{307}"] {
    expect_species("{letter}s{letter}{letter}", "isii")
    for mark in chars_with("Mn") {
      expect_species("{letter}{mark}", SpeciesName.read("i{mark}")?.species)
    }
  }
}

test "names that differ in what can be seen stay apart" {
  for name in [
    "sea bass", "seabass", "sea-bass", "sébaste", "sebaste", "鱈", "треска", "í", "ï", "iż",
  ] {
    expect_species(name, name)
  }
}

test "a species can be named just as it's printed" (typed: Text) {
  if SpeciesName.read(typed) is some(name) { expect_species(name.species, name.species) }
}

test "what the first release saved for a name is a spelling of that name" (typed: Text) {
  name = SpeciesName.read(typed) else return
  expect todays_spelling(unicode.name_key(typed)) == name.species
}
