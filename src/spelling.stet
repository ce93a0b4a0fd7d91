// How a species is spelled, and which species a typed name means.
//
// An older release may have saved a species in a spelling that isn't today's, or in several.
// Nothing recorded is respelled or merged, so it's the names that are typed which have to meet it.
part spelling_rules

import unicode
import chain/logbook { Logbook }
import reconcile/weights { Species, Weights }
import ./arguments { AmendOptions, ChangeOption, Mistake, SpeciesName, Weight }

// "SEA BASS" on a slip has to meet "Sea bass" in a haul, whatever spaces or invisible characters
// were pasted with it. So a species is kept in one spelling.
pub fn todays_spelling(name: Str) -> Text { with_one_i(older_spelling(name)) }

// What a name meant before names were looked up in the logbook. The commands that were given then
// are known again by this, so it mustn't change.
fn older_spelling(name: Str) -> Text {
  visible = unicode.split_where(name, c => unicode.is_default_ignorable(c)).join("")
  unicode.name_key(unicode.words(visible).join(" "))
}

// Turkish pairs I with ı and İ with i, and other languages pair I with i, so all four are kept as
// i. In lower case, İ has become an i with a dot among its marks.
fn with_one_i(lower_case: Str) -> Text {
  var kept = "", is_on_i = false
  for c in unicode.nfd(lower_case).chars {
    if unicode.category(c) != :nonspacing_mark { is_on_i = c is 'i' | 'ı' }
    if not (is_on_i and c == '\u{307}') {
      kept.push_char(if c == 'ı' { 'i' } else { c })
    }
  }

  unicode.nfc(kept)
}

// Every species that any entry holds, by today's spelling of it.
pub type Spellings { held: Map<Text, List<Species>> }

pub fn Spellings.new(book: Logbook) -> Spellings {
  var found = Set<Species>()
  for chain in book.hauls {
    for species, _ in chain.at_sea.weights { found.add(species) }
    for revision in chain.revisions {
      for species, _ in revision.weights { found.add(species) }
    }
  }

  for logged in book.slips {
    for species, _ in logged.slip.landed { found.add(species) }
  }

  var held = Map<Text, List<Species>>()
  for species in found {
    held.get_or_insert(todays_spelling(species), []).push(species)
  }

  Spellings { held }
}

// A new entry only adds spellings that this has given, so a name never comes to mean another one.
// That's what keeps a command that's given again from being taken for a new one.
fn Spellings.meaning(self, typed: Str) -> Species {
  today = todays_spelling(typed)
  held = @held.get(today) else return today
  if held is [only] { only } else { held.first_where(species => species == typed) else today }
}

// A haul's or a slip's weights, under the species that their names mean.
pub fn Spellings.weights(self, listed: [Weight]) -> Weights {
  by_species(listed, name => @meaning(name.typed))
}

// The same as an older release read them, unless a name is typed exactly as the species that it
// means. Returns none if two names are then one species.
pub fn Spellings.older_weights(self, listed: [Weight]) -> Weights? {
  by_species(listed, name => {
    meant = @meaning(name.typed)
    if meant == name.typed { meant } else { older_spelling(name.typed) }
  }) catch _ {
    none
  }
}

// Fails if two names are one species whatever the logbook holds. Every release has saved names as
// `name_key` leaves them, so one that's typed like that may be a species of its own.
pub fn check_listed_once(listed: [Weight]) {
  _ = by_species(listed, name => {
    if unicode.name_key(name.typed) == name.typed { name.typed } else { name.species }
  })
}

// Puts each weight under the species that `spell` gives its name, and fails if two get the same.
fn by_species(listed: [Weight], spell: fn(SpeciesName) -> Species) -> Weights {
  claim if succeeds { has_listed_kg(result, listed) }

  spelled = Map.of(listed, weight => (spell(weight.name), weight.kg))
  if spelled.size < listed.size { fail Mistake.listed_twice }
  spelled
}

// An amendment's options, with the species that their names mean.
pub fn Spellings.amend_options(self, options: AmendOptions) -> AmendOptions {
  respelled(options, typed => @meaning(typed))
}

// The same as an older release read them.
pub fn older_amend_options(options: AmendOptions) -> AmendOptions {
  respelled(options, typed => older_spelling(typed))
}

// Gives each name the species that `spell` makes of it as it was typed.
fn respelled(options: AmendOptions, spell: fn(Str) -> Species) -> AmendOptions {
  claim differs_only_in_species(result, options)

  AmendOptions {
    ..options,
    changes: options.changes.map(option => match option {
      :move(source, target, weight) =>
        ChangeOption.move(source, target, respelled_weight(weight, spell))
      :reclassify(version, weight, right) =>
        :reclassify(version, respelled_weight(weight, spell), respelled_name(right, spell))
      :set(version, weight) => :set(version, respelled_weight(weight, spell))
    }),
    off_slip: options.off_slip.map(name => respelled_name(name, spell)),
  }
}

fn respelled_weight(weight: Weight, spell: fn(Str) -> Species) -> Weight {
  Weight { ..weight, name: respelled_name(weight.name, spell) }
}

fn respelled_name(name: SpeciesName, spell: fn(Str) -> Species) -> SpeciesName {
  SpeciesName { ..name, species: spell(name.typed) }
}
