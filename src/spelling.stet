// Works out which species a typed name means.
//
// An older release may have saved a species in a spelling that isn't today's, or in several.
// Nothing recorded is respelled or merged, so it's the names that are typed which have to meet it.
import chain/entries { Event, Haul, Slip }
import chain/logbook { Logbook }
import reconcile/weights { Species, Weights }
import ./arguments {
  AmendOptions, HaulOptions, SlipOptions, Weight, earlier_spelling, todays_spelling,
}
import ./versions

pub type ListedTwice {}

// Every species that any entry holds, by today's spelling of it.
type Spellings { held: Map<Text, List<Species>> }

fn Spellings.new(book: Logbook) -> Spellings {
  var found = Set<Species>()
  for chain in book.hauls {
    for species, _ in chain.at_sea.weights { found.add(species) }
    for revision in chain.revisions {
      for species, _ in revision.weights { found.add(species) }
    }
  }

  for logged in book.slips {
    for species, _ in logged.slip.landed { found.add(species) }
  }

  var held = Map<Text, List<Species>>()
  for species in found {
    held.get_or_insert(todays_spelling(species), []).push(species)
  }

  Spellings { held }
}

// A new entry only adds spellings that this has given, so a name never comes to mean another one.
// That's what keeps a rerun from being taken for a new command.
fn Spellings.meaning(self, typed: Str) -> Species {
  today = todays_spelling(typed)
  held = @held.get(today) else return today
  if held is [only] { only } else { held.first_where(species => species == typed) else today }
}

// What an earlier release made of a name, unless it's typed exactly as the species that it means.
fn Spellings.earlier_meaning(self, typed: Str) -> Species {
  meant = @meaning(typed)
  if meant == typed { meant } else { earlier_spelling(typed) }
}

pub fn haul(book: Logbook, options: HaulOptions) -> Haul {
  options.haul(weights(book, options.weights, caught => :haul(options.haul(caught))))
}

pub fn slip(book: Logbook, options: SlipOptions) -> Slip {
  options.slip(weights(book, options.weights, landed => :slip(options.slip(landed))))
}

// `entry` makes the haul or the slip that has these weights.
fn weights(book: Logbook, listed: [Weight], entry: fn(Weights) -> Event) -> Weights {
  spellings = Spellings.new(book)

  // If an earlier release saved this entry, it's still a repeat.
  earlier = Map.of(listed, weight => (spellings.earlier_meaning(weight.typed), weight.kg))
  if earlier.size == listed.size and book.number_of(entry(earlier)) is not none { return earlier }

  meant = Map.of(listed, weight => (spellings.meaning(weight.typed), weight.kg))
  if meant.size < listed.size { fail ListedTwice {} }
  meant
}

// The same options, with the species that their names mean.
pub fn amend_options(book: Logbook, options: AmendOptions) -> AmendOptions {
  claim result == AmendOptions { ..options, changes: result.changes, off_slip: result.off_slip }

  spellings = Spellings.new(book)
  meant = options.respelled(typed => spellings.meaning(typed))

  // If an earlier release carried this command out, it goes on meaning what it did then. Otherwise
  // its rerun would be counted again, under another spelling.
  earlier = options.respelled(typed => earlier_spelling(typed))
  if earlier != meant and versions.reruns_older_amendment(book, earlier) { earlier } else { meant }
}
