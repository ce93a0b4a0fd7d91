// Works out which version a change names, where that may be a haul's number alone.
part versions_rules

import chain/entries { Amendment, Change, Revision, Version }
import chain/logbook { Logbook }
import ./arguments { AmendOptions, ChangeOption, VersionName }

// Whether an amendment replaced a version that this name could stand for.
pub fn replaces(saved: Amendment, name: VersionName) -> Bool {
  revision = saved.revisions.get(name.haul) else return false
  (name.number else revision.replaces) == revision.replaces
}

// A number alone stands for the version that one of `revisions` replaced, or else for the latest.
pub fn in_full(option: ChangeOption, book: Logbook, revisions: Map<Int, Revision>) -> Change {
  claim if revisions.is_empty() { is_in_full(result, option, book, none) }
  claim every made: Amendment {
    if identical(made.revisions, revisions)
        and every name in option.names() { replaces(made, name) } {
      is_in_full(result, option, book, made)
    }
  }

  match option {
    :move(source, target, weight) => :move(
      version(source, book, revisions),
      version(target, book, revisions),
      weight.name.species,
      weight.kg,
    )
    :reclassify(name, weight, right) =>
      :reclassify(version(name, book, revisions), weight.name.species, right.species, weight.kg)
    :set(name, weight) => :set(version(name, book, revisions), weight.name.species, weight.kg)
  }
}

fn version(name: VersionName, book: Logbook, revisions: Map<Int, Revision>) -> Version {
  number = name.number
    else revisions.get(name.haul)?.replaces
    else book.hauls[name.haul - 1].latest_version()
  Version { haul: name.haul, number }
}
