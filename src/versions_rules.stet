// What the versions that a command names have to be, in terms that share no code with it.
part of versions

// Whether a name stands for this version: the one that a saved amendment replaced, or with none,
// the one that was typed or else the latest.
pub spec fn is_meant(
  version: Version,
  name: VersionName,
  book: Logbook,
  saved: Amendment?,
) -> Bool {
  version.haul == name.haul
    and (name.number else version.number) == version.number
    and if saved is some(made) {
      made.revisions.get(name.haul)?.replaces == version.number
    } else {
      name.number is not none
        or (1 <= name.haul <= book.hauls.size
          and version.number == book.hauls[name.haul - 1].revisions.size + 1)
    }
}

pub spec fn is_in_full(
  change: Change,
  option: ChangeOption,
  book: Logbook,
  saved: Amendment?,
) -> Bool {
  match option {
    :move(giver, taker, weight) => change is :move(source, target, species, kg)
      and is_meant(source, giver, book, saved)
      and is_meant(target, taker, book, saved)
      and species == weight.name.species
      and kg == weight.kg
    :reclassify(name, weight, other) => change is :reclassify(version, wrong, right, kg)
      and is_meant(version, name, book, saved)
      and wrong == weight.name.species
      and right == other.species
      and kg == weight.kg
    :set(name, weight) => change is :set(version, species, kg)
      and is_meant(version, name, book, saved)
      and species == weight.name.species
      and kg == weight.kg
  }
}

// Whether these are the command's changes, in its order.
pub spec fn are_in_full(
  changes: [Change],
  options: AmendOptions,
  book: Logbook,
  saved: Amendment?,
) -> Bool {
  changes.size == options.changes.size
    and every at in 0..changes.size { is_in_full(changes[at], options.changes[at], book, saved) }
}

pub spec fn is_missing(name: VersionName, book: Logbook) -> Bool {
  name.number is none and not 1 <= name.haul <= book.hauls.size
}

pub spec fn names_missing_haul(option: ChangeOption, book: Logbook) -> Bool {
  match option {
    :move(source, target, _) => is_missing(source, book) or is_missing(target, book)
    :reclassify(name, _, _) | :set(name, _) => is_missing(name, book)
  }
}
