// What the versions that a command names have to be, in terms that share no code with it.
part of versions

// Whether a name stands for this version: the one that an earlier amendment replaced, or with none,
// the one that was typed or else the latest.
pub spec fn is_meant(
  version: Version,
  name: VersionName,
  book: Logbook,
  earlier: Amendment?,
) -> Bool {
  version.haul == name.haul
    and (name.number else version.number) == version.number
    and if earlier is some(made) {
      made.revisions.get(name.haul)?.replaces == version.number
    } else {
      name.number is not none
        or (1 <= name.haul <= book.hauls.size
          and version.number == book.hauls[name.haul - 1].revisions.size + 1)
    }
}

pub spec fn is_in_full(
  change: Change,
  option: ChangeOption,
  book: Logbook,
  earlier: Amendment?,
) -> Bool {
  match option {
    :move(giver, taker, weight) => change is :move(source, target, species, kg)
      and is_meant(source, giver, book, earlier)
      and is_meant(target, taker, book, earlier)
      and species == weight.name.species
      and kg == weight.kg
    :reclassify(name, weight, other) => change is :reclassify(version, wrong, right, kg)
      and is_meant(version, name, book, earlier)
      and wrong == weight.name.species
      and right == other.species
      and kg == weight.kg
    :set(name, weight) => change is :set(version, species, kg)
      and is_meant(version, name, book, earlier)
      and species == weight.name.species
      and kg == weight.kg
  }
}

// Whether these are the command's changes, in its order.
pub spec fn are_in_full(
  changes: [Change],
  options: AmendOptions,
  book: Logbook,
  earlier: Amendment?,
) -> Bool {
  changes.size == options.changes.size
    and every at in 0..changes.size { is_in_full(changes[at], options.changes[at], book, earlier) }
}

pub spec fn is_missing(name: VersionName, book: Logbook) -> Bool {
  name.number is none and not 1 <= name.haul <= book.hauls.size
}

pub spec fn names_missing_haul(option: ChangeOption, book: Logbook) -> Bool {
  match option {
    :move(source, target, _) => is_missing(source, book) or is_missing(target, book)
    :reclassify(name, _, _) | :set(name, _) => is_missing(name, book)
  }
}

// Whether the command, with these as its changes, asks for just what an earlier amendment did, and
// by the same changes in any order. One that didn't save its changes goes by its figures alone.
pub spec fn asks_for(
  earlier: Amendment,
  book: Logbook,
  options: AmendOptions,
  changes: [Change],
) -> Bool {
  if earlier.given is some(given) and not is_permutation(given, changes) { return false }
  if options.share_request(changes) is some(request) {
    share.is_made_for(earlier, book, request)
  } else {
    earlier.by == options.by
      and earlier.reason == options.reason
      and earlier.share is none
      and is_made_by(earlier.revisions, book, changes)
      and changes_each_haul(book, changes)
  }
}

// The same, where the changes name the versions that it replaced.
pub spec fn is_rerun(
  earlier: Amendment,
  book: Logbook,
  options: AmendOptions,
  changes: List<Change>,
) -> Bool {
  are_in_full(changes, options, book, earlier) and asks_for(earlier, book, options, changes)
}
