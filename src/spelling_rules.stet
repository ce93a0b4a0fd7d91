// What looking names up has to leave alone, in terms that share no code with it.
part of spelling

// Whether these are the kilograms that were listed, in their order, whatever their species.
pub spec fn has_listed_kg(spelled: Weights, listed: [Weight]) -> Bool {
  spelled.values() == listed.map(weight => weight.kg)
}

// Whether an amendment's options are as they were typed, in all but the species that names mean.
pub spec fn differs_only_in_species(meant: AmendOptions, typed: AmendOptions) -> Bool {
  meant == AmendOptions { ..typed, changes: meant.changes, off_slip: meant.off_slip }
    and meant.changes.size == typed.changes.size
    and (every at, change in meant.changes { is_same_change(change, typed.changes[at]) })
    and meant.off_slip.size == typed.off_slip.size
    and every at, name in meant.off_slip { name.typed == typed.off_slip[at].typed }
}

spec fn is_same_change(meant: ChangeOption, typed: ChangeOption) -> Bool {
  match typed {
    :move(giver, taker, given) => meant is :move(source, target, weight)
      and source == giver
      and target == taker
      and is_same_weight(weight, given)
    :reclassify(named, given, other) => meant is :reclassify(version, weight, right)
      and version == named
      and is_same_weight(weight, given)
      and right.typed == other.typed
    :set(named, given) =>
      meant is :set(version, weight) and version == named and is_same_weight(weight, given)
  }
}

spec fn is_same_weight(meant: Weight, typed: Weight) -> Bool {
  meant.name.typed == typed.name.typed and meant.kg == typed.kg
}
