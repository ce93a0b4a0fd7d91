// One trip's logbook in memory, and the rules for what may be added to it.
pub module

import reconcile/tolerance { Comparison, Percent, all_agree, disagreements }
import reconcile/weights { Weights }
import ./entries { Amendment, Entry, Event, Haul, Revision, Revisions, Slip, Version }

// A haul and its versions. Version 1 is the entry made at sea, and revisions[0] is version 2.
pub data Chain { at_sea: Haul, recorded_at: Moment, revisions: List<Revision> = [] }

pub fn Chain.latest_version(self) -> Int { @revisions.size + 1 }

pub fn Chain.weights_at(self, version: Int) -> Weights? {
  if not 1 <= version <= @latest_version() { return none }
  if version == 1 { @at_sea.weights } else { @revisions[version - 2].weights }
}

pub fn Chain.latest_weights(self) -> Weights {
  claim if @revisions.is_empty() {
    identical(result, @at_sea.weights)
  } else {
    identical(result, @revisions[@revisions.size - 1].weights)
  }

  if @revisions.last() is some(revision) { revision.weights } else { @at_sea.weights }
}

pub data LoggedSlip { slip: Slip, recorded_at: Moment }

// `slip` is the number of the slip that it was reconciled with.
pub data LoggedAmendment { amendment: Amendment, recorded_at: Moment, slip: Int }

// Hauls, slips and amendments are each numbered from 1, in the order that they were entered. The
// last slip is the one in force.
pub type Logbook {
  pub readonly tolerance: Percent,
  pub readonly hauls: List<Chain> = [],
  pub readonly slips: List<LoggedSlip> = [],
  pub readonly amendments: List<LoggedAmendment> = [],
}
  // No haul is counted twice.
  claim every later in 0..@hauls.size {
    every earlier in 0..later { @hauls[earlier].at_sea.tow != @hauls[later].at_sea.tow }
  }

  // Each version replaces the one just before it, so a chain never forks or loops.
  claim every chain in @hauls {
    every at in 0..chain.revisions.size { chain.revisions[at].replaces == at + 1 }
  }

  // A haul's later versions are just those that the amendments gave it. So each has an author and
  // a reason, and no two amendments replace the same version.
  claim every at in 0..@hauls.size {
    identical(@hauls[at].revisions, revisions_of(@amendments, at + 1))
  }

  // The first slip corrects nothing, and each later one corrects the one just before it.
  claim every at in 0..@slips.size { follows(@slips[at].slip, at) }

  // Nothing is amended before landing.
  claim @amendments.is_empty() or not @slips.is_empty()

  // Whatever is entered, the tolerance and every version of every haul stay as they were recorded.
  claim every method {
    @tolerance == old @tolerance and keeps_hauls(old @hauls, @hauls)
  }

  // So does every amendment, and a slip that has been corrected.
  claim every method {
    keeps_all(old @amendments, @amendments) and keeps_all(old @slips, @slips)
  }

  // No haul is added once the catch has been landed.
  claim every method { (old @slips).is_empty() or @hauls.size == (old @hauls).size }

pub spec fn revisions_of(amendments: [LoggedAmendment], haul: Int) -> List<Revision> {
  amendments.filter_map(logged => logged.amendment.revisions.get(haul))
}

pub spec fn names_latest(hauls: [Chain], revisions: Map<Int, Revision>) -> Bool {
  every haul, revision in revisions {
    1 <= haul <= hauls.size and revision.replaces == hauls[haul - 1].revisions.size + 1
  }
}

// Whether a slip may come after this many others.
pub spec fn follows(slip: Slip, earlier_slips: Int) -> Bool {
  if slip.correction is some(correction) {
    earlier_slips > 0 and correction.replaces == earlier_slips
  } else {
    earlier_slips == 0
  }
}

pub spec fn keeps_all<T: Exact>(before: [T], after: [T]) -> Bool {
  before.size <= after.size and every at in 0..before.size { identical(after[at], before[at]) }
}

pub spec fn keeps_hauls(before: [Chain], after: [Chain]) -> Bool {
  before.size <= after.size and every at in 0..before.size {
    identical(after[at].at_sea, before[at].at_sea)
      and after[at].recorded_at == before[at].recorded_at
      and keeps_all(before[at].revisions, after[at].revisions)
  }
}

// Whether the logbook has this entry under this number, with the same words and figures.
pub spec fn holds(book: Logbook, event: Event, number: Int) -> Bool {
  match event {
    :start(_) => false
    :haul(haul) => 1 <= number <= book.hauls.size and book.hauls[number - 1].at_sea == haul
    :slip(slip) => 1 <= number <= book.slips.size and book.slips[number - 1].slip == slip
    :amendment(amendment) => 1 <= number <= book.amendments.size
      and book.amendments[number - 1].amendment.matches(amendment)
  }
}

pub type Refusal =
  | already_started
  | same_tow(haul: Int)
  | already_landed
  | no_hauls
  | not_landed
  | wrong_slip(latest: Int)
  | no_such_haul(haul: Int)
  | not_latest(haul: Int, named: Int, latest: Int)
  | outside_tolerance(List<Comparison>)

pub fn Logbook.new(tolerance: Percent) -> Logbook {
  claim result.tolerance == tolerance
  claim result.hauls.is_empty() and result.slips.is_empty() and result.amendments.is_empty()

  Logbook { tolerance }
}

pub fn Logbook.chain(self, haul: Int) -> read Chain {
  if not 1 <= haul <= @hauls.size { fail Refusal.no_such_haul(haul) }
  @hauls[haul - 1]
}

// Each haul's weights, as its latest version has them.
pub fn Logbook.latest_weights(self) -> List<Weights> {
  claim result.size == @hauls.size
  claim every at, chain in @hauls { identical(result[at], chain.latest_weights()) }

  @hauls.map(chain => chain.latest_weights())
}

// Returns the number of an earlier entry that's the same as this one. Someone who isn't sure that
// an entry was saved can make it again, and it's then confirmed and not added. This is the last of
// the steps that src/repeats.stet lists.
pub fn Logbook.number_of(self, event: Event) -> Int? {
  // Only an entry that's in the logbook counts as a repeat, and every such entry does.
  claim if result is some(number) { holds(self, event, number) }
  claim every number: Int {
    if holds(self, event, number) { result is not none }
  }

  index = match event {
    :start(_) => none
    :haul(haul) => @hauls.find_where(chain => chain.at_sea == haul)
    :slip(slip) => @slips.find_where(logged => logged.slip == slip)
    :amendment(amendment) => @amendments.find_where(logged => logged.amendment.matches(amendment))
  }

  (try index) + 1
}

// A slip or an amendment whose figures are no longer those in force, and what has taken their
// place.
pub type Replacement =
  | slip(number: Int, in_force: Int)
  | amendment(number: Int, is_share: Bool, latest: List<Version>)

// Returns none if all that this entry made is still in force. A haul made at sea always stands.
pub fn Logbook.replacement(self, event: Event, number: Int) -> Replacement? {
  claim if result is some(:amendment(replaced, is_share, latest)) {
    replaced == number
      and not latest.is_empty()
      and event is :amendment(amendment)
      and is_share == (amendment.share is not none)
  }

  claim match event {
    :start(_) | :haul(_) => result is none
    :slip(_) => if number < @slips.size {
      result == :slip(number, @slips.size)
    } else {
      result is none
    }
    :amendment(amendment) => every version: Version {
      (result is some(:amendment(_, _, latest)) and latest.has(version))
        == supersedes(version, amendment, @hauls)
    }
  }

  match event {
    :start(_) | :haul(_) => none
    :slip(_) => if number < @slips.size { :slip(number, @slips.size) } else { none }
    :amendment(amendment) => {
      var latest = List<Version>()
      for at, chain in @hauls {
        invariant every version: Version {
          latest.has(version) == (version.haul <= at and supersedes(version, amendment, @hauls))
        }

        revision = amendment.revisions.get(at + 1) else continue
        if revision.replaces < chain.revisions.size {
          latest.push(Version { haul: at + 1, number: chain.latest_version() })
        }
      }

      if latest.is_empty() { none } else { :amendment(number, amendment.share is not none, latest) }
    }
  }
}

// Whether this is a haul's latest version, and came after one that the amendment gave it.
pub spec fn supersedes(version: Version, amendment: Amendment, hauls: [Chain]) -> Bool {
  1 <= version.haul <= hauls.size
    and version.number == hauls[version.haul - 1].revisions.size + 1
    and amendment.revisions.get(version.haul) is some(made)
    and version.number > made.replaces + 1
}

// Adds an entry and returns its number among those of its kind, or fails with a Refusal.
pub fn Logbook.add(edit self, entry: Entry) -> Int {
  claim if fails { identical(self, old self) }
  claim if succeeds { holds(self, entry.event, result) }

  // The tolerance is never set again.
  claim if entry.event is :start(_) { fails }

  // A haul is accepted exactly when there's no slip yet, and no haul has its times and position.
  claim if entry.event is :haul(haul) {
    succeeds
      == ((old @slips).is_empty() and every chain in old @hauls { chain.at_sea.tow != haul.tow })
  }

  // A slip is accepted exactly when there's a haul, and it's the first or corrects the one in
  // force.
  claim if entry.event is :slip(slip) {
    succeeds == (not (old @hauls).is_empty() and follows(slip, (old @slips).size))
  }

  // An amendment is accepted only if the hauls then agree with the slip in force.
  claim if succeeds and entry.event is :amendment(_) {
    @slips.last() is some(in_force)
      and all_agree(@latest_weights(), in_force.slip.landed, @tolerance)
  }

  // It's accepted exactly when there's a slip, it names the latest versions and it reconciles.
  claim if entry.event is :amendment(amendment) {
    succeeds
      == ((old @slips).last() is some(in_force)
        and names_latest(old @hauls, amendment.revisions)
        and all_agree(
          weights_after(old @hauls, amendment.revisions),
          in_force.slip.landed,
          @tolerance,
        ))
  }

  // The hauls then weigh just what the amendment says.
  claim if succeeds and entry.event is :amendment(amendment) {
    identical(@latest_weights(), weights_after(old @hauls, amendment.revisions))
  }

  // Each entry is recorded as it was given, with the next number, and adds nothing of another kind.
  claim if succeeds and entry.event is :haul(haul) {
    result == @hauls.size == (old @hauls).size + 1
      and identical(@hauls[result - 1], Chain { at_sea: haul, recorded_at: entry.recorded_at })
  } else {
    @hauls.size == (old @hauls).size
  }

  claim if succeeds and entry.event is :slip(slip) {
    result == @slips.size == (old @slips).size + 1
      and identical(@slips[result - 1], LoggedSlip { slip, recorded_at: entry.recorded_at })
  } else {
    identical(@slips, old @slips)
  }

  claim if succeeds and entry.event is :amendment(amendment) {
    result == @amendments.size == (old @amendments).size + 1
      and identical(@amendments[result - 1], LoggedAmendment {
        amendment,
        recorded_at: entry.recorded_at,
        slip: @slips.size,
      })
  } else {
    identical(@amendments, old @amendments)
  }

  match entry.event {
    :start(_) => fail Refusal.already_started
    :haul(haul) => @add_haul(haul, entry.recorded_at)
    :slip(slip) => @add_slip(slip, entry.recorded_at)
    :amendment(amendment) => @add_amendment(amendment, entry.recorded_at)
  }
}

fn Logbook.add_haul(edit self, haul: Haul, recorded_at: Moment) -> Int {
  claim if fails { identical(self, old self) }
  claim if succeeds {
    result == @hauls.size and identical(@hauls[result - 1].at_sea, haul)
  }

  if not @slips.is_empty() { fail Refusal.already_landed }
  if @hauls.find_where(chain => chain.at_sea.tow == haul.tow) is some(index) {
    fail Refusal.same_tow(index + 1)
  }

  @hauls.push(Chain { at_sea: haul, recorded_at })
  @hauls.size
}

fn Logbook.add_slip(edit self, slip: Slip, recorded_at: Moment) -> Int {
  claim if fails { identical(self, old self) }
  claim if succeeds {
    result == @slips.size and identical(@slips[result - 1].slip, slip)
  }

  if @hauls.is_empty() { fail Refusal.no_hauls }
  if @slips.is_empty() {
    if slip.correction is not none { fail Refusal.not_landed }
  } else if slip.correction?.replaces != @slips.size {
    fail Refusal.wrong_slip(@slips.size)
  }

  @slips.push(LoggedSlip { slip, recorded_at })
  @slips.size
}

fn Logbook.add_amendment(edit self, amendment: Amendment, recorded_at: Moment) -> Int {
  claim if fails { identical(self, old self) }

  in_force = @slips.last() else fail Refusal.not_landed
  check_names_latest(@hauls, amendment.revisions)
  outside =
    disagreements(weights_after(@hauls, amendment.revisions), in_force.slip.landed, @tolerance)
  if not outside.is_empty() { fail Refusal.outside_tolerance(outside) }

  extend_chains(edit @hauls, amendment.revisions)
  @amendments.push(LoggedAmendment { amendment, recorded_at, slip: @slips.size })
  @amendments.size
}

pub fn check_names_latest(hauls: [Chain], revisions: Map<Int, Revision>) {
  claim succeeds == names_latest(hauls, revisions)

  for haul, revision in revisions {
    if not 1 <= haul <= hauls.size { fail Refusal.no_such_haul(haul) }
    latest = hauls[haul - 1].latest_version()
    if revision.replaces != latest { fail Refusal.not_latest(haul, revision.replaces, latest) }
  }
}

// What each haul would weigh if the revisions were accepted.
pub fn weights_after(hauls: [Chain], revisions: Map<Int, Revision>) -> List<Weights> {
  claim result.size == hauls.size
  claim every haul, revision in revisions {
    if 1 <= haul <= hauls.size { identical(result[haul - 1], revision.weights) }
  }

  claim every at in 0..hauls.size {
    revisions.has(at + 1) or identical(result[at], hauls[at].latest_weights())
  }

  List.filled_by(hauls.size, at => {
    if revisions.get(at + 1) is some(revision) {
      revision.weights
    } else {
      hauls[at].latest_weights()
    }
  })
}

fn extend_chains(edit hauls: List<Chain>, revisions: Revisions) {
  for at in 0..hauls.size {
    if revisions.get(at + 1) is some(revision) { hauls[at].revisions.push(revision) }
  }
}
