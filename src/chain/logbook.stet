// One trip's logbook in memory, and the rules for what may be added to it.
pub module

import reconcile/tolerance { Percent }
import reconcile/weights { Weights }
import ./entries { Entry, Event, Haul, Slip }

// A haul and its versions. Version 1 is the entry made at sea.
pub data Chain { at_sea: Haul, recorded_at: Moment }

pub fn Chain.latest_version(self) -> Int { 1 }
pub fn Chain.latest_weights(self) -> Weights { @at_sea.weights }

pub data LoggedSlip { slip: Slip, recorded_at: Moment }

// Hauls and slips are each numbered from 1, in the order that they were entered. The last slip is
// the one in force.
pub type Logbook {
  pub readonly tolerance: Percent,
  pub readonly hauls: List<Chain> = [],
  pub readonly slips: List<LoggedSlip> = [],
}
  // No haul is counted twice.
  claim every later in 0..@hauls.size {
    every earlier in 0..later { @hauls[earlier].at_sea.tow != @hauls[later].at_sea.tow }
  }

  // Whatever is entered, the tolerance and the entries made at sea stay as they were recorded.
  claim every method {
    @tolerance == old @tolerance and keeps_hauls(old @hauls, @hauls)
  }

  // A slip that's corrected stays in the logbook.
  claim every method { keeps_all(old @slips, @slips) }

  // No haul is added once the catch has been landed.
  claim every method { (old @slips).is_empty() or @hauls.size == (old @hauls).size }

pub spec fn keeps_all<T: Exact>(before: [T], after: [T]) -> Bool {
  before.size <= after.size and every at in 0..before.size { identical(after[at], before[at]) }
}

pub spec fn keeps_hauls(before: [Chain], after: [Chain]) -> Bool {
  before.size <= after.size and every at in 0..before.size {
    identical(after[at].at_sea, before[at].at_sea)
      and after[at].recorded_at == before[at].recorded_at
  }
}

pub type Refusal =
  | already_started
  | same_tow(haul: Int)
  | already_landed
  | no_hauls
  | not_landed
  | wrong_slip(latest: Int)

pub fn Logbook.new(tolerance: Percent) -> Logbook { Logbook { tolerance } }

// Each haul's weights, as its latest version has them.
pub fn Logbook.latest_weights(self) -> List<Weights> { @hauls.map(chain => chain.latest_weights()) }

// Returns the number of an earlier entry that's exactly this one. Someone who isn't sure that an
// entry was saved can make it again, and it's then confirmed and not added.
pub fn Logbook.number_of(self, event: Event) -> Int? {
  index = match event {
    :start(_) => none
    :haul(haul) => @hauls.find_where(chain => chain.at_sea == haul)
    :slip(slip) => @slips.find_where(logged => logged.slip == slip)
  }

  (try index) + 1
}

// Adds an entry and returns its number among those of its kind, or fails with a Refusal.
pub fn Logbook.add(edit self, entry: Entry) -> Int {
  claim if fails { identical(self, old self) }

  match entry.event {
    :start(_) => fail Refusal.already_started
    :haul(haul) => @add_haul(haul, entry.recorded_at)
    :slip(slip) => @add_slip(slip, entry.recorded_at)
  }
}

fn Logbook.add_haul(edit self, haul: Haul, recorded_at: Moment) -> Int {
  claim if fails { identical(self, old self) }
  claim if succeeds {
    result == @hauls.size and identical(@hauls[result - 1].at_sea, haul)
  }

  if not @slips.is_empty() { fail Refusal.already_landed }
  if @hauls.find_where(chain => chain.at_sea.tow == haul.tow) is some(index) {
    fail Refusal.same_tow(index + 1)
  }

  @hauls.push(Chain { at_sea: haul, recorded_at })
  @hauls.size
}

fn Logbook.add_slip(edit self, slip: Slip, recorded_at: Moment) -> Int {
  claim if fails { identical(self, old self) }
  claim if succeeds {
    result == @slips.size and identical(@slips[result - 1].slip, slip)
  }

  if @hauls.is_empty() { fail Refusal.no_hauls }
  if @slips.is_empty() {
    if slip.correction is not none { fail Refusal.not_landed }
  } else if slip.correction?.replaces != @slips.size {
    fail Refusal.wrong_slip(@slips.size)
  }

  @slips.push(LoggedSlip { slip, recorded_at })
  @slips.size
}
