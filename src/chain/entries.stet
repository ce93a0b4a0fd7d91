// What people enter in a logbook. These are the records that are saved, one for each entry.
pub module

import bytes { Bytes }
import reconcile/tolerance { Percent }
import reconcile/weights { Kg, Species, Weights }

pub type Degrees = Decimal(6)
pub type Latitude = Degrees where -90 <= it <= 90, "has to be from -90 to 90"
pub type Longitude = Degrees where -180 <= it <= 180, "has to be from -180 to 180"

// When and where the gear was in the water.
pub data Tow { gear_in: Moment, gear_out: Moment, latitude: Latitude, longitude: Longitude }
  where gear_in < gear_out

pub data Haul { tow: Tow, weights: Weights }

// A name or a reason, which an inspector will read.
pub type Words = Text where it.chars.any(c => not c.is_space()), "can't be blank"

pub type Landed = Weights where not it.is_empty()

// Says which slip was entered wrongly, and who says so and why.
pub data Correction { replaces: Int, by: Words, reason: Words }

// The buyer's landing slip. Each one after the first is a correction.
pub data Slip { buyer: Words, landed: Landed, correction: Correction? = none }

// A new version of a haul, which names the version that it replaces.
pub data Revision { replaces: Int, weights: Weights }

// Revisions by their haul's number. A Map can't give one haul two new versions at once.
pub type Revisions = Map<Int, Revision> where not it.is_empty()

pub data Version { haul: Int, number: Int }

// It's saved as its two numbers, and not as its text.
pub Version is Bytes

pub Version is Shown {
  fn text(self) -> Text { "{@haul}.{@number}" }
}

pub type Change =
  | move(source: Version, target: Version, species: Species, kg: Kg)
  | reclassify(version: Version, wrong: Species, right: Species, kg: Kg)
  | set(version: Version, species: Species, kg: Kg)

// What an amendment that shared the landed weights was asked to do.
pub data Share {
  slip: Int,
  changed: Map<Int, Revision>,  // the hauls that changes named, as they stood before the sharing
  kept: List<Int>,
  set: List<(Int, Species)>,  // the haul and species that each --set named
  off_slip: List<Species>,    // once it's saved, only those that the hauls held and the slip lacked
}

// It often takes changes to several hauls to reconcile a slip, so they're saved as one record.
pub data Amendment {
  by: Words,
  reason: Words,
  revisions: Revisions,
  share: Share? = none,
  given: List<Change>? = none,  // the changes that were asked for, which older releases didn't save
}

// Whether two amendments do the same thing, even if they were given other changes.
pub fn Amendment.matches(self, other: Amendment) -> Bool {
  claim result == (Amendment { ..self, given: other.given } == other)

  @by == other.by
    and @reason == other.reason
    and @revisions == other.revisions
    and @share == other.share
}

// A log begins with its only `start`.
pub type Event = start(tolerance: Percent) | haul(Haul) | slip(Slip) | amendment(Amendment)

// The time is the laptop's, and is only shown. An entry's place in the log is what orders it.
pub data Entry { recorded_at: Moment, event: Event }

pub Entry is Bytes { is_saved = true }
