// The command line, and how the values on it are read.
import cli
import unicode
import chain/entries { Change, Correction, Haul, Latitude, Longitude, Slip, Tow, Words }
import chain/share
import reconcile/tolerance { Percent }
import reconcile/weights { Kg, Species, Weights }
import ./spelling

// Keeps one fishing trip's logbook in FOLDER. Weights are whole kilograms, as in cod=120.
pub data Arguments { folder: cli.File, command: Command }

pub type Command =
  | new(NewOptions)      // start the logbook for a trip
  | haul(HaulOptions)    // log a haul at sea
  | slip(SlipOptions)    // enter the buyer's landing slip, or correct it
  | amend(AmendOptions)  // revise hauls so that they agree with the slip
  | check                // compare the hauls with the slip, and exit with 1 unless they agree
  | show                 // list the hauls as they stand
  | history(haul: Int?)  // show every version of one haul or of all, and why it changed

// This asks more than Words does, which has to go on reading every name that's already in a log.
pub type Legible = Words where it.chars.any(c => is_legible(c)), "can't be blank"

fn is_legible(c: Char) -> Bool {
  not (c.is_space() or c.is_unsafe_to_print() or unicode.is_default_ignorable(c))
}

pub data NewOptions {
  tolerance: Percent,  // how far a species may be from its landed weight
}

pub data HaulOptions {
  gear_in: Moment,        // when the gear went in, as in 2027-01-07T06:30:00Z
  gear_out: Moment,       // when it came out
  latitude: Latitude,     // in decimal degrees, negative for south
  longitude: Longitude,   // in decimal degrees, negative for west
  weights: List<Weight>,  // the estimated catch, or none for an empty haul
} where gear_in < gear_out, "--gear-out has to be after --gear-in"

pub data SlipOptions {
  buyer: Legible,         // who weighed the catch
  replaces: Int?,         // the number of the slip that this one corrects
  by: Legible?,           // who is correcting it
  reason: Legible?,       // why
  weights: List<Weight>,  // the weighed catch
} where not weights.is_empty(), "a slip needs at least one species"

pub data AmendOptions {
  by: Legible,  // who is amending the logbook
  // why, for an inspector to read.
  // The same short command, by one author for one reason, is one box.
  // With a haul's number alone, it's a repeat when it's given again.
  // For a second box, give another reason or the latest versions in full
  reason: Legible,
  changes: List<ChangeOption>,
  share: Int?,  // then share the landed weights among the hauls, by the slip in force
  keep: List<Int>,  // leave a haul that was weighed aboard out of the sharing
  off_slip: List<SpeciesName>,  // share although the hauls hold this species, and the slip doesn't
  preview: Bool,  // show what would change, and save nothing
}
  where share is not none or (keep.is_empty() and off_slip.is_empty()),
    "--keep and --off-slip need --share",
    share is not none or not changes.is_empty(),
    "an amendment needs a --move, a --reclassify or a --set, or else --share"

pub type ChangeOption =
  // move weight between hauls: 1.1 2.1 cod=40, or 1 2 cod=40 for their latest versions
  | move(VersionName, VersionName, Weight)
  // correct a species: 1.1 cod=40 haddock, or 1 cod=40 haddock
  | reclassify(VersionName, Weight, NewSpecies)
  | set(VersionName, Weight)  // correct a weight: 1.1 cod=260, or 1 cod=260

pub Arguments is cli.Cli { folder as "FOLDER", command as "COMMAND" }
pub NewOptions is cli.Cli { tolerance as "--tolerance PERCENT" }

pub HaulOptions is cli.Cli {
  latitude as "--lat DEGREES", longitude as "--lon DEGREES", weights as "WEIGHT"
}

pub SlipOptions is cli.Cli {
  buyer as "--buyer NAME", replaces as "--replaces SLIP", by as "--by NAME", weights as "WEIGHT"
}

pub AmendOptions is cli.Cli {
  by as "--by NAME",
  share as "--share SLIP",
  keep as "--keep HAUL",
  off_slip as "--off-slip SPECIES"
}

pub ChangeOption is cli.Cli {
  move as "--move FROM TO WEIGHT",
  reclassify as "--reclassify VERSION WEIGHT SPECIES",
  set as "--set VERSION WEIGHT"
}

// A species can also turn out to be listed twice once the logbook has been read, and a `where`
// couldn't share its message with that. An incomplete correction is here so that it's reported
// second.
pub table Mistake       | message: LogLine {
  listed_twice          | "a species is listed twice"
  incomplete_correction | "--replaces, --by and --reason go together"
}

// Fails with any Mistake that can be found without the logbook.
pub fn Command.check_for_mistakes(self) {
  claim if succeeds and self is :slip(options) {
    (options.replaces is none) == (options.by is none)
      and (options.by is none) == (options.reason is none)
  }

  if self is :haul(options) { spelling.check_listed_once(options.weights) }
  if self is :slip(options) {
    spelling.check_listed_once(options.weights)
    is_begun = options.replaces is not none or options.by is not none or options.reason is not none
    if is_begun and options.correction() is none { fail Mistake.incomplete_correction }
  }
}

pub fn HaulOptions.haul(self, weights: Weights) -> Haul {
  tow = Tow { gear_in: @gear_in, gear_out: @gear_out, latitude: @latitude, longitude: @longitude }
  Haul { tow, weights }
}

pub fn SlipOptions.slip(self, landed: Weights) -> Slip {
  Slip { buyer: @buyer, landed, correction: @correction() }
}

fn SlipOptions.correction(self) -> Correction? {
  Correction { replaces: try @replaces, by: try @by, reason: try @reason }
}

// `changes` are the command's own, with every version in full.
pub fn AmendOptions.share_request(self, changes: [Change]) -> share.Request? {
  share.Request {
    by: @by,
    reason: @reason,
    slip: try @share,
    changes,
    kept: @keep,
    off_slip: @off_slip.map(name => name.species),
  }
}

pub fn ChangeOption.names(self) -> List<VersionName> {
  match self {
    :move(source, target, _) => [source, target]
    :reclassify(name, _, _) | :set(name, _) => [name]
  }
}

// A version as it was typed, which may be its haul's number alone.
pub data VersionName { haul: Int, number: Int? }

pub VersionName is Shown {
  fn text(self) -> Text {
    if @number is some(number) { "{@haul}.{number}" } else { "{@haul}" }
  }
}

pub VersionName is FromText {
  misfit = "must be a haul and its version, as in 3.1, or a haul alone, as in 3"

  fn read(text: Str) -> VersionName? {
    (digits, after_dot) = text.cut('.')
    haul = try digits.parse_digits(10)
    number = after_dot else return VersionName { haul, number: none }
    VersionName { haul, number: try number.parse_digits(10) }
  }
}

// `species` is today's spelling, until the logbook has said what the name means (see
// spelling.stet).
pub data SpeciesName { typed: Text, species: Species }

pub SpeciesName is Shown {
  fn text(self) -> Text { @species }
}

pub SpeciesName is FromText {
  misfit = "must be a species, as in haddock"

  fn read(text: Str) -> SpeciesName? {
    if text.chars.any(c => c == '=' or c.is_unsafe_to_print()) { return none }
    SpeciesName { typed: text, species: try Species.of(spelling.todays_spelling(text)) }
  }
}

// If it's left out, cli takes the next word for it, even an option such as --preview.
pub type NewSpecies = SpeciesName
  where not it.species.starts_with("-"), "needs a new species, which can't begin with -"

pub data Weight { name: SpeciesName, kg: Kg }

pub Weight is Shown {
  fn text(self) -> Text { "{@name}={@kg}" }
}

pub Weight is FromText {
  misfit = "must be a species and whole kilograms, as in cod=120"

  fn read(text: Str) -> Weight? {
    (name, digits) = text.cut('=')
    kg = try Kg.of(try (try digits).parse_digits(10))
    Weight { name: try SpeciesName.read(name), kg }
  }
}
