// A plain model of a whole trip, written from SPEC.md, NOTES.md and README.md. It shares nothing
// with the program. It gives each command's words and what that should print, with single spaces
// between columns, and TIME for the laptop's clock.

pub const species: List<Text> = ["cod", "haddock", "ling"]

// A weight for each of `species`, or none where it isn't listed.
pub type Catch = [Int?; 3]

// If it's alone, only the haul's number is typed, and `version` means nothing.
pub data Name { haul: Int, version: Int, is_alone: Bool = false }

pub type Edit =
  | move(source: Name, target: Name, fish: Int, kg: Int)
  | reclassify(Name, wrong: Int, right: Int, kg: Int)
  | set(Name, fish: Int, kg: Int)

pub data Signature { by: Text, reason: Text }
pub data Slip { buyer: Text, landed: Catch, corrects: (Int, Signature)? }

pub data Sharing { slip: Int, kept: List<Int>, off_slip: List<Int> }

// A haul is told apart by its latitude.
pub type Request =
  | haul(latitude: Int, Catch)
  | slip(Slip)
  | amend(Signature, List<Edit>)
  | share(Signature, List<Edit>, Sharing)

pub type Answer = added(Text) | repeat(Text) | refused

pub data Haul { latitude: Int, versions: List<Catch> }
pub data Revised { name: Name, weights: Catch, shared: List<Text> = [] }

// What makes two shares the same, besides their signatures and slips.
pub data Asked { changed: List<Revised>, kept: Set<Int>, set: Set<(Int, Int)> }

pub data Amendment {
  signature: Signature,
  edits: List<Edit>,
  revised: List<Revised>,
  slip: Int,
  asked: Asked? = none,
  totals: List<Int> = [],  // what the hauls held before a share
}

pub data Trip {
  tolerance: Int,  // in hundredths of a percent
  hauls: List<Haul> = [],
  slips: List<Slip> = [],
  amendments: List<Amendment> = [],
}

const gear_in = "2027-01-04T06:00:00Z"
const gear_out = "2027-01-04T09:30:00Z"

pub fn Request.command(self) -> Text {
  match self {
    :haul(latitude, weights) =>
      "haul --gear-in {gear_in} --gear-out {gear_out} --lat {latitude} --lon 0 {listed(weights)}"
    :slip(slip) => "slip --buyer {slip.buyer} {listed(slip.landed)}"
      + if slip.corrects is some((number, signature)) {
        " --replaces {number} {signature.options()}"
      } else {
        ""
      }
    :amend(signature, edits) =>
      "amend {signature.options()} {edits.map(change => change.option()).join(" ")}"
    :share(signature, edits, sharing) =>
      "{Request.amend(signature, edits).command()} --share {sharing.slip}"
        + sharing.kept.map(haul => " --keep {haul}").join("")
        + sharing.off_slip.map(fish => " --off-slip {species[fish]}").join("")
  }
}

fn Signature.options(self) -> Text { "--by {@by} --reason {@reason}" }

fn Name.words(self) -> Text {
  if @is_alone { "{@haul}" } else { "{@haul}.{@version}" }
}

fn Name.next(self) -> Text { "{@haul}.{@version + 1}" }

fn Edit.option(self) -> Text {
  match self {
    :move(source, target, fish, kg) =>
      "--move {source.words()} {target.words()} {species[fish]}={kg}"
    :reclassify(name, wrong, right, kg) =>
      "--reclassify {name.words()} {species[wrong]}={kg} {species[right]}"
    :set(name, fish, kg) => "--set {name.words()} {species[fish]}={kg}"
  }
}

fn options(edits: [Edit]) -> List<Text> { edits.map(change => change.option()).sorted() }

fn Request.edits(self) -> List<Edit> {
  if self is :amend(_, edits) | :share(_, edits, _) { edits } else { [] }
}

pub fn Request.renamed(self, rename: fn(Name) -> Name) -> Request {
  match self {
    :haul(_, _) | :slip(_) => self
    :amend(signature, edits) => :amend(signature, edits.map(change => change.renamed(rename)))
    :share(signature, edits, sharing) =>
      :share(signature, edits.map(change => change.renamed(rename)), sharing)
  }
}

fn Edit.renamed(self, rename: fn(Name) -> Name) -> Edit {
  match self {
    :move(source, target, fish, kg) => :move(rename(source), rename(target), fish, kg)
    :reclassify(name, wrong, right, kg) => :reclassify(rename(name), wrong, right, kg)
    :set(name, fish, kg) => :set(rename(name), fish, kg)
  }
}

fn listed(weights: Catch) -> Text {
  [0, 1, 2].filter_map(fish => weights[fish].map(kg => "{species[fish]}={kg}")).join(" ")
}

fn shown(weights: Catch) -> Text {
  if listed(weights) == "" { "nothing" } else { listed(weights) }
}

fn changes(before: Catch, after: Catch) -> List<Text> {
  [0, 1, 2]
    .filter(fish => (before[fish] else 0) != (after[fish] else 0))
    .map(fish => "{species[fish]} {before[fish] else 0} -> {after[fish] else 0}")
}

pub fn Haul.latest(self) -> Catch { @versions[@versions.size - 1] }

pub fn Trip.total(self, fish: Int) -> Int { @hauls.sum(haul => haul.latest()[fish] else 0) }

// The most whole kilograms that are within the tolerance, found by counting.
pub fn Trip.margin(self, landed: Int) -> Int {
  var kg = 0
  while (kg + 1) * 10_000 <= landed * @tolerance { kg += 1 }
  kg
}

pub fn Trip.agrees(self) -> Bool {
  slip = @slips.last() else return false
  [0, 1, 2].all(fish => {
    landed = slip.landed[fish] else return true
    (@total(fish) - landed).abs() <= @margin(landed)
  })
}

// A request is a repeat if it would have made an amendment, had it been typed in that one's place.
// With a number alone, it also needs the changes that were typed then, in any order.
pub fn Trip.enter(edit self, request: Request) -> Answer {
  for at, earlier in @amendments {
    typed_then = @in_full(request, at)
    if typed_then != request and options(typed_then.edits()) != options(earlier.edits) { continue }
    var trial = copy self
    answer = trial.enter_in_full(typed_then)
    if answer is :repeat(entry) and entry.starts_with("amendment {at + 1} ") { return answer }
  }

  @enter_in_full(@in_full(request, @amendments.size))
}

// Gives each haul that's named alone the version that was its latest after so many amendments.
fn Trip.in_full(self, request: Request, amendments: Int) -> Request {
  request.renamed(name => {
    if not name.is_alone { return name }
    revisions = @amendments[..amendments].count(made => made.revises(name.haul))
    Name { haul: name.haul, version: 1 + revisions }
  })
}

fn Trip.enter_in_full(edit self, request: Request) -> Answer {
  match request {
    :haul(latitude, weights) => {
      if @hauls.find_where(haul => haul.latitude == latitude) is some(at) {
        return if @hauls[at].versions[0] == weights { :repeat("haul {at + 1}") } else { :refused }
      }

      if not @slips.is_empty() { return :refused }
      @hauls.push(Haul { latitude, versions: [weights] })
      :added("haul {@hauls.size}")
    }
    :slip(slip) => {
      if @slips.find(slip) is some(at) { return :repeat("slip {at + 1}") }
      in_force = if @slips.is_empty() { none } else { some(@slips.size) }
      if @hauls.is_empty() or slip.corrects.map(it => it.0) != in_force { return :refused }
      @slips.push(slip)
      :added("slip {@slips.size}")
    }
    :amend(signature, edits) => @amend(signature, edits)
    :share(signature, edits, sharing) => @share(signature, edits, sharing)
  }
}

// What a repeat has to warn of, if its figures are no longer those in force.
pub type Outdated = slip(Int, in_force: Int) | amendment(Int, latest: Text, is_share: Bool)

pub fn Trip.outdated(self, request: Request) -> Outdated? {
  var trial = copy self
  :repeat(entry) = trial.enter(request) else return none
  number = try entry.words().list()[1].to_int()
  if request is :haul(_, _) { return none }
  if request is :slip(_) {
    return if number == @slips.size { none } else { :slip(number, @slips.size) }
  }

  replaced = @amendments[number - 1].revised
    .map(one => one.name.haul)
    .filter(haul => @amendments[number..].any(later => later.revises(haul)))
  if replaced.is_empty() { return none }
  latest = replaced.sorted().map(haul => "{haul}.{@hauls[haul - 1].versions.size}").join(", ")
  :amendment(number, latest, request is :share(_, _, _))
}

fn Amendment.revises(self, haul: Int) -> Bool { @revised.any(one => one.name.haul == haul) }

// What an amendment prints with --preview, which is nothing if it's refused.
pub fn Trip.preview(self, request: Request) -> Text {
  var after = copy self
  match after.enter(request) {
    :refused => ""
    :repeat(entry) => "preview: already {entry.cut_text(" (").0}\n"
    :added(_) => {
      var lines = "preview: nothing saved\n"
      for at, haul in @hauls {
        name = Name { haul: at + 1, version: haul.versions.size }
        changed = changes(haul.latest(), after.hauls[at].latest()).join(", ")
        if changed != "" {
          lines.add("{name.next()} replaces {name.words()}: {changed}\n")
        }
      }

      lines
    }
  }
}

fn successions(revised: [Revised]) -> Text {
  revised.map(one => "{one.name.next()} replaces {one.name.words()}").join(", ")
}

fn Trip.amend(edit self, signature: Signature, edits: [Edit]) -> Answer {
  revised = @revise(edits) else return :refused
  if revised.any(one => @is_unchanged(one)) { return :refused }
  for at, earlier in @amendments {
    is_same =
      earlier.revised.sorted_by(one => one.name.haul) == revised.sorted_by(one => one.name.haul)
    if is_same and earlier.signature == signature and earlier.asked is none {
      return :repeat("amendment {at + 1} ({successions(revised)})")
    }
  }

  @accept(Amendment { signature, edits, revised, slip: @slips.size })
}

fn Trip.is_unchanged(self, one: Revised) -> Bool {
  changes(@version(one.name) else panic("it was revised"), one.weights).is_empty()
}

fn Trip.accept(edit self, amendment: Amendment) -> Answer {
  var after = copy self
  for one in amendment.revised {
    if one.name.version != @hauls[one.name.haul - 1].versions.size { return :refused }
    after.hauls[one.name.haul - 1].versions.push(one.weights)
  }

  if not after.agrees() { return :refused }
  @hauls = after.hauls
  @amendments.push(amendment)
  :added("amendment {@amendments.size} ({successions(amendment.revised)})")
}

fn Trip.share(edit self, signature: Signature, edits: [Edit], sharing: Sharing) -> Answer {
  changed = @revise(edits) else return :refused
  slip = @slips.get(sharing.slip - 1) else return :refused
  asked = Asked {
    changed: changed.sorted_by(one => one.name.haul),
    kept: Set.of(sharing.kept),
    set: Set.of(edits.filter_map(change => if change is :set(name, fish, _) {
      (name.haul, fish)
    } else {
      none
    })),
  }

  // The hauls mustn't hold any of these.
  strays = [0, 1, 2].filter(fish => slip.landed[fish] is none and not sharing.off_slip.has(fish))
  for at, earlier in @amendments {
    if earlier.signature == signature and earlier.slip == sharing.slip and earlier.asked == asked {
      if strays.any(fish => earlier.totals[fish] > 0) { return :refused }
      return :repeat("amendment {at + 1} ({successions(earlier.revised)})")
    }
  }

  if sharing.slip != @slips.size or sharing.kept.any(haul => not 1 <= haul <= @hauls.size) {
    return :refused
  }

  var hauls = List<Revised>()
  for at, haul in @hauls {
    latest = Revised {
      name: Name { haul: at + 1, version: haul.versions.size },
      weights: haul.latest(),
    }

    hauls.push(changed.first_where(one => one.name.haul == at + 1) else latest)
  }

  totals = [0, 1, 2].map(fish => hauls.sum(one => one.weights[fish] else 0))
  if strays.any(fish => totals[fish] > 0) { return :refused }
  for fish in 0..3 {
    landed = slip.landed[fish] else continue
    if (totals[fish] - landed).abs() <= @margin(landed) { continue }
    if not share_fish(edit hauls, fish, landed, asked) { return :refused }
  }

  revised = hauls.filter(one => not @is_unchanged(one))
  if revised.is_empty() or changed.any(named => not revised.any(one => one.name == named.name)) {
    return :refused
  }

  @accept(Amendment { signature, edits, revised, slip: sharing.slip, asked, totals })
}

// Returns false if the species can't be shared.
fn share_fish(edit hauls: List<Revised>, fish: Int, landed: Int, asked: Asked) -> Bool {
  had = hauls.map(one => one.weights[fish] else 0)
  var free = List<Int>(), left = landed
  for at, kg in had {
    if asked.kept.has(at + 1) or asked.set.has((at + 1, fish)) { left -= kg } else { free.push(at) }
  }

  whole = free.sum(at => had[at])
  if left < 0 or whole == 0 { return false }
  spare = left - free.sum(at => left * had[at] / whole)
  for rank, at in free.sorted_by(at => (-(left * had[at] % whole), at)) {
    kg = left * had[at] / whole + if rank < spare { 1 } else { 0 }
    if kg == had[at] { continue }
    hauls[at].weights[fish] = if kg == 0 { none } else { kg }
    hauls[at].shared.push(species[fish])
  }

  true
}

fn Trip.version(self, name: Name) -> Catch? {
  try (try @hauls.get(name.haul - 1)).versions.get(name.version - 1)
}

// The new versions, in the order that their hauls were first named, or none if they make no sense.
fn Trip.revise(self, edits: [Edit]) -> List<Revised>? {
  var revised = List<Revised>()
  for change in edits {
    match change {
      :move(source, target, fish, kg) => {
        if source.haul == target.haul { return none }
        _ = try @weigh(edit revised, source, fish, had => had - kg)
        _ = try @weigh(edit revised, target, fish, had => had + kg)
      }
      :reclassify(name, wrong, right, kg) => {
        if wrong == right { return none }
        _ = try @weigh(edit revised, name, wrong, had => had - kg)
        _ = try @weigh(edit revised, name, right, had => had + kg)
      }
      :set(name, fish, kg) => _ = try @weigh(edit revised, name, fish, _ => kg)
    }
  }

  revised
}

// Gives one species in one version a new weight, and returns it, or none if that can't be done.
fn Trip.weigh(
  self,
  edit revised: List<Revised>,
  name: Name,
  fish: Int,
  new_kg: fn(Int) -> Int,
) -> Int? {
  if not revised.any(one => one.name.haul == name.haul) {
    revised.push(Revised { name, weights: try @version(name) })
  }

  at = try revised.find_where(one => one.name == name)
  kg = new_kg(revised[at].weights[fish] else 0)
  revised[at].weights[fish] = if kg == 0 { none } else { kg }
  if kg < 0 { none } else { kg }
}

pub fn Trip.percent(self) -> Text {
  "{@tolerance / 100}.{(@tolerance % 100).zero_pad(2)}".trim_suffix("0").trim_suffix(".0")
}

pub fn Trip.show(self) -> List<Text> {
  var lines: List<Text> = ["version gear in gear out position kg"]
  for at, haul in @hauls {
    lines.push(
      "{at + 1}.{haul.versions.size} {gear_in} {gear_out} {haul.latitude}, 0 {shown(haul.latest())}"
    )
  }

  lines
}

pub fn Trip.check(self) -> List<Text> {
  slip = @slips.last() else return []
  var lines: List<Text> = [
    "slip {@slips.size}, with a tolerance of {@percent()}%",
    "species logged landed allowed",
  ]

  for fish, name in species {
    total = @total(fish)
    if slip.landed[fish] is some(landed) {
      (least, most) = (landed - @margin(landed), landed + @margin(landed))
      verdict = if total < least { "too low" } else if total > most { "too high" } else { "agrees" }
      lines.push("{name} {total} {landed} {least} to {most} {verdict}")
    } else if @hauls.any(haul => haul.latest()[fish] is not none) {
      lines.push("{name} {total} not on the slip")
    }
  }

  lines
}

pub fn Trip.history(self, only_haul: Int?) -> List<Text> {
  var lines: List<Text> = ["tolerance: {@percent()}%"]
  for number in 1..=@hauls.size {
    if (only_haul else number) == number { lines += @haul_history(number) }
  }

  for at, slip in @slips {
    lines += ["", "slip {at + 1} weighed by {slip.buyer}, entered TIME"]
    if slip.corrects is some((number, signature)) {
      lines += ["replaces slip {number}, by {signature.by}", "reason: {signature.reason}"]
    }

    lines.push("kg: {shown(slip.landed)}")
  }

  lines
}

fn Trip.haul_history(self, number: Int) -> List<Text> {
  haul = @hauls[number - 1]
  var lines: List<Text> = [
    "",
    "haul {number} {gear_in} to {gear_out}, at {haul.latitude}, 0",
    "{number}.1 recorded at sea, TIME",
    "kg: {shown(haul.versions[0])}",
  ]

  for version in 1..haul.versions.size {
    name = Name { haul: number, version }
    at = @amendments.find_where(made => made.revised.any(one => one.name == name))
      else panic("an amendment made each later version")
    made = @amendments[at]
    lines += [
      "{name.next()} replaces {name.words()}, TIME",
      "amendment {at + 1} by {made.signature.by}, reconciled with slip {made.slip}",
      "reason: {made.signature.reason}",
      "changed: {changes(haul.versions[version - 1], haul.versions[version]).join(", ")}",
    ]

    shared = made.revised.flat_map(one => if one.name == name { one.shared } else { [] })
    if not shared.is_empty() { lines.push("shared in proportion: {shared.join(", ")}") }
    others = made.revised.filter(one => one.name != name).map(one => one.name.next())
    if not others.is_empty() { lines.push("together with: {others.join(", ")}") }
    lines.push("kg: {shown(haul.versions[version])}")
  }

  lines
}
