// What the scenes in this folder share. A scene runs the real main on a simulated laptop.
import time
import server/scenarios { CommandResult, checkpoint, read_file_bytes, run_command, write_file }
import ../main

pub fn on_laptop(scene: fn()) { scenarios.run(main.main, autostart: false, scene) }

// Runs a command on the logbook in "trip" that has to succeed, and returns what it printed.
pub fn ok(command: Str) -> Text {
  result = run_command("trip {command}")
  expect result.exit_code == 0 and result.stderr == ""
  result.stdout
}

pub fn expect_refused(command: Str, reason: Str) {
  before = ok("show")
  expect run_command("trip {command}")
    == CommandResult { exit_code: 1, stderr: "haulbook: refused: {reason}\n" }
  expect ok("show") == before
}

pub fn expect_invalid(command: Str, words: Str) {
  result = run_command("trip {command}")
  expect result.exit_code == 2
  expect result.stderr.contains(words)
}

pub fn logbook_files() -> List<List<u8>?> {
  ["0", "1", "count", "torn"].map(ending => read_file_bytes("trip/logbook.{ending}"))
}

// Runs an amendment with --preview, which mustn't write to any file.
pub fn previewed(command: Str) -> CommandResult {
  before = logbook_files()
  result = run_command("trip {command} --preview")
  expect logbook_files() == before
  result
}

pub const first_tow =
  "--gear-in 2027-01-04T06:00:00Z --gear-out 2027-01-04T09:30:00Z --lat 57.25 --lon -1.5"

pub const second_tow =
  "--gear-in 2027-01-04T11:00:00Z --gear-out 2027-01-04T15:00:00Z --lat 57.4 --lon -1.12"

pub const third_tow =
  "--gear-in 2027-01-05T05:00:00Z --gear-out 2027-01-05T08:00:00Z --lat 58 --lon 0"

pub fn start_logbook(tolerance: Str) {
  expect run_command("trip new --tolerance {tolerance}") == CommandResult {
    stdout: "confirmed: a logbook with a tolerance of {tolerance}%\n",
    stderr: "journal: logbook wasn't in trip, so a new empty one was created there\n",
  }
}

// What a test starts from: the weights of up to three hauls, and those on the slip.
pub data Trip { hauls: List<Text>, slip: Text }

// The hauls come to 500 kg of cod, which is too much, and 120 kg of haddock, which is too little.
pub const cod_and_haddock = Trip {
  hauls: ["haddock=80 COD=300", "cod=200 haddock=40"],
  slip: "cod=420 haddock=165",
}

// Haul 2's haddock is misspelled, and only the ling is within the tolerance.
pub const three_hauls = Trip {
  hauls: ["cod=100 haddock=50 ling=20", "cod=100 hadock=25", "cod=300 haddock=70 ling=21"],
  slip: "cod=403 haddock=200 ling=40",
}

pub const only_cod = Trip { hauls: ["cod=100", "cod=200"], slip: "cod=300" }

// Starts with the trip's hauls, in a logbook with a tolerance of 10%.
pub fn at_sea(trip: Trip, scene: fn()) {
  on_laptop(() => {
    start_logbook("10")
    for index, weights in trip.hauls {
      tow = [first_tow, second_tow, third_tow][index]
      expect ok("haul {tow} {weights}") == "confirmed: haul {index + 1}\n"
    }

    scene()
  })
}

// Starts with the trip's hauls and its slip.
pub fn after_landing(trip: Trip, scene: fn()) {
  at_sea(trip, () => {
    expect ok("slip --buyer 'Quay Fish' {trip.slip}") == "confirmed: slip 1\n"
    scene()
  })
}

// Starts with version 1.2, of cod=80 haddock=60, and version 2.1, of cod=200 haddock=20.
pub fn after_an_amendment(scene: fn()) {
  trip = Trip { hauls: ["cod=100 haddock=50", "cod=200 haddock=20"], slip: "cod=260 haddock=80" }
  after_landing(trip, () => {
    expect ok(
      "amend --by office --reason 'Sorted on the quay' --reclassify 1 cod=10 haddock --set 1 cod=80"
    ) == "confirmed: amendment 1 (1.2 replaces 1.1)\n"
    scene()
  })
}

pub const amend = "amend --by Ann --reason 'the scales'"

// These changes bring `cod_and_haddock` within the tolerance.
pub const reconciling = "--reclassify 1.1 cod=40 Haddock --set 2.1 cod=170"

// These are for `three_hauls`.
pub const weighed = "amend --by office --reason 'Weighed on the quay'"
pub const respelling = "--reclassify 2.1 hadock=25 haddock"
pub const sharing = "{weighed} --share 1 {respelling} --set 1.1 cod=90"

pub const all_three =
  "confirmed: amendment 1 (1.2 replaces 1.1, 2.2 replaces 2.1, 3.2 replaces 3.1)"

// These are for `after_an_amendment`.
pub const mislabeled = "amend --by office --reason 'Two boxes were mislabeled'"
pub const reweighed = "amend --by office --reason 'Haul 2 was weighed again' --share 1"

// Puts TIME in place of each time, in whole seconds, that came from the simulated laptop's clock.
pub fn without_clock(text: Str) -> Text {
  today = "{time.date(Moment.from_ms(checkpoint().at))}T"
  text.lines()
    .map(line => if line.cut_text(today) is (start, some(rest)) and rest.size == "06:00:00Z".size {
      "{start}TIME\n"
    } else {
      "{line}\n"
    })
    .join("")
}

// What a command printed, with single spaces between its columns and TIME for the clock.
pub fn plain_lines(output: Str) -> List<Text> {
  without_clock(output).lines().map(line => line.words().list().join(" "))
}

// Each haul's latest version and its weights, as in "1.2 cod=90".
pub fn latest_versions() -> List<Text> {
  ok("show").lines()[1..].map(line => {
    words = line.words().list()
    "{words[0]} {words[5..].join(" ")}"
  })
}

// The lines of a haul's history that say what changed, and how.
pub fn changes_in_history(haul: Int) -> List<Text> {
  plain_lines(ok("history {haul}"))
    .filter(line => line.starts_with("changed:") or line.starts_with("shared"))
}

// `latest` has the latest version of each haul whose version has been replaced.
pub fn replaced_warning(amendment: Int, latest: Str, is_share: Bool = false) -> Text {
  "haulbook: warning: nothing changes, and what amendment {amendment} made has since been replaced "
    + "(now at {latest}); "
    + if is_share {
      "to share anew, give another reason, the slip in force, and any hauls' latest versions\n"
    } else {
      "to make the change anew, give the latest versions in full, or numbers alone and another reason\n"
    }
}

pub fn replaced_slip_warning(slip: Int, in_force: Int) -> Text {
  "haulbook: warning: nothing changes, and slip {slip} has since been replaced; "
    + "slip {in_force} is in force, so to correct it, give --replaces {in_force}\n"
}

// Cuts the log short in the middle of the entry that has these words, as a broken copy might.
pub fn cut_log_at(words: Str) -> List<u8> {
  var log = read_file_bytes("trip/logbook.0") else panic("the log is there")
  log.truncate(log.find_bytes(words) else panic("an entry has the words"))
  write_file("trip/logbook.0", log)
  log
}

pub const uncounted = "haulbook: warning: logbook.count is missing or damaged, "
  + "so entries may have been lost from the end of the log\n"
