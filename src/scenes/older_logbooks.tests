// Logbooks that older releases wrote. The first release kept a name's spaces and invisible
// characters, and until names were looked up in the logbook, İ, ı and i were kept apart.
import codec
import chain/entries { Amendment, Correction, Event, Haul, Revision, Slip, Tow }
import chain/journal
import chain/logbook { Logbook }
import reconcile/weights { Species, Weights }
import server/scenarios { CommandResult, run_command, write_file }
import ./helpers {
  amend, at_sea, changes_in_history, expect_invalid, expect_refused, first_tow, latest_versions, ok,
  on_laptop, previewed, reconciling, second_tow, start_logbook, third_tow,
}

// `base64` is the file logbook.0, less the zeros that pad it.
fn with_older_log(base64: Str, entries: Int, scene: fn()) {
  on_laptop(() => {
    var log = codec.from_base64(base64) else panic("it's base64")
    log.grow_to(4096, 0)
    write_file("trip/logbook.0", log)
    write_file("trip/logbook.1", "\n{"-".repeat(62)}\n")
    write_file("trip/logbook.count", "{entries}\n")
    scene()
  })
}

// A release from before shares wrote this for `cod_and_haddock` and the `reconciling` amendment.
const log_before_shares = """
  CjIxODQyMTM0OTYgMSAKCjMwMDQ2ODc5MDEgMTUggq8uv0PB9GEZ6AMe5i3V1HpkBgoKMjgxMjk1NDYwNyA1MCCCry6/Q8Fv
  WoInQbl8ZENjb2QZLAFHaGFkZG9jaxhQhPpBnkg6v6LOOl/jFh4A1jQiO2QGG9CQaQMeABgwMzhkBh5RQtXUemQGCgoxMzQ0
  NDIzNDM5IDEzOSCCry6/Q8FvWoInQbl8ZENjb2QYyEdoYWRkb2NrGCiE+kGeSDq/os46/xYRHgDcYL4/ZAYbwNprAx4ATBJk
  PGQGHupe1dR6ZAYKCjMyMzYxNjk3MTIgMjI4IIKvLr9DwSRCg3keVT6PwmRDY29kGaQBR2hhZGRvY2sYpeBEUXVheR70gNXU
  emQGCgozOTE2MzI1NTQyIDI5MiCCry6/Q8EO1oO/mLqmSd5DQW5uSnRoZSBzY2FsZXNkAYInQeiaZENjb2QZBAFHaGFkZG9j
  axh4AQKCJ0HommRDY29kGKpHaGFkZG9jaxgoAR6kntXUemQGCgoxOTk4MzM3MDYzID0zOTcK
  """

test "a logbook from before there were shares opens, knows its repeats and can be shared"
    with scenarios {
  with_older_log(log_before_shares, 5, () => {
    expect ok("{amend} {reconciling}").ends_with("which was already in the logbook\n")

    // Its amendment didn't save its changes, so any that give its figures are taken for a repeat.
    for changes in [
      "--reclassify 1 cod=40 haddock --set 2 cod=170",
      "--set 1 cod=260 --set 1 haddock=120 --set 2 cod=170",
    ] {
      expect ok("{amend} {changes}").ends_with("which was already in the logbook\n")
    }

    _ = ok("slip --buyer Quay cod=860 haddock=165 --replaces 1 --by office --reason typo")
    expect ok("{amend} --share 2")
      == "confirmed: amendment 2 (1.3 replaces 1.2, 2.3 replaces 2.2)\n"
    expect changes_in_history(2)
      == ["changed: cod 200 -> 170", "changed: cod 170 -> 340", "shared in proportion: cod"]
  })
}

// The first release wrote this for a haul of "sea  bass=100" and a slip of "sea bass=100".
const log_with_two_spaces = """
  CjIxODQyMTM0OTYgMSAKCjM0OTYwNDkyOTUgMTUggq8uv0PB9GEZ6AMedw/jxHxkBgoKMzY0Mzc0OTY3OSA1MCCCry6/Q8Fv
  WoInQbl8YklzZWEgIGJhc3MYZIT6QZ5IOr+izjpf4xYeANY0IjtkBhvQkGkDHgAYMDM4ZAYeth3jxHxkBgoKMjQ0MjA1OTY2
  NSAxMzQggq8uv0PBJEKDeR5VPo/CYkhzZWEgYmFzcxhk4ERRdWF5Hrso48R8ZAYKCjIyNjY1MjcyNiA9MTkyCg==
  """

test "a species that the first release logged with two spaces can be put right" with scenarios {
  with_older_log(log_with_two_spaces, 3, () => {
    expect run_command("trip check").exit_code == 1
    expect_refused("{amend} --set 1 'sea  bass=100'", "the changes leave haul 1 as it was")
    expect_refused(
      "{amend} --reclassify 1 'Sea  Bass=100' 'sea bass'",
      "sea bass can't be reclassified as itself",
    )

    command = "{amend} --reclassify 1 'sea  bass=100' 'sea bass'"
    expect ok(command) == "confirmed: amendment 1 (1.2 replaces 1.1)\n"
    expect ok(command).ends_with("which was already in the logbook\n")
    expect ok("check").ends_with("\nsea bass     100     100  90 to 110  agrees\n")
    expect ok("history").contains("kg: sea  bass=100\n")
  })
}

test "a slip may list two spellings that the logbook holds, but no species twice" with scenarios {
  correction = "slip --buyer Quay --replaces 1 --by office --reason typo 'sea bass=0'"
  with_older_log(log_with_two_spaces, 3, () => {
    for twin in ["sea bass", "SEA  BASS", "sea   bass"] {
      expect_invalid("{correction} '{twin}=100'", "a species is listed twice")
    }

    expect ok("{correction} 'sea  bass=100'") == "confirmed: slip 2\n"
    expect run_command("trip check").exit_code == 0
  })
}

const turkish_trip: List<Text> = [
  "haul {first_tow} cod=100 hamsi=100 sarıkanat=10",
  "slip --buyer Quay HAMSİ=100 SARIKANAT=10",
  "{amend} --reclassify 1 hamsi=100 HAMSİ --reclassify 1 sarıkanat=10 SARIKANAT",
  "{amend} --reclassify 1 cod=5 HAMSİ",
]

// A release that kept İ, ı and i apart wrote this for `turkish_trip`, so each Turkish fish has two
// spellings.
const log_in_turkish = """
  CjIxODQyMTM0OTYgMSAKCjQwNzc0MDQ4ODcgMTUggq8uv0PB9GEZ6AMe9EfjxHxkBgoKMjMyMTM3MzkwMiA1MCCCry6/Q8Fv
  WoInQbl8ZkNjb2QYZEVoYW1zaRhkSnNhcsSxa2FuYXT7SoT6QZ5IOr+izjpf4xYeANY0IjtkBhvQkGkDHgAYMDM4ZAYefFbj
  xHxkBgoKMjcwOTAyNjUwNiAxNDkggq8uv0PBJEKDeR5VPo/CZEdoYW1zacyHGGRJc2FyaWthbmF0+0rgRFF1YXkes2njxHxk
  BgoKMTY1Nzc4MDUzMCAyMTgggq8uv0PBDtaE8VW/mLqmSd7gQ0Fubkp0aGUgc2NhbGVzYgGCJ0HommZDY29kGGRHaGFtc2nM
  hxhkSXNhcmlrYW5hdPtKAR4NfuPEfGQGCgoyNTQ5MjQ5NDQwIDMxMyCCry6/Q8EO1oTxVb+YuqZJ3uBDQW5uSnRoZSBzY2Fs
  ZXNiAYInQeiaZkNjb2QYX0doYW1zacyHGGlJc2FyaWthbmF0+0oCHrOT48R8ZAYKCjM1NDQ3OTA5NDkgPTQwOAo=
  """

test "an older Turkish logbook shows what it did, and knows each of its commands" with scenarios {
  with_older_log(log_in_turkish, 5, () => {
    for command in turkish_trip {
      expect run_command("trip {command}").stdout.ends_with("which was already in the logbook\n")
    }

    expect latest_versions() == ["1.3 cod=95 hamsi\u{307}=105 sarikanat=10"]
    _ = ok("slip --buyer Quay HAMSİ=105 SARIKANAT=10 --replaces 1 --by Ann --reason spelling")
    _ = ok("{amend} --reclassify 1 hamsi\u{307}=105 hamsi")
    expect latest_versions() == ["1.4 cod=95 hamsi=105 sarikanat=10"]
    expect run_command("trip check").exit_code == 0
  })
}

// Ways to write one species. `kept` are those that a release may have saved, and the first is
// today's. Each of `typed` is a name, and what it meant before names were looked up.
data Spellings { kept: List<Species>, typed: List<(Text, Species)> }

const sea_bass = Spellings {
  kept: ["sea bass", "sea  bass", "sea\u{A0}bass\u{200B}"],
  typed: [
    ("sea bass", "sea bass"),
    ("sea  bass", "sea bass"),
    ("sea\u{A0}bass\u{200B}", "sea bass"),
    ("SEA  BASS", "sea bass"),
    ("sea   bass", "sea bass"),
  ],
}

const sarikanat = Spellings {
  kept: ["sarikanat", "sarıkanat", "sari\u{307}kanat"],
  typed: [
    ("SARIKANAT", "sarikanat"),
    ("sarıkanat", "sarıkanat"),
    ("sari\u{307}kanat", "sari\u{307}kanat"),
    ("SARİKANAT", "sari\u{307}kanat"),
    ("Sarıkanat", "sarıkanat"),
  ],
}

type Place = nowhere | haul | replaced_version | replaced_slip | slip
type Typed = Int where 0 <= it < 5

// What README.md says that a name means, where `places` has a place for each of `kept`.
fn Spellings.meaning(self, typed: Str, places: [Place]) -> Species {
  held = [0, 1, 2].filter(at => places[at] != :nowhere).map(at => @kept[at])
  if held is [only] { only } else { held.first_where(name => name == typed) else @kept[0] }
}

// Some cod, and 50 kg of each spelling that's in this place.
fn Spellings.weights(self, places: [Place], place: Place) -> Weights {
  var weights: Weights = Map.of_pairs([("cod", 200)])
  for at, name in @kept {
    if places[at] == place { weights[name] = 50 }
  }

  weights
}

// Saves an entry as an older release did, with its species spelled just as they are here.
fn save_older(event: Event) { _ = journal.record("trip", _ => event) }

fn save_older_amendment(reason: Str, haul: Int, replaces: Int, weights: Weights) {
  revisions = Map.of_pairs([(haul, Revision { replaces, weights })])
  save_older(:amendment(Amendment { by: "Ann", reason, revisions }))
}

// Haul 2 has only cod, and the tolerance is wide.
fn older_hauls(fish: Spellings, places: [Place]) {
  start_logbook("100")
  tow = Tow { gear_in: Moment.epoch(), gear_out: Moment.epoch() + 1h, latitude: 0, longitude: 0 }
  save_older(:haul(Haul { tow, weights: fish.weights(places, :haul) }))
  _ = ok("haul {second_tow} cod=100")
}

// Goes on to two slips and two amendments, which leave haul 1 as it was at sea.
fn older_trip(fish: Spellings, places: [Place]) {
  older_hauls(fish, places)
  save_older(:slip(Slip { buyer: "Quay", landed: fish.weights(places, :replaced_slip) }))
  correction = Correction { replaces: 1, by: "Ann", reason: "typo" }
  save_older(:slip(Slip { buyer: "Quay", landed: fish.weights(places, :slip), correction }))
  save_older_amendment("there", 1, 1, fish.weights(places, :replaced_version))
  save_older_amendment("back", 1, 2, fish.weights(places, :haul))
}

// Runs a command that adds an entry, and then again. Returns the logbook that it made.
fn entered_once(command: Str) -> Logbook {
  confirmed = ok(command).trim_end()
  expect ok(command) == "{confirmed}, which was already in the logbook\n"
  journal.read("trip")
}

test "in every command, a name means the spelling that any entry holds" (
  places: [Place; 3],
  which: Typed,
) with scenarios {
  fish = each(sea_bass, sarikanat)
  name = fish.typed[which].0
  meant = fish.meaning(name, places)
  on_laptop(() => {
    older_hauls(fish, places)
    in_hauls = places.map(place => if place == :haul { place } else { :nowhere })
    expect entered_once("haul {third_tow} '{name}=7'").hauls[2].at_sea.weights
      == Map.of_pairs([(fish.meaning(name, in_hauls), 7)])
  })

  on_laptop(() => {
    older_trip(fish, places)
    book = entered_once("slip --buyer Quay '{name}=7' --replaces 2 --by Ann --reason typo")
    expect book.slips[2].slip.landed == Map.of_pairs([(meant, 7)])
  })

  on_laptop(() => {
    older_trip(fish, places)
    others = fish.kept.filter(other => fish.meaning(other, places) != meant)
    command = "{amend} --set 2 '{name}=20' --move 2 1 '{name}=5' --reclassify 2 '{name}=4' cod "
      + "--reclassify 2 cod=1 '{name}' --share 2 --off-slip '{name}' "
      + others.map(other => "--off-slip '{other}'").join(" ")
    expect previewed(command).stdout.ends_with("cod 100 -> 103, {meant} 0 -> 12\n")
    expect entered_once(command).latest_weights()[1] == Map.of_pairs([("cod", 103), (meant, 12)])
  })
}

test "a command that an older release carried out is still its repeat, whatever it means today" (
  places: [Place; 3],
  which: Typed,
) with scenarios {
  fish = each(sea_bass, sarikanat)
  (name, saved) = fish.typed[which]
  on_laptop(() => {
    older_trip(fish, places)
    save_older_amendment("the scales", 2, 1, Map.of_pairs([("cod", 95), (saved, 5)]))
    for haul in ["2", "2.1"] {
      command = "{amend} --reclassify {haul} cod=5 '{name}'"
      expect previewed(command) == CommandResult { stdout: "preview: already amendment 3\n" }
      expect ok(command)
        == "confirmed: amendment 3 (2.2 replaces 2.1), which was already in the logbook\n"
    }
  })
}
