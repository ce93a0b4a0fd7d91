// Kills, power cuts and a failing disk.
import server/scenarios { DiskFault, check_all_or_nothing, power_loss, run_command, set_disk_fault }
import ./helpers {
  after_an_amendment, after_landing, amend, at_sea, cod_and_haddock, first_tow, mislabeled, ok,
  on_laptop, reconciling, reweighed, start_logbook, third_tow, three_hauls, weighed,
}

test "confirmed hauls are there after a power cut" with scenarios {
  at_sea(cod_and_haddock, () => {
    expect ok("haul {third_tow}") == "confirmed: haul 3\n"
    power_loss()
    expect ok("show") == """
      version  gear in               gear out              position     kg
      1.1      2027-01-04T06:00:00Z  2027-01-04T09:30:00Z  57.25, -1.5  cod=300 haddock=80
      2.1      2027-01-04T11:00:00Z  2027-01-04T15:00:00Z  57.4, -1.12  cod=200 haddock=40
      3.1      2027-01-05T05:00:00Z  2027-01-05T08:00:00Z  58, 0        nothing

      """
  })
}

// A skipper who sees the haul after a crash won't enter it again.
test "what's shown after a crash is still there after a power cut" with scenarios {
  at_sea(cod_and_haddock, () => {
    simulate(only: [:crash], () => { _ = run_command("trip haul {third_tow} cod=5") })
    shown = ok("show")
    power_loss()
    expect ok("show") == shown
  })
}

test "whatever fails, a logbook is started or it isn't" with scenarios {
  on_laptop(() => check_all_or_nothing("trip new --tolerance 10", reads: ["trip show"]))
}

test "whatever fails, a haul is saved whole or not at all" with scenarios {
  at_sea(cod_and_haddock, () => check_all_or_nothing("trip haul {third_tow} cod=5 ling=7", reads: [
    "trip show",
  ]))
}

test "whatever fails, a slip is saved whole or not at all" with scenarios {
  at_sea(cod_and_haddock, () => check_all_or_nothing("trip slip --buyer Quay cod=490", reads: [
    "trip check",
  ]))
}

test "whatever fails, an amendment revises all of its hauls or none" with scenarios {
  after_landing(cod_and_haddock, () => check_all_or_nothing("trip {amend} {reconciling}", reads: [
    "trip show",
  ]))
}

test "whatever fails, a move between numbers alone is made once or not at all" with scenarios {
  set_time_limit(120s)
  command = each(mislabeled, reweighed)
  after_an_amendment(() => check_all_or_nothing("trip {command} --move 1 2 cod=10", reads: [
    "trip show",
  ]))
}

test "whatever fails, a share revises all of its hauls or none, and only once" with scenarios {
  after_landing(three_hauls, () => {
    check_all_or_nothing("trip {weighed} --share 1 --off-slip hadock", reads: ["trip show"])
  })
}

test "a failing disk confirms nothing, and the entry can be made once it works" with scenarios {
  after_landing(cod_and_haddock, () => {
    before = ok("history")
    set_disk_fault(each(:full, :error))
    result = run_command("trip {amend} {reconciling}")
    expect result.exit_code == 3 and result.stdout == ""
    expect run_command("trip history").stdout == before
    set_disk_fault(:ok)
    expect ok("{amend} {reconciling}").starts_with("confirmed: amendment 1 ")
    power_loss()
    expect ok("show").contains("cod=260")
  })
}

test "when a disk fails partway through an entry, the message says what became of it"
    with scenarios {
  after_landing(cod_and_haddock, () => {
    set_disk_fault(:error_after(each(0..8)), optional: true)
    result = run_command("trip {amend} {reconciling}")
    set_disk_fault(:ok)
    power_loss()
    is_saved = ok("show").contains("cod=260")
    if result.exit_code == 0 {
      expect is_saved and result.stdout.starts_with("confirmed: amendment 1 ")
    } else {
      expect result.exit_code == 3 and result.stdout == ""
      expect not is_saved
        or result.stderr.contains("may not be saved, so run the same command again")
    }

    expect run_command("trip {amend} {reconciling}").stdout.starts_with("confirmed: amendment 1 ")
  })
}

// The first run may have been killed after it saved the entry, so the skipper runs it again.
test "an entry that's in the logbook is never said not to be saved" with scenarios {
  command = each("haul {first_tow} cod=5", "new --tolerance 10")
  fault = each(DiskFault.full, DiskFault.error)
  on_laptop(() => {
    start_logbook("10")
    simulate(only: [:crash], () => { _ = run_command("trip {command}") })
    set_disk_fault(fault, optional: true)
    again = run_command("trip {command}")
    set_disk_fault(:ok)
    is_saved = command.starts_with("new") or ok("show").contains("cod=5")
    expect not (is_saved and again.stderr.contains("wasn't saved"))
  })
}
