// Logs that are damaged or cut short, and the count that tells a short one from a whole one.
import server/scenarios {
  CommandResult, power_loss, read_file_bytes, remove_file, run_command, write_file,
}
import ./helpers {
  after_landing, amend, cod_and_haddock, cut_log_at, first_tow, ok, on_laptop, reconciling,
  second_tow, start_logbook, third_tow, uncounted,
}

test "a damaged logbook is reported, and left as it is" with scenarios {
  after_landing(cod_and_haddock, () => {
    var log = read_file_bytes("trip/logbook.0") else panic("the log is there")
    log[log.find_bytes("haddock") else panic("a haul has haddock")] = 'p'
    write_file("trip/logbook.0", log)
    result = run_command("trip {each("show", "new --tolerance 10", "slip --buyer Quay cod=1")}")
    expect result.exit_code == 3 and result.stderr.contains("damaged")
    expect read_file_bytes("trip/logbook.0") == log
  })
}

test "a log that has lost confirmed entries is reported, and left as it is" with scenarios {
  (words, lost) = each(("Quay", "1 confirmed entry"), ("haddock", "3 confirmed entries"))
  command = each("show", "new --tolerance 10", "haul {third_tow}")
  after_landing(cod_and_haddock, () => {
    log = cut_log_at(words)
    expect run_command("trip {command}") == CommandResult {
      exit_code: 3,
      stderr: "haulbook: the log was cut short, and has lost {lost}; "
        + "use a whole copy, or remove logbook.count to go on with what's left\n",
    }

    expect read_file_bytes("trip/logbook.0") == log
  })
}

test "an entry that was confirmed just before a power cut is missed if it's lost" with scenarios {
  after_landing(cod_and_haddock, () => {
    power_loss()
    _ = cut_log_at("Quay")
    expect run_command("trip show").stderr.contains("has lost 1 confirmed entry")
  })
}

test "a copy that stopped before it reached the count doesn't pass for a whole one" with scenarios {
  after_landing(cod_and_haddock, () => {
    _ = cut_log_at("Quay")
    remove_file("trip/logbook.count")
    expect run_command("trip history").stderr.contains("logbook.count")
  })
}

const short_trip: List<Text> = [
  "new --tolerance 10",
  "haul {first_tow} cod=300 haddock=80",
  "haul {second_tow} cod=200 haddock=40",
  "slip --buyer Quay cod=420 haddock=165",
  "{amend} {reconciling}",
]

type Entries = Int where 1 <= it <= 5
type Length = Int where 0 <= it <= 700  // The short trip's records end before this.
type FileState = whole | missing | cut(Length)

// Returns whether the file is still as it was.
fn leave_file(path: Str, state: FileState) -> Bool {
  before = read_file_bytes(path)
  match state {
    :whole => {}
    :missing => remove_file(path)
    :cut(length) => write_file(path, (before else []).first_items(length))
  }

  read_file_bytes(path) == before
}

test "whatever a copy has lost, its history is whole or it says that it may not be" (
  entries: Entries,
  power_fails: Bool,
  log: [FileState; 2],
  count: FileState,
) with scenarios {
  on_laptop(() => {
    for command in short_trip[..entries] { expect run_command("trip {command}").exit_code == 0 }
    whole = ok("history")
    if power_fails { power_loss() }
    is_whole = [0, 1].map(at => leave_file("trip/logbook.{at}", log[at])) == [true, true]
    has_count = leave_file("trip/logbook.count", count)
    result = run_command("trip history")
    if result.exit_code != 0 {
      expect not is_whole and result.exit_code == 3 and result.stdout == ""
    } else {
      expect result.stderr == if has_count { "" } else { uncounted }
      if is_whole or has_count { expect result.stdout == whole }
    }
  })
}

// This is the limit that README.md gives.
test "without a whole count, a log that's cut short warns, and opens with what's left"
    with scenarios {
  after_landing(cod_and_haddock, () => {
    _ = cut_log_at("Quay")
    if each(true, false) {
      remove_file("trip/logbook.count")
    } else {
      write_file("trip/logbook.count", "")
    }

    expect run_command("trip check") == CommandResult {
      exit_code: 1,
      stderr: "{uncounted}haulbook: refused: no landing slip has been entered\n",
    }

    // The log goes on to say that it has set the broken record aside. Later commands don't warn.
    added = run_command("trip haul {third_tow}")
    expect added.stdout == "confirmed: haul 3\n" and added.stderr.starts_with(uncounted)
    expect ok("show").contains("cod=200 haddock=40")
  })
}

test "a start that's repeated without a count warns too, and is then counted" with scenarios {
  on_laptop(() => {
    start_logbook("10")
    remove_file("trip/logbook.count")
    expect run_command("trip new --tolerance 10").stderr == uncounted
    expect ok("history") == "tolerance: 10%\n"
  })
}

test "an entry that's confirmed as a repeat is counted too" with scenarios {
  after_landing(cod_and_haddock, () => {
    remove_file("trip/logbook.count")
    expect run_command("trip slip --buyer 'Quay Fish' cod=420 haddock=165") == CommandResult {
      stdout: "confirmed: slip 1, which was already in the logbook\n",
      stderr: uncounted,
    }

    _ = cut_log_at("Quay")
    expect run_command("trip show").stderr.contains("has lost 1 confirmed entry")
  })
}
