// Looking at an amendment without saving it.
import server/scenarios { CommandResult, remove_file, run_command }
import ./helpers {
  after_landing, amend, cod_and_haddock, cut_log_at, ok, previewed, reconciling, replaced_warning,
  uncounted,
}

test "a preview lists what would change in haul order, and then knows the repeat" with scenarios {
  command = "{amend} --set 2.1 cod=170 --reclassify 1.1 cod=40 haddock"
  after_landing(cod_and_haddock, () => {
    expect previewed(command) == CommandResult {
      stdout: """
        preview: nothing saved
        1.2 replaces 1.1: cod 300 -> 260, haddock 80 -> 120
        2.2 replaces 2.1: cod 200 -> 170

        """,
    }

    expect ok(command) == "confirmed: amendment 1 (2.2 replaces 2.1, 1.2 replaces 1.1)\n"
    _ = ok("{amend} --move 1.2 2.2 cod=1")
    expect previewed(command) == CommandResult {
      stdout: "preview: already amendment 1\n",
      stderr: replaced_warning(1, "1.3, 2.3"),
    }
  })
}

test "a preview is refused just as the amendment is" with scenarios {
  after_landing(cod_and_haddock, () => {
    _ = ok("{amend} {reconciling}")
    for change in ["1.1 cod=261", "1.2 cod=260", "1.2 cod=1", "1.3 cod=1", "3.1 cod=1"] {
      result = previewed("{amend} --set {change}")
      expect result.exit_code == 1 and result == run_command("trip {amend} --set {change}")
    }
  })
}

test "a preview doesn't mend a log or write a count, as an amendment would" with scenarios {
  after_landing(cod_and_haddock, () => {
    _ = ok("{amend} {reconciling}")
    _ = cut_log_at("the scales")
    remove_file("trip/logbook.count")
    result = previewed("{amend} {reconciling}")
    expect result.stdout.starts_with("preview: nothing saved\n") and result.stderr == uncounted
  })
}
