// haulbook FOLDER COMMAND
//
// Runs one command on a trip's logbook.
import cli
import io
import system
import chain/draft { DraftError }
import chain/entries { Event }
import chain/journal { Receipt, StorageError }
import chain/logbook { Logbook, Refusal }
import chain/share { ShareError }
import reconcile/proportion { CannotShare }
import reconcile/tolerance { all_agree, disagreements }
import server/wal
import ./amending
import ./arguments { AmendOptions, Arguments, Command, Mistake }
import ./history
import ./repeats
import ./report { Outcome }

const refused: u8 = 1
const disagrees: u8 = 1
const storage_failed: u8 = 3
const output_lost: u8 = 4

// Whatever commands are added, their entries only reach the log by way of the journal's checks.
claim never uses journal.append except [journal.create, journal.record]
claim never uses wal.BlockingLog.append except [journal.append]

// Nothing else changes a file. The journal's three steps have claims of their own about what they
// use.
claim never uses files except [
  files.read,
  io.lock,
  io.make_folders,
  io.sync_tree,
  journal.open,
  journal.append,
  journal.note_count,
]

// Names have to have been looked up in the logbook that's on disk, which changes nothing but their
// species, and an amendment drafted from it.
spec fn is_asked_for(command: Command, event: Event) -> Bool {
  match command {
    :new(options) => event == :start(options.tolerance)
    :haul(options) => last repeats.resolve_haul(book, given) returned meant
      and event == :haul(meant)
      and given == options
      and journal.was_opened(book)
    :slip(options) => last repeats.resolve_slip(book, given) returned meant
      and event == :slip(meant)
      and given == options
      and journal.was_opened(book)
    :amend(options) => last amending.amendment(book, given) returned drafted
      and identical(Event.amendment(drafted), event)
      and was_looked_up(given, options, book)
      and journal.was_opened(book)
    :check | :show | :history(_) => false
  }
}

spec fn was_looked_up(given: AmendOptions, options: AmendOptions, book: Logbook) -> Bool {
  last repeats.resolve_species(of, typed) returned meant
    and identical(of, book)
    and identical(typed, options)
    and identical(meant, given)
}

// By the time that this returns, any entry is on disk.
fn run(folder: Path, command: Command) -> Outcome {
  // What's saved is what the command asked for, and so is what's confirmed, even as a repeat.
  claim before journal.append(_, entry) { is_asked_for(command, entry.event) }
  claim before report.confirmation(receipt) { is_asked_for(command, receipt.event) }

  // A command with a mistake in it saves nothing.
  claim before journal.append(_, _) { Command.check_for_mistakes returned _ }

  // `new` only succeeds if the journal has started a logbook with its tolerance.
  claim if succeeds and command is :new(options) {
    journal.create(tolerance: options.tolerance) returned _
  }

  // `check` answers with its verdict on the logbook that was read.
  claim before check_logbook(checked) {
    last journal.read returned book and identical(book, checked)
  }

  claim if succeeds and command is :check {
    last check_logbook returned verdict and verdict.exit_code == result.exit_code
  }

  // A preview is of the logbook that was read, and takes none of the steps that change a file.
  claim before amending.preview(previewed, given) {
    command is :amend(options)
      and was_looked_up(given, options, previewed)
      and last journal.read returned book
      and identical(book, previewed)
  }

  claim if command is :amend(options) and options.preview {
    io.make_folders never called
      and journal.open never called
      and journal.append never called
      and journal.note_count never called
  }

  command.check_for_mistakes()
  match command {
    :new(options) => {
      journal.create(folder, options.tolerance)
      Outcome { output: report.started(options.tolerance) }
    }
    :haul(options) =>
      confirm(journal.record(folder, book => :haul(repeats.resolve_haul(book, options))))
    :slip(options) =>
      confirm(journal.record(folder, book => :slip(repeats.resolve_slip(book, options))))
    :amend(options) if options.preview => {
      book = journal.read(folder)
      amending.preview(book, repeats.resolve_species(book, options))
    }
    :amend(options) => confirm(journal.record(folder, book => {
      :amendment(amending.amendment(book, repeats.resolve_species(book, options)))
    }))
    :check => check_logbook(journal.read(folder))
    :show => Outcome { output: report.hauls(journal.read(folder)) }
    :history(haul) => Outcome { output: history.describe(journal.read(folder), haul) }
  }
}

fn confirm(receipt: Receipt) -> Outcome {
  Outcome { output: report.confirmation(receipt), replacement: receipt.replacement }
}

fn check_logbook(book: Logbook) -> Outcome {
  // The check passes exactly when the hauls agree with the slip in force.
  claim (succeeds and result.exit_code == 0)
    == (book.slips.last() is some(in_force)
      and all_agree(book.latest_weights(), in_force.slip.landed, book.tolerance))

  latest = book.slips.last() else fail Refusal.not_landed
  agrees = disagreements(book.latest_weights(), latest.slip.landed, book.tolerance).is_empty()
  Outcome {
    output: report.reconciliation(book, latest.slip),
    exit_code: if agrees { 0 } else { disagrees },
  }
}

fn complain(exit_code: u8, message: Str) -> u8 {
  io.report(exit_code, "haulbook: {system.unquoted_line(message)}")
}

fn main() -> u8 {
  given = cli.read<Arguments>("haulbook", reject_repeats: true) catch e { return cli.report(e) }
  outcome = run(given.folder.path(), given.command) catch e {
    return match e {
      Refusal(reason) => complain(refused, "refused: {report.refusal(reason)}")
      DraftError(problem) => complain(refused, "refused: {report.draft_error(problem)}")
      ShareError(problem) => complain(refused, "refused: {report.share_error(problem)}")
      CannotShare(problem) => complain(refused, "refused: {report.cannot_share(problem)}")
      Mistake(mistake) => cli.report(cli.invalid("haulbook", mistake.message))
      StorageError(problem) => complain(storage_failed, report.storage_error(problem))
    }
  }

  // A log's line would be cut short, and this one may name every haul.
  if outcome.replacement is some(replacement) {
    io.print_error("haulbook: warning: {report.replaced(replacement)}")
  }

  io.write_stdout(outcome.output) catch e {
    return complain(output_lost, "the command was carried out, but its output was lost: {e}")
  }

  outcome.exit_code
}
