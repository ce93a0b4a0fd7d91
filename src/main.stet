// haulbook FOLDER COMMAND
//
// Runs one command on a trip's logbook.
import cli
import io
import system
import chain/draft { DraftError }
import chain/entries { Amendment, Change, Entry, Event }
import chain/journal { Receipt, StorageError }
import chain/logbook { Logbook, Refusal, Replacement, holds, keeps_hauls }
import chain/share { ShareError }
import reconcile/proportion { CannotShare }
import reconcile/tolerance { all_agree, disagreements }
import server/wal
import ./arguments { AmendOptions, Arguments, Command }
import ./history
import ./naming
import ./report
import ./spelling { ListedTwice }

const refused: u8 = 1
const disagrees: u8 = 1
const storage_failed: u8 = 3
const output_lost: u8 = 4

data Outcome { output: Text, replacement: Replacement? = none, exit_code: u8 = 0 }

// Whatever commands are added, their entries only reach the log by way of the journal's checks.
claim never uses journal.append except [journal.create, journal.record]
claim never uses wal.BlockingLog.append except [journal.append]

// Nothing else changes a file. The journal's three steps have claims of their own about what they
// use.
claim never uses files except [
  files.read,
  io.lock,
  io.make_folders,
  io.sync_tree,
  journal.open,
  journal.append,
  journal.note_count,
]

// Names have to have been looked up in the logbook that's on disk, and an amendment drafted from
// it.
spec fn is_asked_for(command: Command, event: Event) -> Bool {
  match command {
    :new(options) => event == :start(options.tolerance)
    :haul(options) => last spelling.haul(book, given) returned meant
      and event == :haul(meant)
      and given == options
      and journal.was_opened(book)
    :slip(options) => last spelling.slip(book, given) returned meant
      and event == :slip(meant)
      and given == options
      and journal.was_opened(book)
    :amend(options) => last amendment(book, given) returned drafted
      and identical(Event.amendment(drafted), event)
      and was_looked_up(given, options, book)
      and journal.was_opened(book)
    :check | :show | :history(_) => false
  }
}

spec fn was_looked_up(given: AmendOptions, options: AmendOptions, book: Logbook) -> Bool {
  last spelling.amend_options(of, typed) returned meant
    and identical(of, book)
    and identical(typed, options)
    and identical(meant, given)
}

// By the time that this returns, any entry is on disk.
fn run(folder: Path, command: Command) -> Outcome {
  // What's saved is what the command asked for, and so is what's confirmed, even as a repeat.
  claim before journal.append(_, entry) { is_asked_for(command, entry.event) }
  claim before report.confirmation(receipt) { is_asked_for(command, receipt.event) }

  // `new` only succeeds if the journal has started a logbook with its tolerance.
  claim if succeeds and command is :new(options) {
    journal.create(tolerance: options.tolerance) returned _
  }

  // `check` answers with its verdict on the logbook that was read.
  claim before check_logbook(checked) {
    last journal.read returned book and identical(book, checked)
  }

  claim if succeeds and command is :check {
    last check_logbook returned verdict and verdict.exit_code == result.exit_code
  }

  // A preview is of the logbook that was read, and takes none of the steps that change a file.
  claim before preview(previewed, given) {
    command is :amend(options)
      and was_looked_up(given, options, previewed)
      and last journal.read returned book
      and identical(book, previewed)
  }

  claim if command is :amend(options) and options.preview {
    io.make_folders never called
      and journal.open never called
      and journal.append never called
      and journal.note_count never called
  }

  match command {
    :new(options) => {
      journal.create(folder, options.tolerance)
      Outcome { output: report.started(options.tolerance) }
    }
    :haul(options) => confirm(journal.record(folder, book => :haul(spelling.haul(book, options))))
    :slip(options) => confirm(journal.record(folder, book => :slip(spelling.slip(book, options))))
    :amend(options) if options.preview => {
      book = journal.read(folder)
      preview(book, spelling.amend_options(book, options))
    }
    :amend(options) => confirm(journal.record(folder, book => {
      :amendment(amendment(book, spelling.amend_options(book, options)))
    }))
    :check => check_logbook(journal.read(folder))
    :show => Outcome { output: report.hauls(journal.read(folder)) }
    :history(haul) => Outcome { output: history.describe(journal.read(folder), haul) }
  }
}

fn confirm(receipt: Receipt) -> Outcome {
  Outcome { output: report.confirmation(receipt), replacement: receipt.replacement }
}

fn amendment(book: Logbook, options: AmendOptions) -> Amendment {
  claim if succeeds { result.by == options.by and result.reason == options.reason }
  claim if succeeds {
    changes = naming.changes_in_full(book, options)
    if options.share_request(changes) is some(request) {
      identical(result, share.amendment(book, request))
    } else {
      result.share is none and identical(result.revisions, draft.revise(book, changes))
    }
  }

  // A new amendment has the figures that the latest versions give, and saves the changes that it
  // was given. A rerun is never new.
  claim if succeeds and every number: Int { not holds(book, Event.amendment(result), number) } {
    changes = naming.changes_in_full(book, options)
    naming.are_in_full(changes, options, book, none)
      and naming.is_rerun(result, book, options, changes)
      and result.given == changes
  }

  claim every changes: List<Change> {
    if succeeds and any logged in book.amendments {
      naming.is_rerun(logged.amendment, book, options, changes)
    } {
      any logged in book.amendments { logged.amendment.matches(result) }
    }
  }

  changes = naming.changes_in_full(book, options)
  if options.share_request(changes) is some(request) { return share.amendment(book, request) }
  revisions = draft.revise(book, changes)
  prove every logged in book.amendments {
    if naming.is_rerun(logged.amendment, book, options, changes) {
      logged.amendment.revisions == revisions
    }
  } by {
    draft.only_one_draft(revisions, logged.amendment.revisions, book, changes)
  }

  Amendment { by: options.by, reason: options.reason, revisions, given: changes }
}

// Adds an amendment as the amend command does, then any other entries, and drafts it again. Nothing
// calls this: it's here for its claim.
pub fn is_amended_once(
  book: Logbook,
  options: AmendOptions,
  recorded_at: Moment,
  later: [Entry],
) -> ProofOnly<Bool> {
  // However it names its hauls, the second draft is an amendment that's already there.
  claim if succeeds { result }

  changes = naming.changes_in_full(book, options)
  first = amendment(book, options)
  if book.number_of(:amendment(first)) is not none { return proof_only(true) }
  var amended = copy book
  spec added = first
  number = amended.add(Entry { recorded_at, event: :amendment(first) })
  for entry in later {
    // The amendment stays, and so do the versions that it was drafted from.
    invariant keeps_hauls(book.hauls, amended.hauls)
    invariant 1 <= number <= amended.amendments.size
      and identical(amended.amendments[number - 1].amendment, added)

    _ = amended.add(entry) catch _ { continue }
  }

  proof draft.draft_lasts(added.share?.changed else added.revisions, book, amended, changes)
  prove naming.is_rerun(amended.amendments[number - 1].amendment, amended, options, changes)
  again = amendment(amended, options)
  proof_only(amended.number_of(:amendment(again)) is not none)
}

// Takes the steps that `journal.record` does, but adds the amendment only to a copy in memory.
fn preview(book: Logbook, options: AmendOptions) -> Outcome {
  claim before amendment(of, given) { identical(of, book) and identical(given, options) }

  // It shows the amendment that was drafted, once the rules have accepted it into this logbook.
  claim before report.preview(of, shown) {
    identical(of, book)
      and last amendment returned made
      and identical(made, shown)
      and Logbook.add returned _
  }

  claim before Logbook.add(of, entry) {
    identical(of, book)
      and last amendment returned made
      and identical(entry.event, Event.amendment(made))
      and every number: Int { not holds(book, entry.event, number) }
  }

  claim before report.preview_of_repeat(number) {
    last amendment returned made and holds(book, Event.amendment(made), number)
  }

  // It's refused just when one of those steps refuses.
  claim fails == (amendment failed _ or Logbook.add failed _)

  drafted = amendment(book, options)
  event = Event.amendment(drafted)
  if book.number_of(event) is some(number) {
    return Outcome {
      output: report.preview_of_repeat(number),
      replacement: book.replacement(event, number),
    }
  }

  var trial = copy book
  _ = trial.add(Entry { recorded_at: Moment.epoch(), event })  // The time decides nothing.
  Outcome { output: report.preview(book, drafted) }
}

fn check_logbook(book: Logbook) -> Outcome {
  // The check passes exactly when the hauls agree with the slip in force.
  claim (succeeds and result.exit_code == 0)
    == (book.slips.last() is some(in_force)
      and all_agree(book.latest_weights(), in_force.slip.landed, book.tolerance))

  latest = book.slips.last() else fail Refusal.not_landed
  agrees = disagreements(book.latest_weights(), latest.slip.landed, book.tolerance).is_empty()
  Outcome {
    output: report.reconciliation(book, latest.slip),
    exit_code: if agrees { 0 } else { disagrees },
  }
}

fn complain(exit_code: u8, message: Str) -> u8 {
  io.report(exit_code, "haulbook: {system.unquoted_line(message)}")
}

fn main() -> u8 {
  given = cli.read<Arguments>("haulbook", reject_repeats: true) catch e { return cli.report(e) }
  outcome = run(given.folder.path(), given.command) catch e {
    return match e {
      Refusal(reason) => complain(refused, "refused: {report.refusal(reason)}")
      DraftError(problem) => complain(refused, "refused: {report.draft_error(problem)}")
      ShareError(problem) => complain(refused, "refused: {report.share_error(problem)}")
      CannotShare(problem) => complain(refused, "refused: {report.cannot_share(problem)}")
      ListedTwice(_) => cli.report(cli.invalid("haulbook", "a species is listed twice"))
      StorageError(problem) => complain(storage_failed, report.storage_error(problem))
    }
  }

  // A log's line would be cut short, and this one may name every haul.
  if outcome.replacement is some(replacement) {
    io.print_error("haulbook: warning: {report.replaced(replacement)}")
  }

  io.write_stdout(outcome.output) catch e {
    return complain(output_lost, "the command was carried out, but its output was lost: {e}")
  }

  outcome.exit_code
}
