// Keeps a logbook in a folder, as a write-ahead log of its entries.
//
// The log is never checkpointed, since it's itself the record that an inspector reads. Each run
// rebuilds the logbook by adding the entries again, so a log that breaks a rule won't open.
pub module

import bytes
import io
import reconcile/tolerance { Percent }
import server/wal
import ./entries { Entry, Event }
import ./logbook { Logbook, Refusal, Replacement, holds }

const log_name = "logbook"

// A log that has lost its end looks like one whose last write was torn by a power cut. To tell them
// apart, this file has the number of records that the log held when an entry was last confirmed.
pub const count_name = "logbook.count"

pub type StorageError =
  | no_logbook
  | cut_short(lost: Int)
  | cannot_open(Text)
  | not_saved(Text)
  | maybe_saved(Text)

// Says that an entry is on disk. Only this module can make one.
pub type Receipt {
  pub readonly event: Event,
  pub readonly number: Int,
  pub readonly is_repeat: Bool,
  pub readonly replacement: Replacement? = none,  // what has taken a repeat's place since
}

// A log that's open for writing, and the logbook that its records gave, if it has any.
type Opened { log: wal.BlockingLog, book: Logbook? }

// Whether this is the logbook that was read from disk, by a function that opened it to write.
pub spec fn was_opened(book: Logbook) -> Bool {
  any open returned opened { identical(opened.book, some(book)) }
}

// Makes a logbook, and its folder if need be. That can be repeated until it has a haul.
pub fn create(folder: Path, tolerance: Percent) {
  // Only an empty log is started, and a logbook is only confirmed if it has this tolerance.
  claim before append(_, entry) {
    entry.event == :start(tolerance) and any open returned opened { opened.book is none }
  }

  claim if succeeds {
    append returned _
      or any open returned opened { opened.book is some(book) and book.tolerance == tolerance }
  }

  // An earlier run may have started it, so only a write that was tried can say it's not there.
  claim if fails StorageError.not_saved(_) { append failed StorageError.not_saved(_) }

  // The start is counted before it's confirmed.
  claim if succeeds { note_count called }

  io.make_folders(folder) catch e { fail StorageError.cannot_open("{e}") }
  _lock = lock(folder, shared: false)

  // With no count, the files may be those of a start that was interrupted, which `open` finishes.
  is_counted = noted_count(folder) is not none
  if is_counted { _ = read_records(folder, _ => true) }
  var opened = open(folder)
  if opened.book is some(book) {
    if not is_counted { warn_uncounted() }
    if book.tolerance != tolerance or not book.hauls.is_empty() { fail Refusal.already_started }
  } else {
    append(edit opened.log, Entry { recorded_at: Clock.now(), event: :start(tolerance) })
  }

  note_count(folder, 1)
}

// Adds the entry that `prepare` makes from the logbook as it stands, and returns once it's on disk.
pub fn record<E>(folder: Path, prepare: fn(Logbook) -> Event fails E) -> Receipt {
  // Nothing is saved that the rules haven't accepted into the logbook that's on disk.
  claim before append(_, entry) {
    last Logbook.add(_, added) returned _ and identical(added, entry)
  }

  claim before Logbook.add(book, _) {
    every open returned opened { identical(opened.book, some(book)) }
  }

  // A new entry only gets a receipt once it's synced, and the receipt has its number.
  claim if succeeds and not result.is_repeat {
    last append(_, entry) returned _
      and identical(entry.event, result.event)
      and last Logbook.add returned number
      and number == result.number
  }

  // A repeat only gets a receipt if the logbook that's on disk has it under that number. The
  // receipt says what has replaced it there.
  claim if succeeds and result.is_repeat {
    any open returned opened {
      opened.book is some(book)
        and holds(book, result.event, result.number)
        and result.replacement == book.replacement(result.event, result.number)
    }
  }

  // No entry is saved twice.
  claim append.calls.size <= 1
  claim before append(_, entry) {
    every open returned opened {
      opened.book is some(book) and every number: Int { not holds(book, entry.event, number) }
    }
  }

  // An earlier run may have saved the entry, so only a write that was tried can say it's not there.
  claim if fails StorageError.not_saved(_) { append failed StorageError.not_saved(_) }

  // Each entry is counted before it's confirmed, even as a repeat.
  claim if succeeds { note_count called }

  _lock = lock(folder, shared: false)

  // Opening the log would make one in a folder that has none, and trim one that was cut short.
  count = read_records(folder, _ => true)
  var opened = open(folder)
  var book = opened.book else fail StorageError.no_logbook
  event = prepare(book)
  if book.number_of(event) is some(number) {
    note_count(folder, count)
    return Receipt { event, number, is_repeat: true, replacement: book.replacement(event, number) }
  }

  entry = Entry { recorded_at: Clock.now(), event }
  number = book.add(entry)
  append(edit opened.log, entry)
  note_count(folder, count + 1)
  Receipt { event, number, is_repeat: false }
}

// Reads a logbook without changing its files, so it works on a read-only copy.
pub fn read(folder: Path) -> Logbook {
  claim never uses files except [files.read, io.lock, io.sync_tree]

  _lock = lock(folder, shared: true)
  var found: Logbook? = none
  _ = read_records(folder, record => replay(edit found, record))
  book = found else fail StorageError.no_logbook

  // A writer that was killed may have left its entry unsynced, and whoever sees that entry won't
  // make it again. A disk that can't sync mustn't keep anyone from reading what's on it, though.
  io.sync_tree(folder) catch e {
    Log.line("haulbook: the last entry may not be safe on disk: {e}")
  }

  book
}

// The log's own lock turns a second writer away. This one makes it wait its turn.
fn lock(folder: Path, shared: Bool) -> io.Lock {
  io.lock("{folder}/", shared: shared) catch e {
    fail if e.reason is :missing {
      StorageError.no_logbook
    } else {
      StorageError.cannot_open("{e}")
    }
  }
}

// Returns the number of records. Fails if the log had more, and warns if there's no way to tell.
fn read_records(folder: Path, handle: fn([u8]) -> Bool) -> Int {
  var count = 0
  wal.read(folder, log_name, record => {
    count += 1
    handle(record)
  }) catch e {
    if e.cause is :missing { fail StorageError.no_logbook }
    fail StorageError.cannot_open(e.operator_message())
  }

  if noted_count(folder) is some(noted) {
    if count < noted { fail StorageError.cut_short(noted - count) }
  } else if count > 0 {
    warn_uncounted()
  }

  count
}

fn warn_uncounted() {
  Log.line(
    "haulbook: warning: {count_name} is missing or damaged, so entries may have been lost from the end of the log"
  )
}

// Returns none if the note is missing or incomplete, as it may be in a copy.
fn noted_count(folder: Path) -> Int? {
  note = io.read("{folder}/{count_name}") catch e {
    if e.reason is :missing { return none }
    fail StorageError.cannot_open("{e}")
  }

  note.strip_suffix("\n")?.parse_digits(10)
}

// Only records that are already synced may be counted, or a power cut would look like damage. A
// count that's too low does no such harm, so the entry stands without it.
fn note_count(folder: Path, count: Int) {
  // A power cut doesn't take the count back, or empty it.
  claim before io.save(durable: is_durable) { is_durable }
  claim never uses files except [io.save]

  io.save("{folder}/{count_name}", "{count}\n") catch e {
    Log.line("haulbook: the entry is saved, but the count of entries wasn't: {e}")
  }
}

// Opens the log for writing. If this succeeds, all that it replayed is safely on disk, even an
// entry whose writer was killed before its sync.
fn open(folder: Path) -> Opened {
  claim if succeeds { last wal.BlockingLog.repair returned true }
  claim never uses files except [wal.open_blocking, wal.BlockingLog.repair]

  var found: Logbook? = none
  var log = wal.open_blocking(folder, log_name, record => replay(edit found, record)) catch e {
    fail StorageError.cannot_open(e.operator_message())
  }

  if not log.repair() { fail StorageError.cannot_open("the disk is full or failing") }
  Opened { log, book: found }
}

fn append(edit log: wal.BlockingLog, entry: Entry) {
  claim if succeeds { wal.BlockingLog.append returned _ }
  claim before wal.BlockingLog.append(_, record) { record == bytes.encode(entry) }
  claim if fails StorageError.not_saved(_) {
    any wal.BlockingLog.append failed problem { problem.had_no_effect() }
  }

  // A checkpoint would take the place of the earlier entries.
  claim never uses files except [wal.BlockingLog.append]

  log.append(bytes.encode(entry)) catch e {
    if e.had_no_effect() { fail StorageError.not_saved(e.operator_message()) }
    fail StorageError.maybe_saved(e.operator_message())
  }
}

// Applies a saved record, or returns false if it can't be read or breaks a rule.
fn replay(edit found: Logbook?, record: [u8]) -> Bool {
  entry = decode(record) else return false
  if edit found is some(book) {
    _ = book.add(entry) catch _ { return false }
    return true
  }

  :start(tolerance) = entry.event else return false
  found = Logbook.new(tolerance)
  true
}

fn decode(record: [u8]) -> Entry? {
  // An entry reads back just as it was written.
  claim every entry: Entry {
    if bytes.spells(record, entry) { identical(result, some(entry)) }
  }

  proof maps_go_by_entries()
  bytes.try_decode<Entry>(record)
}

// Writes a trip's entries as `create` and `record` do, leaving out those that are refused, and
// replays each record as a later run does. Nothing calls this: it's here for its claim.
pub fn reads_back(tolerance: Percent, started_at: Moment, entries: [Entry]) -> ProofOnly<Bool> {
  // Every record is replayed, and they give the very logbook that accepted them.
  claim result

  var written = Logbook.new(tolerance), found: Logbook? = none
  start = Entry { recorded_at: started_at, event: :start(tolerance) }
  var is_replayed = replay(edit found, bytes.encode(start))
  for entry in entries {
    invariant is_replayed and identical(found, some(written))

    _ = written.add(entry) catch _ { continue }
    is_replayed = is_replayed and replay(edit found, bytes.encode(entry))
  }

  proof_only(is_replayed and identical(found, some(written)))
}
