// The sexton command, which drives the store.
import cli
import io
import system { Disk }
import unix { Stderr }
import ./backup { Outcome, SameStore }
import ./edits
import ./entry { Gap }
import ./label { Edition, Name, NewName }
import ./listener { Cause, Listener }
import ./plan { Step }
import ./report
import ./scavenger { Survey }
import ./store { Document, EditMode, NoOlderEdition, NoSuchDocument, RefusedPut, Saving, Store }
import ./volume { Volume, WrongHint }

// Pages change only by way of the functions that check them first, or that undo a failed write.
claim never uses io.File.write_at except [
  Volume.overwrite,
  Volume.clear,
  volume.rewrite,
  io.save,
  io.save_new,
]

claim never uses io.File.resize except [Volume.cut_off]
claim never uses Disk.truncate_and_reopen except [Volume.undo_growth]
claim never uses io.save except [Store.publish]

claim never uses files except [
  files.read,
  io.make_folders,
  io.save_new,
  io.save,
  io.open_to_write,
  io.File.lock,
  io.File.sync,
  io.File.write_at,
  io.File.resize,
  Disk.truncate_and_reopen,
]

// Only an edit, a copy or a scavenge changes a page, and their claims say which labels they name.
claim never uses Volume.overwrite except [
  Store.try_change,
  Store.receive,
  Survey.repair,
  Store.clear,
  Store.publish,
]

claim never uses Volume.cut_off except [Store.try_change, Store.receive, Survey.repair, Store.clear]
claim never uses Volume.clear except [Store.clear]

// A repair erases the signs of what it found, so it's only made by the function that reports first.
claim never uses Survey.repair except [Store.repair_or_fail]

// What's kept for a date that's still to come is decided by the clock itself.
claim before Survey.new(now: now) { Clock.now returned now }
claim before edits.copy_edition(now: now) { Clock.now returned now }

// Keeps documents in pages that name their owners, so that any directory can be rebuilt.
type Command =
  | init(store: cli.File)  // make an empty store in a folder
  // save a file, or standard input
  | put(store: cli.File, name: NewName, file: cli.File?, PutOptions)
  | get(store: cli.File, name: Name, GetOptions)     // print a document
  | list(store: cli.File)                            // list the documents
  | remove(store: cli.File, name: Name)              // remove a document
  | scavenge(store: cli.File, ScavengeOptions)       // rebuild the directory, and list any gaps
  | copy(from: cli.File, to: cli.File, CopyOptions)  // update another store, and fill its gaps
  | labels(store: cli.File)                          // print each page's label, changing nothing

data PutOptions {
  force: Bool,  // empty a document, or replace one that's missing text from standard input
}

data GetOptions {
  partial: Bool,  // print what's left of a document that has gaps, with a marker for each
  older: Bool,    // print the newest edition that's left from before the current one
}

data ScavengeOptions {
  clear: Bool,  // also free the unreadable slots, unless text is missing; this can't be undone
}

data CopyOptions {
  dry_run: Bool,  // print what would happen, and write to neither store
}

Command is cli.Cli
PutOptions is cli.Cli
GetOptions is cli.Cli
ScavengeOptions is cli.Cli
CopyOptions is cli.Cli

const no_such_document: u8 = 1
const put_is_refused: u8 = 2
const stores_are_one: u8 = 2
const file_failure: u8 = 3
const text_is_missing: u8 = 4
const label_is_missing: u8 = 5

// Runs `work` on the store, and warns if the directory wasn't saved, even if it fails. The store is
// then closed, so that a slow reader of the answer doesn't hold up other runs.
fn with_store<T, E>(folder: cli.File, work: fn(edit Store) -> T fails E) -> T {
  var store = Store.open(folder.path())
  answer = work(edit store) catch e {
    close(store)
    fail e
  }

  close(store)
  answer
}

fn close(take store: Store) {
  unsaved_reason = copy store.unsaved_reason
  _ = take store
  if unsaved_reason is some(reason) { warn(report.unsaved_text(reason)) }
}

fn warn(message: Str) { io.print_error(report.signed(message)) }

fn print_lines(lines: [Text]) {
  io.with_stdout(add => for line in lines { add("{line}\n") })
}

fn warning_line(message: Str) -> Text { "{report.signed(message)}\n" }

spec fn is_written(message: Str) -> Bool {
  any Stderr.write(line) returned :done { line == warning_line(message).bytes }
}

// Unlike `warn`, this fails if the messages can't be written, and it escapes nothing.
fn warn_or_fail(messages: [Text]) {
  claim if succeeds {
    every message in messages { is_written(message) }
  }

  for message in messages {
    if Stderr.write(warning_line(message)) is :failed(reason) {
      fail io.Error { path: "standard error", reason }
    }
  }
}

type Reporter {}

Reporter is Listener {
  fn surveyed(self, cause: Cause, survey: Survey) {
    // A lost edition or a blank slot is only passed over once its report has been written.
    claim if succeeds and survey.lost_editions.size + survey.blank.size > 0 {
      if cause is :requested {
        any print_lines(lines) returned _ { lines == report.survey_lines(survey) }
      } else {
        any warn_or_fail(notes) returned _ { report.survey_notice(cause, survey) == :notes(notes) }
      }
    }

    match report.survey_notice(cause, survey) {
      :answer(lines) => print_lines(lines)
      :notes(notes) => warn_or_fail(notes) catch e {
        if survey.has_news() { fail e }
      }
      :silence => {}
    }
  }

  fn replacing(self, name: Name, replaced: Edition) {
    claim if succeeds { is_written(report.replaced_text(name, replaced)) }

    warn_or_fail([report.replaced_text(name, replaced)])
  }
}

fn put(folder: cli.File, name: NewName, file: cli.File?, options: PutOptions) -> u8 {
  claim before Store.put(mode: asked) {
    (asked is :forced) == options.force
      and (asked is :from_stdin) == (file is none and not options.force)
  }

  mode: EditMode = if options.force {
    :forced
  } else if file is none {
    :from_stdin
  } else {
    :from_file
  }

  // All the input is read before the store is locked, since it may come from this store.
  content = io.reader_or_stdin(file?.path()).read_all()
  edition = with_store(folder, store => store.put(name, content, mode))
  print_lines([report.put_line(name, edition)])
  0
}

spec fn has_gap(document: Document) -> Bool {
  any piece in document.pieces { piece is :gap(_) }
}

spec fn is_gap_warned_of(name: Name, edition: Edition, gap: Gap) -> Bool {
  any warn(message) returned _ { message == report.missing_pages_line(name, edition, gap) }
}

fn get(folder: cli.File, name: Name, options: GetOptions) -> u8 {
  claim if not options.older { Store.get_older never called }

  // Salvage leaves the store just as it was, since only a plain get may write.
  claim if options.older { Store.get never called }
  claim never uses io.File.write_at except [Store.get]
  claim never uses io.File.resize except [Store.get]
  claim never uses Disk.truncate_and_reopen except [Store.get]
  claim never uses io.save except [Store.get]

  document =
    with_store(folder, store => if options.older { store.get_older(name) } else { store.get(name) })
  if options.older { warn(report.older_text(name, document.edition)) }

  print_document(name, document, options)
}

fn print_document(name: Name, document: Document, options: GetOptions) -> u8 {
  claim if succeeds {
    result == if has_gap(document) { 4 } else { 0 }
  }

  claim every piece in document.pieces {
    if piece is :gap(gap) { is_gap_warned_of(name, document.edition, gap) }
  }

  // Text that has a gap can't be taken for the whole document.
  claim if has_gap(document) and not options.partial { io.with_stdout never called }

  Document { edition, pieces } = document
  gaps = pieces.filter_map(piece => if piece is :gap(gap) { gap } else { none })
  for at, gap in gaps {
    invariant every done in gaps[..at] { is_gap_warned_of(name, edition, done) }

    warn(report.missing_pages_line(name, edition, gap))
  }

  if not gaps.is_empty() and not options.partial {
    warn(report.withheld_text(options.older))
    return text_is_missing
  }

  io.with_stdout(
    add => for piece in pieces {
      match piece {
        :text(text) => add(text)
        :gap(gap) => add(report.gap_marker(edition, gap))
      }
    }
  )

  if gaps.is_empty() { 0 } else { text_is_missing }
}

fn scavenge_exit_code(survey: Survey, saving: Saving) -> u8 {
  claim (result == 3) == (saving is :unsaved)
  claim (result == 4) == (saving is :saved and survey.has_lost_text())
  claim result == 0 or 3 <= result <= 5

  // A slot with no label may have held anything, so the store doesn't pass.
  claim (result == 0)
    == (saving is :saved
      and not survey.has_lost_text()
      and survey.unreadable.size + survey.blank.size == 0)

  if saving is :unsaved { return file_failure }
  if survey.has_lost_text() { return text_is_missing }
  if survey.unreadable.is_empty() and survey.blank.is_empty() { 0 } else { label_is_missing }
}

type ClearChoice = skip | refuse | clear

// What comes after a scavenge. If the directory wasn't saved, that warning is all that's needed.
table clear_choice(is_asked_for: Bool, has_lost_text: Bool, saving: Saving) -> ClearChoice {
  false | _     | _        => :skip
  true  | true  | _        => :refuse
  true  | false | :unsaved => :skip
  true  | false | :saved   => :clear
}

fn refuse_to_clear(take store: Store) {
  saving = store.saving()
  close(store)
  warn(report.refusal_to_clear)
  if saving is :saved { print_lines([report.cleared_line(0)]) }
}

fn clear_slots(take store: Store, survey: Survey) -> Saving {
  proved require not survey.has_lost_text()

  clearing = store.clear(survey)
  saving = store.saving()
  close(store)
  for slot in clearing.uncleared.keys().sorted() {
    warn(report.uncleared_text(slot, clearing.uncleared[slot]))
  }

  if saving is :saved { print_lines([report.cleared_line(clearing.count)]) }
  saving
}

fn scavenge(folder: cli.File, options: ScavengeOptions) -> u8 {
  claim if succeeds { result == 3 or io.save returned _ }
  claim if succeeds {
    last Store.scavenge_or_go_on(scavenged) returned survey
      and result
        == if clear_slots returned :unsaved {
          3
        } else {
          scavenge_exit_code(survey, scavenged.saving())
        }
  }

  // Slots are only cleared on request, by a scavenge that lists them and finds no text missing.
  claim if not options.clear { clear_slots never called }
  claim before Volume.clear(_, slot, _) {
    options.clear
      and last Store.scavenge_or_go_on(scavenged) returned survey
      and scavenged.saving() is :saved
      and survey.lost_editions.size == 0
      and (every _, entry in survey.documents { entry.has_all_text() })
      and survey.unreadable.has(slot)
  }

  // The Reporter prints the report, before anything is repaired or cleared.
  var store = Store.open(folder.path())
  survey = store.scavenge_or_go_on(:requested)
  saving = store.saving()
  match clear_choice(options.clear, survey.has_lost_text(), saving) {
    :skip => close(store)
    :refuse => refuse_to_clear(store)
    :clear => if clear_slots(store, survey) is :unsaved { return file_failure }
  }

  code = scavenge_exit_code(survey, saving)
  if code == label_is_missing { warn(report.label_warning) }
  code
}

fn print_steps(steps: [Step]) { print_lines(steps.map(step => report.step_line(step))) }

fn copy_exit_code(outcome: Outcome, gaps: [Text]) -> u8 {
  if outcome.unsaved_reason is not none { return file_failure }
  if not gaps.is_empty() { return text_is_missing }
  if outcome.is_source_labeled { 0 } else { label_is_missing }
}

// Only warnings are printed until both stores are closed, so that a slow reader of the other lines
// doesn't hold them.
fn copy_store(from: cli.File, to: cli.File, options: CopyOptions) -> u8 {
  claim before backup.run(is_dry_run: is_dry_run) { is_dry_run == options.dry_run }
  claim if succeeds {
    last backup.run returned outcome
      and result
        == if outcome.unsaved_reason is not none {
          3
        } else if not outcome.has_all_text() {
          4
        } else if outcome.is_source_labeled {
          0
        } else {
          5
        }
  }

  var done = List<Step>()
  outcome = backup.run(from.path(), to.path(), options.dry_run, edit done) catch e {
    print_steps(done)
    fail e
  }

  print_steps(done)
  gaps = report.copy_loss_lines(outcome)
  print_lines(gaps)
  print_lines([report.changed_line(done)])
  if outcome.unsaved_reason is some(reason) { warn(report.unsaved_text(reason)) }
  code = copy_exit_code(outcome, gaps)
  if code == label_is_missing { warn(report.label_warning) }
  code
}

fn run(command: Command) -> u8 {
  claim before Volume.clear { command is :scavenge(_, options) and options.clear }

  match command {
    :init(folder) => close(Store.create(folder.path()))
    :put(folder, name, file, options) => return put(folder, name, file, options)
    :get(folder, name, options) => return get(folder, name, options)
    :list(folder) => {
      entries = with_store(folder, store => store.list())
      print_lines(entries.map(((name, entry)) => report.list_line(name, entry)))
    }
    :remove(folder, name) => with_store(folder, store => store.remove(name))
    :scavenge(folder, options) => return scavenge(folder, options)
    :copy(from, to, options) => return copy_store(from, to, options)
    :labels(folder) => {
      readings = Volume.open(store.pages_in(folder.path())).scan()
      io.with_stdout(add => for slot, reading in readings { add(report.label_row(slot, reading)) })
    }
  }

  0
}

fn report_file_failure(reason: Str) -> u8 {
  io.report(file_failure, system.unquoted_line(report.signed(reason)))
}

fn main() -> u8 {
  // A command that fails never exits with 0.
  claim result != 0 or run never failed

  command = cli.read<Command>(report.program_name) catch e { return cli.report(e) }
  with Listener = Reporter {} { run(command) } catch failure {
    match failure {
      NoSuchDocument(missing) => {
        warn(report.no_document_text(missing.name))
        no_such_document
      }
      NoOlderEdition(missing) => {
        warn(report.no_older_text(missing.name))
        no_such_document
      }
      RefusedPut(refused) => {
        warn(report.refusal_text(refused))
        put_is_refused
      }
      SameStore(_) => {
        warn(report.same_store_text)
        stores_are_one
      }
      WrongHint(wrong) => report_file_failure("{wrong}")
      io.Error(error) => report_file_failure("{error}")
    }
  }
}
