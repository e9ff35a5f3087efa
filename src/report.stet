// The words that the commands print. Only --help has its own, beside the options in main.stet.
import system
import ./backup { Outcome }
import ./entry { Entry, Gap }
import ./label { Edition, Label, Name, body_size, cover }
import ./listener { Cause }
import ./losses { Loss, all_losses }
import ./page { Reading }
import ./plan { Step }
import ./scavenger { Survey }
import ./settle { Documents }
import ./store { Obstacle, RefusedPut }
import ./volume { Slot }

// For every command

pub const program_name = "sexton"

// Every message on standard error is signed in this way.
pub fn signed(message: Str) -> Text { "{program_name}: {message}" }

// A name may have a line break, an escape code or bytes that aren't UTF-8. Each byte of those is
// written as in `\xFC`.
fn shown(name: Name) -> Text {
  var text = ""
  for char in name.chars {
    if not char.is_unsafe_to_print() {
      text.push_char(char)
      continue
    }

    for byte in system.raw_name_bytes("{char}") { text.add("\\x{byte.hex(2).upper_ascii()}") }
  }

  text
}

fn title(name: Name, edition: Edition) -> Text { "{shown(name)}, edition {edition.number}" }

fn span(noun: Str, first: Int, last: Int) -> Text {
  if first == last { "{noun} {first}" } else { "{noun}s {first}-{last}" }
}

pub fn unsaved_text(reason: Str) -> Text { "the directory wasn't saved: {reason}" }

pub const label_warning = "some slots have no label, so a document may be lost with no name left"

// For put, get, remove and list

pub fn put_line(name: Name, edition: Edition) -> Text {
  "{shown(name)} is at edition {edition.number}"
}

pub fn refusal_text(refused: RefusedPut) -> Text {
  name = shown(refused.name)
  match refused.reason {
    :would_empty => "{name} has text, and the new content is empty; --force empties it"
    :missing_text =>
      "{name} is missing text, so standard input may not replace it; name a file, or use --force"
  }
}

pub fn no_document_text(name: Name) -> Text { "no document is named {shown(name)}" }

pub fn no_older_text(name: Name) -> Text { "no older edition of {shown(name)} is in the store" }

pub fn older_text(name: Name, edition: Edition) -> Text {
  "reading an older edition: {title(name, edition)}"
}

// What's said in place of a document that has a gap.
pub fn withheld_text(is_older: Bool) -> Text {
  or_older = if is_older { "" } else { ", and --older an older edition, if one is left" }
  "nothing was printed; --partial prints what's left{or_older}"
}

pub fn list_line(name: Name, entry: Entry) -> Text {
  missing = entry.gaps().sum(gap => gap.last - gap.first + 1)
  state = if missing == 0 { "whole" } else { "{missing.with_noun("page", "pages")} missing" }
  "{shown(name)}\tedition {entry.edition.number}\t{entry.edition.size.with_noun("byte", "bytes")}\t{state}"
}

// Gaps

// Pages and bytes both count from 1.
fn extent(edition: Edition, gap: Gap) -> Text {
  bytes = span("byte", (gap.first - 1) * body_size + 1, min(gap.last * body_size, edition.size))
  "{span("page", gap.first, gap.last)}, {bytes}"
}

// What stands in a partial document where text is missing.
pub fn gap_marker(edition: Edition, gap: Gap) -> Text { "[gap: {extent(edition, gap)}]" }

pub fn missing_pages_line(name: Name, edition: Edition, gap: Gap) -> Text {
  "gap: {title(name, edition)}, {extent(edition, gap)}"
}

fn lost_edition_line(documents: Documents, name: Name, edition: Edition) -> Text {
  standing = documents[name].edition.number
  "gap: {title(name, edition)}, all of it, so edition {standing} stands"
}

fn loss_line(loss: Loss, documents: Documents) -> Text {
  match loss {
    :cover(name, edition) => "gap: {title(name, edition)}, the cover, which has no text"
    :pages(name, edition, gap) => missing_pages_line(name, edition, gap)
    :whole_edition(name, edition) => lost_edition_line(documents, name, edition)
  }
}

spec fn lists_gaps(lines: [Text], name: Name, entry: Entry) -> Bool {
  every gap in entry.gaps() { lines.has(missing_pages_line(name, entry.edition, gap)) }
}

// A scavenge's report

pub fn survey_lines(survey: Survey) -> List<Text> {
  claim every name, entry in survey.documents { lists_gaps(result, name, entry) }
  claim every lost in survey.lost_editions {
    result.has(lost_edition_line(survey.documents, lost.0, lost.1))
  }

  claim lists_unlabeled_slots(result, survey)

  [count_line(survey)] + finding_lines(survey)
}

fn count_line(survey: Survey) -> Text {
  pages = survey.slot_count.with_noun("page", "pages")
  count = survey.documents.count((_, entry) => not entry.edition.is_removal)
  "read {pages} and found {count.with_noun("document", "documents")}"
}

fn finding_lines(survey: Survey) -> List<Text> {
  losses = all_losses(survey.documents, survey.lost_editions)
  losses.map(loss => loss_line(loss, survey.documents)) + slot_findings(survey)
}

spec fn lists_unlabeled_slots(lines: [Text], survey: Survey) -> Bool {
  (survey.unreadable.is_empty() or lines.has(headed_slots("unreadable", survey.unreadable)))
    and (survey.blank.is_empty() or lines.has(headed_slots("blank", survey.blank)))
}

fn slot_findings(survey: Survey) -> List<Text> {
  claim lists_unlabeled_slots(result, survey)

  var lines = List<Text>()
  if not survey.unreadable.is_empty() { lines.push(headed_slots("unreadable", survey.unreadable)) }
  if not survey.blank.is_empty() { lines.push(headed_slots("blank", survey.blank)) }
  if not survey.unsettled.is_empty() {
    lines.push(headed_slots("labels to mend", survey.unsettled.map(hint => hint.slot)))
  }

  if not survey.salvageable.is_empty() {
    lines.push(headed_slots("replaced while unreadable, and kept", survey.salvageable))
  }

  if not survey.leftovers.is_empty() {
    lines.push(headed_slots("leftovers to free", survey.leftovers.map(hint => hint.slot)))
  }

  lines
}

fn headed_slots(heading: Str, slots: [Slot]) -> Text { "{heading}: {slot_runs(slots)}" }

// Joins neighbors into runs, as in "slot 1, slots 4-6".
fn slot_runs(slots: [Slot]) -> Text {
  var runs = List<Text>(), start = 0
  for at, slot in slots {
    if slots.get(at + 1) == slot + 1 { continue }
    runs.push(span("slot", slots[start], slot))
    start = at + 1
  }

  runs.join(", ")
}

// What's said of a survey. An answer is for standard output, and notes are for standard error.
pub type Notice = answer(List<Text>) | notes(List<Text>) | silence

pub fn survey_notice(cause: Cause, survey: Survey) -> Notice {
  if not is_worth_telling(cause, survey) { return :silence }

  match cause {
    :requested => :answer(survey_lines(survey))
    :new_store => scavenge_notes("the store is new", survey)
    :no_directory => scavenge_notes("the directory was missing or damaged", survey)
    :stale_directory => scavenge_notes("the directory didn't match the pages", survey)
    :wrong_hint(slot) => scavenge_notes("slot {slot} didn't hold what the directory said", survey)
    :before_copy(folder) => copy_notes(folder, "before", survey)
    :after_copy(folder) => copy_notes(folder, "after", survey)
  }
}

// A scavenge that only rounds off a command's own work is quiet, unless it has news.
fn is_worth_telling(cause: Cause, survey: Survey) -> Bool {
  is_routine = cause is :new_store | :after_copy(_)
  not is_routine or survey.has_news()
}

fn scavenge_notes(reason: Str, survey: Survey) -> Notice {
  :notes(["scavenging, as {reason}"] + survey_lines(survey))
}

fn copy_notes(folder: Str, when: Str, survey: Survey) -> Notice {
  heading = "in {system.unquoted_line(folder)}, {when} the copy"
  :notes(finding_lines(survey).map(line => "{heading}: {line}"))
}

// For --clear

pub fn cleared_line(count: Size) -> Text { "cleared {count.with_noun("slot", "slots")}" }

pub const refusal_to_clear = "nothing was cleared, as text is missing"

pub fn uncleared_text(slot: Slot, obstacle: Obstacle) -> Text {
  reason = match obstacle {
    :failed_read => "the drive can't read it, and it may still hold a page"
    :names(place) =>
      "one of its two labels names {title(place.name, place.edition)}, which may be lost"
  }

  "slot {slot} wasn't cleared, as {reason}"
}

// For copy

pub const same_store_text = "FROM and TO are the same store"

pub fn replaced_text(name: Name, replaced: Edition) -> Text {
  "{title(name, replaced)}, is replaced, but its text stays for get --older"
}

pub fn step_line(step: Step) -> Text {
  edition = "edition {step.edition.number}"
  deed = match step.action {
    :bring(_) if step.edition.is_removal => "removed at {edition}"
    :bring(_) => "copied {edition}"
    :fill(pages) => "filled {pages.with_noun("page", "pages")} of {edition}"
    :keep_newer => "kept newer {edition}"
  }

  "{shown(step.name)}: {deed}"
}

// The lines of a scavenge's report that are about text, for the target of a copy.
pub fn copy_loss_lines(outcome: Outcome) -> List<Text> {
  claim every name, entry in outcome.documents { lists_gaps(result, name, entry) }
  claim result.is_empty() == outcome.has_all_text()

  all_losses(outcome.documents, outcome.lost_editions)
    .filter(loss => loss.is_text())
    .map(loss => loss_line(loss, outcome.documents))
}

pub fn changed_line(steps: [Step]) -> Text {
  count = steps.count(step => step.is_change())
  "changed {count.with_noun("document", "documents")}"
}

// For labels

// This has its own line break, which saves copying it for each slot of a large store.
pub fn label_row(slot: Slot, reading: Reading) -> Text { "{slot}\t{reading_text(reading)}\n" }

fn reading_text(reading: Reading) -> Text {
  match reading {
    :blank => "blank"
    :unreadable => "unreadable"
    :labeled(found) => {
      var text = label_text(found.label)
      if not found.is_committed() { text.add(" (draft)") }
      if not found.is_intact { text.add(" (damaged)") }
      text
    }
  }
}

fn label_text(label: Label) -> Text {
  match label {
    :free => "free"
    :directory(_, _) => "directory"
    :document(place) => {
      part = if place.edition.is_removal {
        "removal"
      } else if place.position == cover {
        "cover"
      } else {
        "page {place.position} of {place.edition.last_position()}"
      }

      "{title(place.name, place.edition)}, {part}"
    }
  }
}
