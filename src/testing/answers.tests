// What the commands answer, in the words that several files of tests expect.
import server/scenarios { CommandResult }

pub fn printed(stdout: Text) -> CommandResult { CommandResult { stdout } }

pub fn refused(exit_code: Int, message: Str) -> CommandResult {
  CommandResult { exit_code, stderr: "sexton: {message}\n" }
}

// The answer of a scavenge that lists a slot with no label, and finds no text missing.
pub fn warned(stdout: Text) -> CommandResult {
  CommandResult { exit_code: 5, stdout, stderr: notes([loss_warning]) }
}

pub fn notes(lines: [Str]) -> Text { lines.map(line => "sexton: {line}\n").join("") }

pub const gap_advice =
  "nothing was printed; --partial prints what's left, and --older an older edition, if one is left"

pub const loss_warning = "some slots have no label, so a document may be lost with no name left"

pub const refusal_to_clear = "nothing was cleared, as text is missing"

pub fn unread_note(slot: Size) -> Text {
  "slot {slot} wasn't cleared, as the drive can't read it, and it may still hold a page"
}

pub fn replaced_note(title: Str) -> Text {
  "{title}, is replaced, but its text stays for get --older"
}

// Reads a line such as "blank: slot 1, slots 4-6" back into its slots.
pub fn listed_slots(output: Str, heading: Str) -> List<Int> {
  var slots = List<Int>()
  for line in output.lines() {
    runs = line.strip_prefix("{heading}: ") else continue
    for run in runs.split(',') {
      ends = run.words().list()[1].split('-').filter_map(end => end.to_int())
      for slot in ends[0]..=ends[ends.size - 1] { slots.push(slot) }
    }
  }

  slots
}
