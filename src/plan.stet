// A copy's decisions: given the editions that stand in two stores, what happens to each document.
// An entry that's called `theirs` is FROM's, and one that's called `ours` is TO's.
import ./edits
import ./entry { Entry }
import ./label { Edition, Name }
import ./settle { Documents }

pub type Action =
  | bring(kept: Edition?)  // FROM's edition comes to stand. `kept` is TO's, if its text stays.
  | fill(pages: Size)
  | keep_newer

// `edition` is the one that stands in TO afterward.
pub data Step { name: Name, edition: Edition, action: Action }

pub fn Step.is_change(self) -> Bool { @action is not :keep_newer }

// Returns none if there's nothing to do or to say.
fn step_for(name: Name, theirs: Entry, target: Documents) -> Step? {
  edition = theirs.edition
  ours = target.get(name) else return Step { name, edition, action: :bring(none) }
  if ours.edition == edition {
    pages = ours.fillable_from(theirs).size
    return if pages == 0 { none } else { Step { name, edition, action: :fill(pages) } }
  }

  if ours.edition.outranks(edition) {
    return Step { name, edition: ours.edition, action: :keep_newer }
  }

  keeps_text = not ours.edition.is_removal and not edits.frees(theirs, ours.edition)
  Step { name, edition, action: :bring(if keeps_text { ours.edition } else { none }) }
}

// Returns the steps in the order of their names.
pub fn steps(source: Documents, target: Documents) -> List<Step> {
  source.keys().sorted().filter_map(name => step_for(name, source[name], target))
}

// Returns what would stand in the target after these steps, for a dry run. Its editions and gaps
// are right, but a page that's yet to be copied is listed at its slot in the source.
pub fn foresee(source: Documents, take target: Documents, planned: [Step]) -> Documents {
  for step in planned {
    theirs = source[step.name]
    match step.action {
      :bring(_) => target[step.name] = theirs
      :fill(_) => {
        edit ours = target[step.name]
        for position in ours.fillable_from(theirs) { ours.place(position, theirs.slots[position]) }
      }
      :keep_newer => {}
    }
  }

  target
}
