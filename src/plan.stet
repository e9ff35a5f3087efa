// A copy's decisions: given the editions that stand in two stores, what happens to each document.
// An entry that's called `theirs` is FROM's, and one that's called `ours` is TO's.
import ./entry { Entry }
import ./label { Edition, Name }
import ./salvage
import ./settle { Documents }

pub type Action =
  // FROM's edition comes to stand. `left_for_older` is TO's, if its text stays.
  | bring(left_for_older: Edition?)
  | fill(pages: Size)
  | keep_newer

// `edition` is the one that stands in TO afterward.
pub data Step { name: Name, edition: Edition, action: Action }

pub fn Step.is_change(self) -> Bool { @action is not :keep_newer }

// The target has nothing to gain from `theirs`: it has all of that text, or an edition that's no
// older.
spec fn is_up_to_date(target: Documents, name: Name, theirs: Entry) -> Bool {
  target.get(name) is some(ours)
    and if ours.edition == theirs.edition {
      every position, _ in theirs.slots { position == 0 or ours.slots.has(position) }
    } else {
      not theirs.edition.is_later_than(ours.edition)
    }
}

pub spec fn would_go_back(target: Documents, name: Name, theirs: Entry) -> Bool {
  target.get(name) is some(ours) and ours.edition.is_later_than(theirs.edition)
}

// Returns none if there's nothing to do or to say.
pub fn step_for(name: Name, theirs: Entry, target: Documents, now: Moment) -> Step? {
  claim if result is some(step) { step.name == name }
  claim if result is some(step) and step.is_change() {
    not would_go_back(target, name, theirs)
  } else {
    is_up_to_date(target, name, theirs)
  }

  edition = theirs.edition
  ours = target.get(name) else return Step { name, edition, action: :bring(none) }
  if ours.edition == edition {
    pages = ours.fillable_from(theirs).size
    return if pages == 0 { none } else { Step { name, edition, action: :fill(pages) } }
  }

  if ours.edition.outranks(edition) {
    return Step { name, edition: ours.edition, action: :keep_newer }
  }

  keeps_text = salvage.keeps_text(theirs, ours.edition, now)
  Step { name, edition, action: :bring(if keeps_text { ours.edition } else { none }) }
}

// Returns the steps in the order of their names.
pub fn steps(source: Documents, target: Documents, now: Moment) -> List<Step> {
  // No document goes back to an older edition.
  claim every step in result {
    source.get(step.name) is some(theirs)
      and not (step.is_change() and would_go_back(target, step.name, theirs))
  }

  // No newer edition is passed over, and no page that could fill a gap.
  claim every name, theirs in source {
    is_up_to_date(target, name, theirs)
      or any step in result { step.name == name and step.is_change() }
  }

  source.keys().sorted().filter_map(name => step_for(name, source[name], target, now))
}

// Returns what would stand in the target after these steps, for a dry run. Its editions and gaps
// are right, but a page that's yet to be copied is listed at its slot in the source.
pub fn foresee(source: Documents, take target: Documents, planned: [Step]) -> Documents {
  for step in planned {
    theirs = source[step.name]
    match step.action {
      :bring(_) => target[step.name] = theirs
      :fill(_) => {
        edit ours = target[step.name]
        for position in ours.fillable_from(theirs) { ours.place(position, theirs.slots[position]) }
      }
      :keep_newer => {}
    }
  }

  target
}
