// Copies one store, the source, into another, the target.
import io
import ./label { Edition, Name }
import ./plan { Step }
import ./scavenger { Survey }
import ./settle { Documents }
import ./store { Store }

pub data SameStore {}

// What a copy found in each store before it began, and the steps that it has finished. The caller
// reports these even if the copy fails.
pub data Progress { source: Survey? = none, target: Survey? = none, done: List<Step> = [] }

pub data Outcome {
  // What stands in the target.
  documents: Documents,
  // Editions that the target's directory had, and that are still newer than those that stand.
  lost_editions: List<(Name, Edition)>,
  is_source_labeled: Bool,
  unsaved_reason: Text?,
}

fn pages_stat(folder: Path) -> io.Stat {
  pages = store.pages_in(folder)
  io.stat(pages) else fail io.error(pages, :missing)
}

// Every copy locks two stores in the same order, so that copies in opposite directions can't each
// hold one and wait for the other.
fn open_both(from: Path, to: Path) -> (Store, Store) {
  (theirs, ours) = (pages_stat(from), pages_stat(to))
  if theirs.is_same_file(ours) { fail SameStore {} }
  if (theirs.inode, theirs.device) < (ours.inode, ours.device) {
    source = Store.open_to_read(from)
    return (source, Store.open(to))
  }

  target = Store.open(to)
  (Store.open_to_read(from), target)
}

fn still_lost(lost: [(Name, Edition)], documents: Documents) -> List<(Name, Edition)> {
  lost.filter(((name, edition)) => edition.outranks(documents[name].edition))
}

pub fn run(from: Path, to: Path, edit progress: Progress) -> Outcome {
  (source, opened) = open_both(from, to)
  var target = opened
  target.check_writable()
  (offered, before) = (source.inspect(), target.inspect())
  progress.source = offered
  progress.target = before

  // This finishes or undoes a copy that was cut short, and puts all that stands on the disk.
  target.repair(before)
  for step in plan.steps(offered.documents, before.documents) {
    if step.is_change() {
      target.receive(source, step.name, offered.documents[step.name])
    }

    progress.done.push(step)
  }

  // A second scavenge checks what was written, and frees the damaged and older pages of documents
  // that are now whole. Otherwise the next copy would have that to do.
  var documents = before.documents, lost = before.lost_editions
  if progress.done.any(step => step.is_change()) {
    after = target.inspect()
    target.repair(after)
    documents = after.documents
    lost.extend(after.lost_editions)
  }

  Outcome {
    documents,
    lost_editions: still_lost(lost, documents),
    is_source_labeled: offered.unreadable.is_empty() and offered.blank.is_empty(),
    unsaved_reason: target.unsaved_reason,
  }
}
