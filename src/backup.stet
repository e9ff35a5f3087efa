// Copies one store, the source, into another, the target.
import io
import system { Disk }
import ./label { Edition, Name }
import ./listener { Listener }
import ./plan { Step }
import ./scavenger { Survey }
import ./settle { Documents }
import ./store { Store }
import ./volume { Volume }

pub data SameStore {}

pub data Outcome {
  // What stands in the target.
  documents: Documents,
  // Editions that the target's directory had, and that are still newer than those that stand.
  lost_editions: List<(Name, Edition)>,
  is_source_labeled: Bool,
  unsaved_reason: Text?,
}

pub spec fn Outcome.has_all_text(self) -> Bool {
  @lost_editions.size == 0 and every _, entry in @documents { entry.has_all_text() }
}

fn pages_stat(folder: Path) -> io.Stat {
  pages = store.pages_in(folder)
  io.stat(pages) else fail io.error(pages, :missing)
}

// Every copy locks two stores in the same order, so that copies in opposite directions can't each
// hold one and wait for the other.
fn open_both(from: Path, to: Path) -> (Store, Store) {
  (theirs, ours) = (pages_stat(from), pages_stat(to))
  if theirs.is_same_file(ours) { fail SameStore {} }
  if (theirs.inode, theirs.device) < (ours.inode, ours.device) {
    source = Store.open_to_read(from)
    return (source, Store.open(to))
  }

  target = Store.open(to)
  (Store.open_to_read(from), target)
}

// `lost` has the editions that the target's scavenges found to be lost, which the copy may have
// brought back.
fn Outcome.new(
  offered: Survey,
  documents: Documents,
  lost: [(Name, Edition)],
  unsaved_reason: Text?,
) -> Outcome {
  Outcome {
    documents,
    lost_editions: lost.filter(((name, edition)) => edition.outranks(documents[name].edition)),
    is_source_labeled: offered.unreadable.is_empty() and offered.blank.is_empty(),
    unsaved_reason,
  }
}

// `done` gets each step as it's finished, so that the caller can report it even if the copy fails.
pub fn run(from: Path, to: Path, is_dry_run: Bool, edit done: List<Step>) -> Outcome {
  // Only the target is opened for writing.
  claim before Store.open(folder) { folder == to }
  claim never uses io.open_to_write except [Store.open]

  claim if is_dry_run {
    io.File.write_at never called
      and io.File.resize never called
      and Disk.truncate_and_reopen never called
      and io.save never called
  }

  // A copy that succeeds has synced the target, even with nothing to do, and after its last write.
  claim if succeeds and not is_dry_run {
    io.File.sync returned _ and after Volume.overwrite returned _ { io.File.sync returned _ }
  }

  (source, opened) = open_both(from, to)
  var target = opened
  target.check_writable()

  // Every step goes by this one time, so that a later one can't free what an earlier one kept.
  now = Clock.now()
  (offered, before) = (source.survey(now), target.survey(now))

  // The source never changes, so its next survey will find all of this again.
  Listener.surveyed(:before_copy("{from}"), offered) catch _ {}

  planned = plan.steps(offered.documents, before.documents, now)
  if is_dry_run {
    Listener.surveyed(:before_copy("{to}"), before)
    for step in planned {
      if step.action is :bring(some(replaced)) { Listener.replacing(step.name, replaced) }
    }

    done = planned
    foreseen = plan.foresee(offered.documents, before.documents, planned)
    return Outcome(offered, foreseen, before.lost_editions, unsaved_reason: none)
  }

  // This finishes or undoes a copy that was cut short, and puts all that stands on the disk.
  target.repair_or_fail(:before_copy("{to}"), before)
  for step in planned {
    if not step.is_change() {
      done.push(step)
      continue
    }

    // A page may have failed since the plan was made, so the step goes by those that arrived.
    arrived = target.receive(source, step.name, offered.documents[step.name], now)
    if plan.step_for(step.name, arrived, before.documents, now) is some(taken) { done.push(taken) }
  }

  if not planned.any(step => step.is_change()) {
    return Outcome(offered, before.documents, before.lost_editions, target.unsaved_reason)
  }

  // A second scavenge checks what was written, and frees the damaged and older pages of documents
  // that are now whole. Otherwise the next copy would have that to do.
  after = target.survey(now)
  target.repair_or_fail(:after_copy("{to}"), after)
  lost = before.lost_editions + after.lost_editions
  Outcome(offered, after.documents, lost, target.unsaved_reason)
}
