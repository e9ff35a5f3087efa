// What a store has lost, in the order that the reports of a scavenge and a copy list it.
import ./entry { Entry, Gap }
import ./label { Edition, Name, cover }
import ./settle { Documents }

// What one `gap:` line is about.
pub type Loss = cover(Name, Edition) | pages(Name, Edition, Gap) | whole_edition(Name, Edition)

pub fn Loss.is_text(self) -> Bool { self is not :cover(_, _) }

spec fn has_gaps_of(losses: [Loss], name: Name, entry: Entry) -> Bool {
  every gap in entry.gaps() { losses.has(:pages(name, entry.edition, gap)) }
}

spec fn has_text_loss(losses: [Loss]) -> Bool {
  any loss in losses { loss.is_text() }
}

fn losses_of(name: Name, entry: Entry) -> List<Loss> {
  claim has_gaps_of(result, name, entry) and has_text_loss(result) == not entry.has_all_text()

  var losses = List<Loss>()
  if not entry.slots.has(cover) { losses.push(:cover(name, entry.edition)) }
  losses + entry.gaps().map(gap => Loss.pages(name, entry.edition, gap))
}

// Returns each document's losses in the order of their names, and then the lost editions.
pub fn all_losses(documents: Documents, lost_editions: [(Name, Edition)]) -> List<Loss> {
  claim every name, entry in documents { has_gaps_of(result, name, entry) }
  claim every lost in lost_editions { result.has(:whole_edition(lost.0, lost.1)) }
  claim has_text_loss(result)
    == (lost_editions.size > 0 or any _, entry in documents { not entry.has_all_text() })

  var losses = List<Loss>()
  names = documents.keys().sorted()
  for at, name in names {
    invariant every done in names[..at] { has_gaps_of(losses, done, documents[done]) }
    invariant has_text_loss(losses)
      == any done in names[..at] { not documents[done].has_all_text() }

    losses.append(losses_of(name, documents[name]))
  }

  losses + lost_editions.map(((name, edition)) => Loss.whole_edition(name, edition))
}
