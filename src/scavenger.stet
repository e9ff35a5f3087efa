// Reads every label, works out what the directory should say, and tidies the pages to match.
import ./directory { Directory }
import ./edits { Hint }
import ./entry { Entry }
import ./label { Edition, Name, cover }
import ./page { Reading }
import ./settle { Documents }
import ./volume { Slot, Volume }

// What the labels showed, before anything was repaired.
pub data Survey {
  documents: Documents,
  slot_count: Size,
  // Editions that the old directory had, and that are newer than any that the labels show.
  lost_editions: List<(Name, Edition)>,
  free: List<Slot> = [],
  blank: List<Slot> = [],
  unreadable: List<Slot> = [],
  anchors: List<Hint> = [],
  // Pages that stand, but that don't yet say so on both labels.
  unsettled: List<Hint> = [],
  // Abandoned drafts, and pages that lost to another claim.
  leftovers: List<Hint> = [],
}

fn lost_editions(documents: Documents, remembered: Documents) -> List<(Name, Edition)> {
  remembered.filter_map((name, known) => {
    if known.edition.number > documents[name].edition.number { (name, known.edition) } else { none }
  })
}

pub fn Survey.new(readings: [Reading], remembered: Documents) -> Survey {
  documents = settle.settle(readings, remembered)
  lost = lost_editions(documents, remembered)
  var survey = Survey { documents, slot_count: readings.size, lost_editions: lost }
  for slot, reading in readings {
    match reading {
      :blank => survey.blank.push(slot)
      :unreadable => survey.unreadable.push(slot)
      :labeled(found) => survey.sort_page(slot, found)
    }
  }

  survey
}

fn Survey.sort_page(edit self, slot: Slot, found: page.Page) {
  hint = Hint { slot, label: found.label }
  match found.label {
    :free => @free.push(slot)
    :directory(_, _) => @anchors.push(hint)
    :document(place) if settle.is_leftover(place, slot, @documents) => @leftovers.push(hint)
    :document(place) => {
      stands = @documents[place.name].slots.get(place.position) == slot
      if stands and found.stage is not :settled { @unsettled.push(hint) }
    }
  }
}

pub fn Survey.has_lost_text(self) -> Bool {
  claim result
    == (@lost_editions.size > 0 or any _, entry in @documents { not entry.has_all_text() })

  not @lost_editions.is_empty() or @documents.any((_, entry) => not entry.is_whole())
}

// Finishes or undoes any edit that was cut short, in the order that an edit itself follows.
// Returns the new directory, which has no anchor yet.
pub fn Survey.repair(self, edit volume: Volume) -> Directory {
  var directory = Directory { documents: @documents, free: @free, unreadable: @unreadable }
  var unsettled = copy @unsettled
  for name, entry in @documents {
    if entry.slots.has(cover) { continue }
    slot = edits.take_slots(volume, edit directory.free, 1)[0]
    label = entry.label_at(name, cover)
    edits.write_draft(edit volume, slot, label, "")
    directory.documents[name].place(cover, slot)
    unsettled.push(Hint { slot, label })
  }

  edits.commit_pages(edit volume, unsettled)
  blank = @blank.map(slot => Hint { slot, label: :free })
  edits.release_pages(edit volume, edit directory.free, @leftovers + @anchors + blank)
  directory
}
