// Reads every label, works out what the directory should say, and tidies the pages to match.
import ./directory { Directory }
import ./edits { Hint }
import ./entry { Entry }
import ./label { Edition, Label, Name, cover }
import ./page { Reading }
import ./salvage
import ./settle { Documents }
import ./volume { Slot, Volume }

// What the labels showed, before anything was repaired.
pub type Survey {
  pub readonly documents: Documents,
  pub readonly slot_count: Size,
  pub readonly checked_at: Moment,
  // Editions that the old directory had, and that are newer than any that the labels show.
  pub readonly lost_editions: List<(Name, Edition)>,
  pub readonly free: List<Slot> = [],
  pub readonly blank: List<Slot> = [],
  pub readonly unreadable: List<Slot> = [],
  pub readonly anchors: List<Hint> = [],
  // Pages that stand, but that don't yet say so on both labels.
  pub readonly unsettled: List<Hint> = [],
  // Abandoned drafts, and pages that lost to another claim.
  pub readonly leftovers: List<Hint> = [],
  // Pages that lost to another edition, but are kept for salvage.
  pub readonly salvageable: List<Slot> = [],
}
  claim every hint in @anchors { hint.label is :directory(_, _) }
  claim every hint in @unsettled { is_standing_edition(hint.label, @documents) }
  claim every hint in @leftovers { is_spare(hint.slot, hint.label, @documents) }
  claim every hint in @leftovers { not loses_to_future(hint.label, @documents, @checked_at) }

spec fn is_standing_edition(label: Label, documents: Documents) -> Bool {
  label is :document(place)
    and documents.get(place.name) is some(standing)
    and standing.edition == place.edition
}

// No text is lost with this page. It isn't one that stands, and either its document has all its
// text elsewhere, or its edition outranks the one that stands, and so was never committed.
spec fn is_spare(slot: Int, label: Label, documents: Documents) -> Bool {
  if label is :document(place) and documents.get(place.name) is some(standing) {
    standing.slots.get(place.position) != slot
      and (standing.has_all_text() or place.edition.outranks(standing.edition))
  }
}

// The page has text that lost to an edition whose date is still to come.
spec fn loses_to_future(label: Label, documents: Documents, now: Moment) -> Bool {
  label is :document(place)
    and not place.edition.is_removal
    and documents.get(place.name) is some(standing)
    and standing.edition.outranks(place.edition)
    and standing.edition.made_at > now
}

fn lost_editions(documents: Documents, remembered: Documents) -> List<(Name, Edition)> {
  remembered.filter_map((name, known) => {
    if known.edition.outranks(documents[name].edition) { (name, known.edition) } else { none }
  })
}

pub fn Survey.new(readings: [Reading], remembered: Documents, now: Moment) -> Survey {
  claim identical(result.documents, settle.settle(readings, remembered))
  claim result.checked_at == now

  // A slot with no label to believe is always listed.
  claim every slot, reading in readings {
    (if reading is :unreadable { result.unreadable.has(slot) })
      and if reading is :blank { result.blank.has(slot) }
  }

  // So is every edition that the old directory had, if an older one now stands.
  claim every name, known in remembered {
    if known.edition.outranks(result.documents[name].edition) {
      result.lost_editions.has((name, known.edition))
    }
  }

  // A committed page is only given up for a whole edition that's at least as new, by both its
  // time and its number.
  claim every hint in result.leftovers {
    readings.get(hint.slot) is some(:labeled(found))
      and found.label == hint.label
      and if found.is_committed() and found.label is :document(place) {
        result.documents.get(place.name) is some(standing)
          and standing.has_all_text()
          and standing.edition.made_at >= place.edition.made_at
          and standing.edition.number >= place.edition.number
      }
  }

  documents = settle.settle(readings, remembered)
  lost = lost_editions(documents, remembered)
  var survey = Survey { documents, slot_count: readings.size, checked_at: now, lost_editions: lost }
  for slot, reading in readings {
    // The prover can find this itself, but an edit to sort_page can put it out of reach.
    invariant identical(survey.documents, settle.settle(readings, remembered))

    match reading {
      :blank => survey.blank.push(slot)
      :unreadable => survey.unreadable.push(slot)
      :labeled(found) => survey.sort_page(slot, found)
    }
  }

  survey
}

fn Survey.sort_page(edit self, slot: Slot, found: page.Page) {
  proved require if found.label is :document(place) and @documents.get(place.name) is some(entry) {
    entry.slots.get(place.position) != slot or entry.edition == place.edition
  }

  hint = Hint { slot, label: found.label }
  match found.label {
    :free => @free.push(slot)
    :directory(_, _) => @anchors.push(hint)
    :document(place) if settle.is_leftover(place, slot, @documents, @checked_at) =>
      @leftovers.push(hint)
    :document(place) => {
      standing = @documents[place.name]
      stands = standing.slots.get(place.position) == slot
      if stands and found.stage is not :settled { @unsettled.push(hint) }
      if salvage.is_kept_for_salvage(place.edition, standing.edition, @checked_at) {
        @salvageable.push(slot)
      }
    }
  }
}

pub fn Survey.has_lost_text(self) -> Bool {
  claim result
    == (@lost_editions.size > 0 or any _, entry in @documents { not entry.has_all_text() })

  not @lost_editions.is_empty() or @documents.any((_, entry) => not entry.is_whole())
}

// Whether a repair would erase the only sign of something that was lost.
pub fn Survey.has_news(self) -> Bool { not @lost_editions.is_empty() or not @blank.is_empty() }

// Finishes or undoes any edit that was cut short, in the order that an edit itself follows.
// Returns the new directory, which has no anchor yet.
pub fn Survey.repair(self, edit volume: Volume) -> Directory {
  claim before Volume.release(_, slot, holder) { is_spare(slot, holder, @documents) }
  claim before Volume.cut_off(_, first, holders) {
    every at, holder in holders { is_spare(first + at, holder, @documents) }
  }

  // A wrong date costs no text.
  claim before Volume.release(holder: holder) {
    not loses_to_future(holder, @documents, @checked_at)
  }

  claim before Volume.cut_off(holders: holders) {
    every holder in holders { not loses_to_future(holder, @documents, @checked_at) }
  }

  // An abandoned draft is never marked as committed.
  claim before Volume.stamp(_, _, label) { is_standing_edition(label, @documents) }

  // All else that's written goes into vacant slots.
  claim never uses Volume.overwrite except [Volume.release, Volume.stamp, edits.write_draft]

  var directory = Directory { documents: @documents, free: @free, unreadable: @unreadable }
  var unsettled = copy @unsettled
  for name, entry in @documents {
    if entry.slots.has(cover) { continue }
    slot = edits.take_slots(volume, edit directory.free, 1)[0]
    label = entry.label_at(name, cover)
    edits.write_draft(edit volume, slot, label, "")
    directory.documents[name].place(cover, slot)
    unsettled.push(Hint { slot, label })
  }

  edits.commit_pages(edit volume, unsettled)
  blank = @blank.map(slot => Hint { slot, label: :free })
  edits.release_pages(edit volume, edit directory.free, @leftovers + @anchors + blank)
  directory
}
