// The scavenger's decisions: given every label, which edition of each document stands, which page
// holds each of its positions, and which pages can go.
import ./entry { Entry }
import ./label { Edition, Name, Place, Tag }
import ./page { Page, Reading }
import ./salvage
import ./volume { Slot }

pub type Documents = Map<Name, Entry>

// Returns the place that a committed page claims, even if its text is damaged. One such page
// shows that its edition was committed, since no label says so until all its pages are written, or
// in a copy, all that are left.
fn committed_place(reading: Reading) -> Place? {
  claim result == match reading {
    :labeled(Page { label: :document(place), stage: :needs(_) | :settled, .. }) => some(place)
    else => none
  }

  :labeled(found) = reading else return none
  :document(place) = found.label else return none
  if found.is_committed() { place } else { none }
}

// Returns the place that a page with undamaged text claims, even if it's still a draft.
fn intact_place(reading: Reading) -> Place? {
  :labeled(Page { label: :document(place), is_intact: true, .. }) = reading else return none
  place
}

fn newest_editions(readings: [Reading]) -> Map<Name, Edition> {
  claim every reading in readings {
    if committed_place(reading) is some(place) {
      result.get(place.name) is some(newest) and not place.edition.outranks(newest)
    }
  }

  claim every name, newest in result { is_committed_in(readings, name, newest) }

  var editions = Map<Name, Edition>()
  for reading in readings {
    place = committed_place(reading) else continue
    if editions.get(place.name) is some(known) and not place.edition.outranks(known) { continue }

    editions[place.name] = place.edition
  }

  editions
}

spec fn is_committed_in(readings: [Reading], name: Name, edition: Edition) -> Bool {
  any reading in readings {
    committed_place(reading) is some(place) and place.name == name and place.edition == edition
  }
}

spec fn has_committed_page(readings: [Reading], name: Name) -> Bool {
  any reading in readings {
    committed_place(reading) is some(place) and place.name == name
  }
}

// Each slot that an entry names holds an undamaged page of that document, edition and position.
spec fn names_only_right_pages(documents: Documents, readings: [Reading]) -> Bool {
  every name, standing in documents {
    every position, slot in standing.slots {
      slot < readings.size
        and intact_place(readings[slot]) is some(place)
        and place.name == name
        and place.edition == standing.edition
        and place.position == position
    }
  }
}

// No position is left empty if there's an undamaged page for it.
spec fn misses_no_page(documents: Documents, readings: [Reading]) -> Bool {
  every reading in readings {
    if intact_place(reading) is some(place) and documents.get(place.name) is some(standing) {
      standing.edition != place.edition or standing.slots.has(place.position)
    }
  }
}

spec fn has_no_label_left(known: Entry, readings: [Reading]) -> Bool {
  every _, slot in known.slots { slot < readings.size and readings[slot] is not :labeled(_) }
}

// Whether the directory names text in slots that have no label left to confirm or deny it. Pages
// that were restored from a backup deny it, by other labels or by ending sooner. An edition with no
// text is left out, since it would count as whole, and older pages would be freed on a hint's word.
fn is_lost_in_place(known: Entry, readings: [Reading]) -> Bool {
  claim result == (known.edition.size > 0 and has_no_label_left(known, readings))

  known.edition.size > 0
    and known.slots.all((_, slot) => readings.get(slot) is some(:unreadable | :blank))
}

// Returns an entry with no pages yet for each edition that stands.
fn standing_editions(newest: Map<Name, Edition>, remembered: Documents) -> Documents {
  claim every _, standing in result { standing.slots.is_empty() }
  claim every name: Name {
    edition_of(result, name)
      == if newest.has(name) { newest.get(name) } else { edition_of(remembered, name) }
  }

  var documents = Documents()
  for name, known in remembered { documents[name] = Entry(known.edition) }
  for name, edition in newest { documents[name] = Entry(edition) }
  documents
}

fn place_pages(edit documents: Documents, readings: [Reading]) {
  proved require every _, standing in documents { standing.slots.is_empty() }
  claim every name: Name {
    edition_of(documents, name) == edition_of(old documents, name)
  }

  claim names_only_right_pages(documents, readings) and misses_no_page(documents, readings)

  for slot, reading in readings {
    invariant every name: Name {
      edition_of(documents, name) == edition_of(old documents, name)
    }

    invariant names_only_right_pages(documents, readings)
    invariant misses_no_page(documents, readings[..slot])

    place = intact_place(reading) else continue
    edit standing = documents.get(place.name) else continue
    if standing.edition == place.edition { standing.place(place.position, slot) }
  }
}

spec fn edition_of(documents: Documents, name: Name) -> Edition? {
  if documents.get(name) is some(standing) { some(standing.edition) } else { none }
}

// Rebuilds the directory's entries from the labels. `remembered` is what the old directory said, if
// there was one. It only speaks for an edition that has no committed page left, so that this is
// reported as a gap, and neither vanishes nor gives way to older text.
pub fn settle(readings: [Reading], remembered: Documents) -> Documents {
  // Whatever is remembered, no committed document is lost, or goes back to an older edition.
  claim every reading in readings {
    if committed_place(reading) is some(place) {
      edition_of(result, place.name) is some(edition) and not place.edition.outranks(edition)
    }
  }

  // A draft never wins, and the directory overrules labels only for text that's lost in place.
  claim every name, standing in result {
    is_committed_in(readings, name, standing.edition)
      or (remembered.get(name) is some(known)
        and known.edition == standing.edition
        and if has_committed_page(readings, name) {
          known.edition.size > 0 and has_no_label_left(known, readings)
        })
  }

  // Older text never takes the place of text that's lost where the directory said it was.
  claim every name, known in remembered {
    if known.edition.size > 0 and has_no_label_left(known, readings) {
      edition_of(result, name) is some(edition) and not known.edition.outranks(edition)
    }
  }

  claim every name, _ in remembered { result.has(name) }
  claim names_only_right_pages(result, readings) and misses_no_page(result, readings)

  var newest = newest_editions(readings)
  newest.retain((name, edition) => {
    known = remembered.get(name) else return true
    not (known.edition.outranks(edition) and is_lost_in_place(known, readings))
  })

  var documents = standing_editions(newest, remembered)
  place_pages(edit documents, readings)
  documents
}

// No committed edition from before `standing` is later than the chosen one, removals aside.
spec fn passes_over_none(
  readings: [Reading],
  name: Name,
  standing: Edition,
  chosen: Edition?,
) -> Bool {
  every reading in readings {
    if committed_place(reading) is some(place)
        and place.name == name
        and not place.edition.is_removal
        and standing.is_later_than(place.edition) {
      chosen is some(edition) and not place.edition.is_later_than(edition)
    }
  }
}

// Finds the newest committed edition that's older than `standing` and isn't a removal.
pub fn older_entry(readings: [Reading], name: Name, standing: Edition) -> Entry? {
  claim if result is some(older) {
    is_committed_in(readings, name, older.edition)
      and not older.edition.is_removal
      and older.edition != standing
      and not older.edition.is_later_than(standing)
  }

  claim passes_over_none(readings, name, standing, result?.edition)

  // None of its undamaged pages is left out.
  claim every reading in readings {
    if result is some(older) and intact_place(reading) is some(place) and place.name == name {
      place.edition != older.edition or older.slots.has(place.position)
    }
  }

  var newest: Edition? = none
  for slot, reading in readings {
    invariant passes_over_none(readings[..slot], name, standing, newest)

    place = committed_place(reading) else continue
    if place.name != name or place.edition.is_removal { continue }
    if not standing.outranks(place.edition) { continue }
    if newest is some(known) and not place.edition.outranks(known) { continue }
    newest = place.edition
  }

  var documents = Documents()
  documents[name] = Entry(try newest)
  place_pages(edit documents, readings)
  documents.swap_remove(name)
}

// Whether a document's page is of no more use. While the document has a gap, its damaged and
// older pages are kept, as they may be all that's left of that text.
pub fn is_leftover(place: Place, slot: Slot, documents: Documents, now: Moment) -> Bool {
  // A page that an entry names is never let go.
  claim if documents.get(place.name) is some(entry) and entry.slots.get(place.position) == slot {
    not result
  }

  // Nor is text that a copy says it keeps.
  claim if documents.get(place.name) is some(winner)
      and winner.edition.outranks(place.edition)
      and salvage.keeps_text(winner, place.edition, now) {
    not result
  }

  standing = documents.get(place.name) else return true
  if standing.slots.get(place.position) == slot { return false }
  if place.edition.outranks(standing.edition) { return true }
  if place.edition == standing.edition { return standing.is_whole() }
  salvage.frees(standing, place.edition, now)
}

// If this label came to be believed, no document would appear, and none would have a new edition.
// Nor does it name text that lost to a date that's still to come.
pub spec fn is_harmless(tag: Tag, documents: Documents, now: Moment) -> Bool {
  if tag.is_committed and tag.label is :document(place) {
    documents.get(place.name) is some(standing)
      and not place.edition.outranks(standing.edition)
      and standing.edition.made_at >= place.edition.made_at
      and standing.edition.number >= place.edition.number
      and (standing.edition.made_at <= now
        or place.edition.is_removal
        or place.edition == standing.edition)
  }
}

// Returns the place that one of a slot's two disputed labels names, unless a scavenge would free a
// page that had this label alone. A torn write over the other label would leave just such a page.
pub fn place_to_keep(tag: Tag, documents: Documents, now: Moment) -> Place? {
  claim if result is none { is_harmless(tag, documents, now) }

  :document(place) = tag.label else return none
  is_kept = match documents.get(place.name) {
    some(standing) if not place.edition.outranks(standing.edition) =>
      salvage.is_kept_for_salvage(place.edition, standing.edition, now)
    else => tag.is_committed
  }

  if is_kept { place } else { none }
}
