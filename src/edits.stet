// The order in which labels change. Each step is synced before the next begins, so wherever an
// edit stops, the labels alone show the whole old edition or the whole new one:
//
//   1. Vacant pages become drafts of the new edition.
//   2. Their back labels say "committed". The first to reach the disk commits the edition.
//   3. Their front labels say so too, and then any one label can be lost.
//   4. The old edition's pages become free.
//
// A copy from another store takes the same steps, with the pages that the other store has.
import io
import ./directory { Directory }
import ./entry { Entry }
import ./label { Edition, Label, Name, cover, part_at }
import ./listener { Listener }
import ./page
import ./salvage
import ./volume { Slot, Volume, WrongHint }

// A page, and the label that it's believed to have.
pub data Hint { slot: Slot, label: Label }

pub fn hints_of(name: Name, entry: Entry) -> List<Hint> {
  entry.slots.map((position, slot) => Hint { slot, label: entry.label_at(name, position) })
}

// Takes the lowest free slots, and then ones past the end. Write them before taking any more.
pub fn take_slots(volume: Volume, edit free: List<Slot>, count: Size) -> List<Slot> {
  var slots = copy free.first_items(count)
  free.remove_range(0, slots.size)
  for added in 0..count - slots.size { slots.push(volume.slot_count() + added) }
  slots
}

pub fn write_draft(edit volume: Volume, slot: Slot, label: Label, text: [u8]) {
  claim before Volume.overwrite(holder: holder) { holder is :free }
  claim before page.encode(is_committed: is_committed) { not is_committed }

  volume.overwrite(slot, holder: :free, data: page.encode(label, text, is_committed: false))
}

spec fn are_stamps_synced() -> Bool {
  after Volume.stamp returned _ { io.File.sync returned _ }
}

// Steps 2 and 3, which also mend a page that has lost a label. The first sync ends step 1.
pub fn commit_pages(edit volume: Volume, pages: [Hint]) {
  claim if succeeds { are_stamps_synced() }
  claim if succeeds {
    every hint in pages { Volume.stamp(_, hint.slot, hint.label) returned _ }
  }

  volume.sync()
  for _ in 0..2 {
    for hint in pages { volume.stamp(hint.slot, hint.label) }
    volume.sync()
  }
}

spec fn is_vacant_or_among(slot: Int, holder: Label, pages: [Hint]) -> Bool {
  holder is :free or any hint in pages { hint.slot == slot and hint.label == holder }
}

// Step 4. The file shrinks if this leaves free slots at its end.
pub fn release_pages(edit volume: Volume, edit free: List<Slot>, pages: [Hint]) {
  claim before Volume.overwrite(_, slot, holder) { is_vacant_or_among(slot, holder, pages) }
  claim before Volume.cut_off(_, first, held) {
    every at, holder in held { is_vacant_or_among(first + at, holder, pages) }
  }

  claim if succeeds {
    after Volume.overwrite returned _ { io.File.sync returned _ }
  }

  claim if succeeds {
    after Volume.cut_off returned _ { io.File.sync returned _ }
  }

  var holders = Map.of(pages, hint => (hint.slot, hint.label))
  for slot in free { holders[slot] = :free }
  var end = volume.slot_count()
  while end > 0 and holders.has(end - 1) { end -= 1 }
  if end < volume.slot_count() {
    volume.cut_off(end, List.filled_by(volume.slot_count() - end, at => holders[end + at]))
  }

  for hint in pages {
    if hint.slot < end { volume.release(hint.slot, hint.label) }
  }

  free = holders.keys().filter(slot => slot < end).sorted()
  volume.sync()
}

spec fn is_drafted(name: Name, edition: Edition, position: Size, content: [u8]) -> Bool {
  any write_draft(_, _, label, text) returned _ {
    label.is_page_of(name, edition, position) and text == part_at(content, position)
  }
}

// Makes `edition` the document's current one.
pub fn write_edition(
  edit volume: Volume,
  edit directory: Directory,
  name: Name,
  edition: Edition,
  content: [u8],
) {
  require edition.size == content.size

  // No label says "committed" until every page has been drafted and is on the disk.
  claim before Volume.stamp {
    (every position in 0..=edition.last_position() { is_drafted(name, edition, position, content) })
      and after write_draft returned _ { io.File.sync returned _ }
  }

  // The old edition is only freed once the commit is on the disk.
  claim before release_pages { commit_pages returned _ and are_stamps_synced() }

  var entry = Entry(edition)
  for position, slot in take_slots(volume, edit directory.free, edition.last_position() + 1) {
    write_draft(edit volume, slot, entry.label_at(name, position), part_at(content, position))
    entry.place(position, slot)
  }

  commit_pages(edit volume, hints_of(name, entry))
  replaced = directory.documents.put(name, entry) else return
  release_pages(edit volume, edit directory.free, hints_of(name, replaced))
}

// The text was read undamaged from a page with this very label.
spec fn is_read_text(label: Label, text: [u8]) -> Bool {
  last Volume.read(_, _, asked) returned (_, raw) and asked == label and text == page.body_of(raw)
}

spec fn has_draft(name: Name, edition: Edition, position: Int) -> Bool {
  any write_draft(_, _, label, _) returned _ { label.is_page_of(name, edition, position) }
}

spec fn has_all_drafts(name: Name, edition: Edition) -> Bool {
  every position in 1..=edition.last_position() { has_draft(name, edition, position) }
}

// The source's page at this position was asked for, and couldn't be read.
spec fn has_source_page_failed(name: Name, theirs: Entry, position: Size) -> Bool {
  any Volume.read(_, slot, label) failed _ {
    theirs.slots.get(position) == slot and label.is_page_of(name, theirs.edition, position)
  }
}

spec fn has_page(directory: Directory, name: Name, edition: Edition, position: Size) -> Bool {
  directory.documents.get(name) is some(ours)
    and ours.edition == edition
    and ours.slots.has(position)
}

// Makes the edition that `theirs` lists in `source` the document's current one. If it's that
// already, this only fills its gaps. A page of `source` that fails to read is left as a gap. It
// holds one page in memory at a time.
pub fn copy_edition(
  edit volume: Volume,
  edit directory: Directory,
  source: Volume,
  name: Name,
  theirs: Entry,
  now: Moment,
) {
  // Each page is of that very edition, and has the text that was read under the same label.
  claim before write_draft(_, _, label, text) {
    label is :document(place)
      and place.name == name
      and place.edition == theirs.edition
      and (place.position == cover or is_read_text(label, text))
  }

  // No label says "committed" until all that the source can give is on the disk.
  claim before Volume.stamp {
    (every position, _ in theirs.slots {
      has_page(old directory, name, theirs.edition, position)
        or has_draft(name, theirs.edition, position)
        or has_source_page_failed(name, theirs, position)
    }) and after write_draft returned _ { io.File.sync returned _ }
  }

  // The old edition is only freed for a whole one with a higher number, once that's committed.
  // Its text is never freed for one whose date is still to come.
  claim before release_pages {
    commit_pages returned _
      and are_stamps_synced()
      and has_all_drafts(name, theirs.edition)
      and (old directory).documents.get(name) is some(ours)
      and theirs.edition.number > ours.edition.number
      and (theirs.edition.made_at <= now or ours.edition.is_removal)
  }

  // Text isn't replaced without a warning first, except by a whole edition that could be an edit
  // of it.
  claim before Volume.stamp {
    if (old directory).documents.get(name) is some(ours)
        and ours.edition != theirs.edition
        and not ours.edition.is_removal
        and Listener.replacing(name, ours.edition) never returned _ {
      has_all_drafts(name, theirs.edition)
        and theirs.edition.number > ours.edition.number
        and theirs.edition.made_at <= now
    }
  }

  // A page that doesn't read as it should only stops the copy if it's one of the target's.
  claim if fails WrongHint(_) {
    write_draft failed _ or commit_pages failed _ or release_pages failed _
  }

  var entry = Entry(theirs.edition)
  if directory.documents.get(name) is some(ours) and ours.edition == theirs.edition {
    entry = copy ours
  }

  // The cover is made afresh, so that an edition with no page left can be copied too.
  var positions = entry.fillable_from(theirs)
  if not entry.slots.has(cover) { positions.insert(0, cover) }

  var drafts = List<Hint>()
  for at, position in positions {
    invariant every done in positions[..at] {
      has_draft(name, theirs.edition, done) or has_source_page_failed(name, theirs, done)
    }

    invariant entry.edition == theirs.edition
    invariant every placed, _ in entry.slots {
      has_page(old directory, name, theirs.edition, placed)
        or has_draft(name, theirs.edition, placed)
    }

    // A page that fails takes no slot, since that could leave a blank one in the file.
    slot = directory.free.get(drafts.size) else volume.slot_count()
    label = entry.label_at(name, position)
    if position == cover {
      write_draft(edit volume, slot, label, "")
    } else {
      (_, raw) = source.read(theirs.slots[position], label) catch WrongHint(_) { continue }
      write_draft(edit volume, slot, label, page.body_of(raw))
    }

    entry.place(position, slot)
    drafts.push(Hint { slot, label })
  }

  directory.free.remove_range(0, min(drafts.size, directory.free.size))
  if directory.documents.get(name) is some(ours) and salvage.keeps_text(entry, ours.edition, now) {
    Listener.replacing(name, ours.edition)
  }

  commit_pages(edit volume, drafts)
  replaced = directory.documents.put(name, entry) else return
  if salvage.frees(entry, replaced.edition, now) {
    release_pages(edit volume, edit directory.free, hints_of(name, replaced))
  }
}
