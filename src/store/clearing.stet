// Clearing: freeing the unreadable slots, for `scavenge --clear`.
part of store

// Why an unreadable slot isn't freed: the drive can't read it, or a label there names this place.
pub type Obstacle = failed_read | names(Place)

// How many unreadable slots were freed, and those that weren't.
pub data Clearing { count: Size, uncleared: Map<Slot, Obstacle> }

spec fn is_cleared_or_among(slot: Slot, uncleared: Map<Slot, Obstacle>) -> Bool {
  uncleared.has(slot) or Volume.clear(_, slot, _) returned true
}

// Frees the unreadable slots that a scavenge has just listed.
pub fn Store.clear(edit self, survey: Survey) -> Clearing {
  proved require not survey.has_lost_text()

  // Only slots that were listed are cleared, and a torn write can't leave a label that would win.
  claim before Volume.clear(_, slot, given_up) {
    survey.unreadable.has(slot)
      and every tag in given_up { settle.is_harmless(tag, survey.documents, survey.checked_at) }
  }

  // Beyond those, it only deals in free pages and the anchor.
  claim before Volume.overwrite(holder: holder) { holder is not :document(_) }
  claim before Volume.cut_off(holders: holders) {
    every holder in holders { holder is not :document(_) }
  }

  // Each listed slot is cleared and on the disk, or else it's returned as uncleared.
  claim if succeeds {
    every slot in survey.unreadable { is_cleared_or_among(slot, result.uncleared) }
  }

  claim if succeeds {
    after Volume.clear returned _ { io.File.sync returned _ }
  }

  // A page that has come back may show that text is missing, so all are read before any is written.
  var uncleared = Map<Slot, Obstacle>()
  spare = @choose_spare_slots(survey, edit uncleared)
  if spare.is_empty() { return Clearing { count: 0, uncleared } }

  @release_anchor()
  cleared = @write_free_pages(spare, edit uncleared)
  @read_back(cleared)
  @mend_directory(cleared, uncleared.keys())
  Clearing { count: cleared.size, uncleared }
}

// Reads each listed slot again. Returns those that may be cleared, with the labels that they give
// up.
fn Store.choose_spare_slots(
  self,
  survey: Survey,
  edit uncleared: Map<Slot, Obstacle>,
) -> Map<Slot, List<Tag>> {
  var spare = Map<Slot, List<Tag>>()
  for at, slot in survey.unreadable {
    invariant every done in survey.unreadable[..at] { uncleared.has(done) or spare.has(done) }

    tags = @volume.disputed_tags(slot) else {
      uncleared[slot] = :failed_read
      continue
    }

    places = tags.filter_map(tag => settle.place_to_keep(tag, survey.documents, survey.checked_at))
    match places.first() {
      some(place) => uncleared[slot] = :names(place)
      none => spare[slot] = tags
    }
  }

  spare
}

// Returns the slots that it wrote, once they're on the disk.
fn Store.write_free_pages(
  edit self,
  spare: Map<Slot, List<Tag>>,
  edit uncleared: Map<Slot, Obstacle>,
) -> List<Slot> {
  var cleared = List<Slot>()
  for slot, tags in spare {
    invariant every done, _ in spare { _rest.has(done) or is_cleared_or_among(done, uncleared) }
    invariant every left, _ in old uncleared { uncleared.has(left) }

    if @volume.clear(slot, tags) { cleared.push(slot) } else { uncleared[slot] = :failed_read }
  }

  @volume.sync()
  cleared
}

// A write doesn't cure every bad sector, so this fails unless each slot now reads as free.
fn Store.read_back(self, cleared: [Slot]) {
  for slot in cleared { _ = @volume.read(slot, :free) }
}

fn Store.mend_directory(edit self, cleared: [Slot], take unreadable: List<Slot>) {
  @directory.unreadable = unreadable
  @directory.free.extend(cleared)
  edits.release_pages(edit @volume, edit @directory.free, [])
  @publish()
}
