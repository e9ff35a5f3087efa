// Listing documents, and reading their text and their gaps.
part of store

pub type Piece = text(List<u8>) | gap(Gap)

// A document with no gaps is one piece of text.
pub data Document { edition: Edition, pieces: List<Piece> }

pub data NoSuchDocument { name: Name }
pub data NoOlderEdition { name: Name }

// Returns the documents in the order of their names, with the gaps that have been found so far.
pub fn Store.list(edit self) -> List<(Name, Entry)> {
  @retry_unreadable()
  documents = match @trust {
    :doubted(cause) => @scavenge_or_go_on(cause).documents
    :anchored(_) => @directory.documents
  }

  documents
    .filter((_, entry) => not entry.edition.is_removal)
    .into_list()
    .sorted_by(((name, _)) => name[..])
}

// However the pages read, none of them keeps the rest from the reader, so WrongHint isn't among the
// failures, here or in `get_older`.
pub fn Store.get(edit self, name: Name) -> Document fails NoSuchDocument | io.Error {
  @retry_unless_whole(name)
  found = match @trust {
    :doubted(cause) => @scavenge_and_read(name, cause)
    :anchored(_) => @follow_hints(name) catch WrongHint(wrong) {
      @scavenge_and_read(name, :wrong_hint(wrong.slot))
    }
  }

  document = take found else fail NoSuchDocument { name }
  if document.edition.is_removal { fail NoSuchDocument { name } }
  document
}

fn Store.scavenge_and_read(edit self, name: Name, cause: Cause) -> Document? {
  survey = @scavenge_or_go_on(cause)
  @read_surveyed(name, try survey.documents.get(name))
}

// The directory lists no older editions, so this reads every label. It doesn't scavenge, since that
// could free the very pages that were asked for.
pub fn Store.get_older(self, name: Name) -> Document fails NoOlderEdition | io.Error {
  // What's returned is one read of the edition before the one that stands.
  claim if succeeds {
    any Volume.scan returned readings {
      settle.settle(readings, @directory.documents).get(name) is some(standing)
        and settle.older_entry(readings, name, standing.edition) is some(older)
        and result.edition == older.edition
        and has_right_gaps(result, name, older)
    }
  }

  readings = @volume.scan()
  documents = settle.settle(readings, @directory.documents)
  standing = documents.get(name) else fail NoOlderEdition { name }
  older = settle.older_entry(readings, name, standing.edition) else fail NoOlderEdition { name }
  @read_surveyed(name, older)
}

spec fn gaps_in(pieces: [Piece]) -> List<Gap> {
  pieces.filter_map(piece => if piece is :gap(gap) { gap } else { none })
}

// If the entry has a page at this position, it was found undamaged and with the right label.
spec fn is_checked(name: Name, entry: Entry, position: Size) -> Bool {
  if entry.slots.get(position) is some(listed) {
    any Volume.read(_, slot, label) returned _ {
      slot == listed and label.is_page_of(name, entry.edition, position)
    }
  }
}

// Reads every page that the directory lists under this name, which may be just a removal's cover.
// The first that fails is a wrong hint.
fn Store.follow_hints(self, name: Name) -> Document? {
  claim if succeeds { (result is none) == not @directory.documents.has(name) }
  claim if succeeds and result is some(document) {
    @directory.documents.get(name) is some(entry)
      and document.edition == entry.edition
      and gaps_in(document.pieces) == entry.gaps()
  }

  // Nothing is believed on the directory's word alone.
  claim if succeeds and @directory.documents.get(name) is some(entry) {
    every position, _ in entry.slots { is_checked(name, entry, position) }
  }

  // No other edition's page is read, so older text can't fill a gap.
  claim before Volume.read(_, _, label) {
    label is :document(place)
      and place.name == name
      and @directory.documents.get(name) is some(entry)
      and place.edition == entry.edition
  }

  entry = try @directory.documents.get(name)
  var runs = TextRuns {}
  positions = entry.slots.keys().sorted()
  for at, position in positions {
    invariant every done in positions[..at] { is_checked(name, entry, done) }

    @read_page(name, entry, position, edit runs)
  }

  Document { edition: entry.edition, pieces: runs.interleave(entry.gaps()) }
}

// The entry has a page at this position, and an attempt to read it failed.
spec fn has_listed_page_failed(entry: Entry, position: Size) -> Bool {
  any Volume.read(_, slot, _) failed _ { entry.slots.get(position) == slot }
}

// A page of text is a gap if it wasn't read undamaged, and only if it's missing or it failed.
spec fn has_right_gaps(document: Document, name: Name, entry: Entry) -> Bool {
  every position in 1..=entry.edition.last_position() {
    if any gap in gaps_in(document.pieces) { gap.first <= position <= gap.last } {
      not entry.slots.has(position) or has_listed_page_failed(entry, position)
    } else {
      entry.slots.has(position) and is_checked(name, entry, position)
    }
  }
}

// Reads pages that a scan has just checked. Another would do no good, so one that fails is a gap.
fn Store.read_surveyed(self, name: Name, entry: Entry) -> Document fails io.Error {
  claim if succeeds {
    result.edition == entry.edition and has_right_gaps(result, name, entry)
  }

  claim before Volume.read(_, _, label) {
    label is :document(place) and place.name == name and place.edition == entry.edition
  }

  var found = copy entry, runs = TextRuns {}
  positions = entry.slots.keys().sorted()
  for at, position in positions {
    invariant found.edition == entry.edition
    invariant every listed, _ in found.slots { entry.slots.has(listed) }
    invariant every listed, _ in entry.slots {
      found.slots.has(listed) or has_listed_page_failed(entry, listed)
    }

    invariant every done in positions[..at] {
      not found.slots.has(done) or is_checked(name, entry, done)
    }

    @read_page(name, entry, position, edit runs) catch WrongHint(_) { found.forget(position) }
  }

  Document { edition: entry.edition, pieces: runs.interleave(found.gaps()) }
}

fn Store.read_page(self, name: Name, entry: Entry, position: Size, edit runs: TextRuns) {
  (_, raw) = @volume.read(entry.slots[position], entry.label_at(name, position))
  if position == cover { return }
  runs.add(position, page.body_of(raw).first_items(entry.edition.size - (position - 1) * body_size))
}

// The text of pages that were read in order. Each unbroken run is kept under the position of its
// first page. The last run has the positions from `start` up to `end`.
type TextRuns { by_start: Map<Size, List<u8>> = Map(), start: Size = 1, end: Size = 1 }

fn TextRuns.add(edit self, position: Size, text: [u8]) {
  if position != @end { @start = position }
  @end = position + 1
  @by_start.get_or_insert(@start, []).extend(text)
}

// Returns the text before, between and after the gaps, which is empty where a gap is at an end.
fn TextRuns.interleave(take self, gaps: [Gap]) -> List<Piece> {
  claim gaps_in(result) == gaps

  var pieces: List<Piece> = [:text(@by_start.swap_remove(1) else [])]
  for gap in gaps {
    pieces.push(:gap(gap))
    pieces.push(:text(@by_start.swap_remove(gap.last + 1) else []))
  }

  pieces
}
