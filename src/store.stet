// The engine. It follows the directory's hints, and scavenges when one proves wrong.
import io
import xxh
import ./directory { Directory }
import ./edits { Hint }
import ./entry { Entry, Gap }
import ./label { Edition, Label, Name, NewName, Place, Tag, body_size, cover }
import ./listener { Cause, Listener }
import ./page
import ./scavenger { Survey }
import ./settle
import ./volume { Slot, Volume, WrongHint }

// Why an unreadable slot isn't freed: the drive can't read it, or a label there names this place.
pub type Obstacle = failed_read | names(Place)

// How many unreadable slots were freed, and those that weren't.
pub data Clearing { count: Size, uncleared: Map<Slot, Obstacle> }

pub type Piece = text(List<u8>) | gap(Gap)

// A document with no gaps is one piece of text.
pub data Document { edition: Edition, pieces: List<Piece> }

pub data NoSuchDocument { name: Name }
pub data NoOlderEdition { name: Name }

// How an edit was asked for, which decides what it may replace.
pub type EditMode = from_file | from_stdin | forced

pub type Refusal = would_empty | missing_text
pub data RefusedPut { name: Name, reason: Refusal }

// Whether the directory is that of the pages as they are now. If so, this has its anchor's label.
type Trust = anchored(Label) | doubted(Cause)

pub type Store {
  volume: Volume,
  directory_path: Path,
  directory: Directory,
  trust: Trust,
  // Why the directory isn't saved. That loses nothing, but the next run will have to scavenge.
  pub readonly unsaved_reason: Text? = none,
}
  claim if @trust is :anchored(label) { label is :directory(_, _) }

pub fn pages_in(folder: Path) -> Path { "{folder}/pages" }

// A save to this path refuses a symbolic link, which could lead to the pages.
fn directory_in(folder: Path) -> Path {
  folder.inside("directory") else panic("a store's folder has a name")
}

// Makes an empty store. Fails with `exists` if either of its files' names is taken.
pub fn Store.create(folder: Path) -> Store {
  io.make_folders(folder)
  if io.exists(directory_in(folder)) { fail io.error(directory_in(folder), :exists) }
  io.save_new(pages_in(folder), "")
  var store = Store.open(folder)
  store.scavenge(:new_store)
  store
}

// Other runs wait until the Store is dropped.
pub fn Store.open(folder: Path) -> Store { with_directory(Volume.open(pages_in(folder)), folder) }

pub fn Store.open_to_read(folder: Path) -> Store {
  with_directory(Volume.open_to_read(pages_in(folder)), folder)
}

pub fn Store.check_writable(self) { @volume.check_writable() }

fn with_directory(take volume: Volume, folder: Path) -> Store {
  directory_path = directory_in(folder)

  // It's only a hint, so the documents can be read without it, whatever is wrong with it.
  saved = io.read(directory_path) catch io.Error(_) { [] }
  (anchor, directory) = Directory.from_pages(saved) else return Store {
    volume,
    directory_path,
    directory: Directory {},
    trust: :doubted(:no_directory),
  }

  trust = trust_in(directory, anchor, volume)
  Store { volume, directory_path, directory, trust }
}

fn trust_in(directory: Directory, anchor: Label, volume: Volume) -> Trust {
  if directory.slot_count != volume.slot_count() { return :doubted(:stale_directory) }
  _ = volume.read(directory.anchor, anchor) catch WrongHint(_) { return :doubted(:stale_directory) }
  :anchored(anchor)
}

fn Store.scavenge(edit self, cause: Cause) { @repair(cause, @inspect(Clock.now())) }

// A store can be read and checked even on a drive that's full or can't be written.
fn Store.scavenge_to_read(edit self, cause: Cause) -> Survey {
  survey = @inspect(Clock.now())
  @repair(cause, survey) catch e { @unsaved_reason = "{e}" }
  survey
}

// Scavenges whether or not a hint was wrong. Returns what it found, and whether it saved the
// result.
pub fn Store.check(edit self) -> (Survey, Bool) {
  claim if succeeds and result.1 { io.save returned _ }
  claim if succeeds {
    any Volume.scan returned readings {
      identical(result.0, Survey(readings, old @directory.documents, result.0.checked_at))
    }
  }

  survey = @scavenge_to_read(:requested)
  (survey, @unsaved_reason is none)
}

// Checks every page as a scavenge does, but changes nothing.
pub fn Store.inspect(self, now: Moment) -> Survey {
  Survey(@volume.scan(), @directory.documents, now)
}

spec fn is_reported(survey: Survey) -> Bool {
  any Listener.surveyed(_, reported) returned _ { identical(reported, survey) }
}

// The rest of a scavenge, for a survey of the pages as they are now.
pub fn Store.repair(edit self, cause: Cause, survey: Survey) {
  // Nothing is written, and the old directory isn't forgotten, until the survey has been reported.
  claim before Survey.repair(repaired) { identical(repaired, survey) and is_reported(survey) }
  claim before Store.publish { is_reported(survey) }
  claim is_reported(survey) or identical(@directory, old @directory)

  @trust = :doubted(cause)
  Listener.surveyed(cause, survey)
  @directory = survey.repair(edit @volume)
  @publish()
}

spec fn is_cleared_or_among(slot: Slot, uncleared: Map<Slot, Obstacle>) -> Bool {
  uncleared.has(slot) or Volume.clear(_, slot, _) returned true
}

// Frees the unreadable slots that a scavenge has just listed.
pub fn Store.clear(edit self, survey: Survey) -> Clearing {
  proved require not survey.has_lost_text()

  // Only slots that were listed are cleared, and a torn write can't leave a label that would win.
  claim before Volume.clear(_, slot, given_up) {
    survey.unreadable.has(slot)
      and every tag in given_up { settle.is_harmless(tag, survey.documents, survey.checked_at) }
  }

  // Beyond those, it only deals in free pages and the anchor.
  claim before Volume.overwrite(holder: holder) { holder is not :document(_) }
  claim before Volume.cut_off(holders: holders) {
    every holder in holders { holder is not :document(_) }
  }

  // Each listed slot is cleared and on the disk, or else it's returned as uncleared.
  claim if succeeds {
    every slot in survey.unreadable { is_cleared_or_among(slot, result.uncleared) }
  }

  claim if succeeds {
    after Volume.clear returned _ { io.File.sync returned _ }
  }

  // A page that has come back may show that text is missing, so all are read before any is written.
  var spare = Map<Slot, List<Tag>>(), uncleared = Map<Slot, Obstacle>()
  for at, slot in survey.unreadable {
    invariant every done in survey.unreadable[..at] { uncleared.has(done) or spare.has(done) }

    tags = @volume.disputed_tags(slot) else {
      uncleared[slot] = :failed_read
      continue
    }

    places = tags.filter_map(tag => settle.place_to_keep(tag, survey.documents, survey.checked_at))
    match places.first() {
      some(place) => uncleared[slot] = :names(place)
      none => spare[slot] = tags
    }
  }

  if spare.is_empty() { return Clearing { count: 0, uncleared } }

  @release_anchor()
  var cleared = List<Slot>()
  for slot, tags in spare {
    invariant every done in survey.unreadable {
      _rest.has(done) or is_cleared_or_among(done, uncleared)
    }

    if @volume.clear(slot, tags) { cleared.push(slot) } else { uncleared[slot] = :failed_read }
  }

  @volume.sync()

  // A write doesn't cure every bad sector.
  for slot in cleared { _ = @volume.read(slot, :free) }

  @directory.unreadable = uncleared.keys()
  @directory.free.extend(cleared)
  edits.release_pages(edit @volume, edit @directory.free, [])
  @publish()
  Clearing { count: cleared.size, uncleared }
}

// This goes before any other change, so that the next run scavenges if this one stops.
fn Store.release_anchor(edit self) {
  if @trust is :anchored(label) {
    anchor = Hint { slot: @directory.anchor, label }
    @trust = :doubted(:stale_directory)
    edits.release_pages(edit @volume, edit @directory.free, [anchor])
  }
}

// Anchors the directory and saves it. Every change to the pages ends with this.
fn Store.publish(edit self) {
  claim before Volume.overwrite(holder: holder) { holder is :free }

  slot = edits.take_slots(@volume, edit @directory.free, 1)[0]
  @directory.anchor = slot
  @directory.slot_count = max(@volume.slot_count(), slot + 1)
  (anchor, pages) = @directory.to_pages()
  @volume.overwrite(slot, holder: :free, data: page.encode(anchor, "", is_committed: true))
  @volume.sync()
  @trust = :anchored(anchor)
  @unsaved_reason = none
  io.save(@directory_path, pages) catch e { @unsaved_reason = "{e}" }
}

// An aging drive may read a page today that it couldn't yesterday. Trying a bad page is slow, so
// this is only done where the answer would otherwise be a gap, or leave a document out.
fn Store.retry_unreadable(edit self) {
  if @trust is :doubted(_) { return }
  if @directory.unreadable.first_where(slot => @volume.look(slot) is :labeled(_)) is some(slot) {
    @trust = :doubted(:wrong_hint(slot))
  }
}

fn Store.retry_unless_whole(edit self, name: Name) {
  is_whole = @directory.documents.get(name) is some(entry) and entry.is_whole()
  if not is_whole { @retry_unreadable() }
}

// Returns the documents in the order of their names, with the gaps that have been found so far.
pub fn Store.list(edit self) -> List<(Name, Entry)> {
  @retry_unreadable()
  documents = match @trust {
    :doubted(cause) => @scavenge_to_read(cause).documents
    :anchored(_) => @directory.documents
  }

  documents
    .filter((_, entry) => not entry.edition.is_removal)
    .into_list()
    .sorted_by(((name, _)) => name[..])
}

pub fn Store.get(edit self, name: Name) -> Document {
  // However the pages read, none of them keeps the rest from the reader.
  claim never fails WrongHint

  @retry_unless_whole(name)
  found = match @trust {
    :doubted(cause) => @scavenge_and_read(name, cause)
    :anchored(_) => @follow_hints(name) catch WrongHint(wrong) {
      @scavenge_and_read(name, :wrong_hint(wrong.slot))
    }
  }

  document = take found else fail NoSuchDocument { name }
  if document.edition.is_removal { fail NoSuchDocument { name } }
  document
}

fn Store.scavenge_and_read(edit self, name: Name, cause: Cause) -> Document? {
  survey = @scavenge_to_read(cause)
  @read_entry(name, try survey.documents.get(name), was_just_checked: true)
}

// The directory lists no older editions, so this reads every label. It doesn't scavenge, since that
// could free the very pages that were asked for.
pub fn Store.get_older(self, name: Name) -> Document {
  claim never fails WrongHint

  // What's returned is one read of the edition before the one that stands.
  claim if succeeds {
    any Volume.scan returned readings {
      settle.settle(readings, @directory.documents).get(name) is some(standing)
        and settle.older_entry(readings, name, standing.edition) is some(older)
        and result.edition == older.edition
        and has_right_gaps(result, name, older)
    }
  }

  readings = @volume.scan()
  documents = settle.settle(readings, @directory.documents)
  standing = documents.get(name) else fail NoOlderEdition { name }
  older = settle.older_entry(readings, name, standing.edition) else fail NoOlderEdition { name }
  @read_entry(name, older, was_just_checked: true)
}

spec fn gaps_in(pieces: [Piece]) -> List<Gap> {
  pieces.filter_map(piece => if piece is :gap(gap) { gap } else { none })
}

// If the entry has a page at this position, it was found undamaged and with the right label.
spec fn is_checked(name: Name, entry: Entry, position: Size) -> Bool {
  if entry.slots.get(position) is some(listed) {
    any Volume.read(_, slot, label) returned _ {
      slot == listed and label.is_page_of(name, entry.edition, position)
    }
  }
}

// Reads every page that the directory lists under this name, which may be just a removal's cover.
fn Store.follow_hints(self, name: Name) -> Document? {
  claim if succeeds { (result is none) == not @directory.documents.has(name) }
  claim if succeeds and result is some(document) {
    @directory.documents.get(name) is some(entry)
      and document.edition == entry.edition
      and gaps_in(document.pieces) == entry.gaps()
  }

  // Nothing is believed on the directory's word alone.
  claim if succeeds and @directory.documents.get(name) is some(entry) {
    every position, _ in entry.slots { is_checked(name, entry, position) }
  }

  // No other edition's page is read, so older text can't fill a gap.
  claim before Volume.read(_, _, label) {
    label is :document(place)
      and place.name == name
      and @directory.documents.get(name) is some(entry)
      and place.edition == entry.edition
  }

  @read_entry(name, try @directory.documents.get(name), was_just_checked: false)
}

// The entry has a page at this position, and an attempt to read it failed.
spec fn has_failed(entry: Entry, position: Size) -> Bool {
  any Volume.read(_, slot, _) failed _ { entry.slots.get(position) == slot }
}

// A page of text is a gap if it wasn't read undamaged, and only if it's missing or it failed.
spec fn has_right_gaps(document: Document, name: Name, entry: Entry) -> Bool {
  every position in 1..=entry.edition.last_position() {
    if any gap in gaps_in(document.pieces) { gap.first <= position <= gap.last } {
      not entry.slots.has(position) or has_failed(entry, position)
    } else {
      entry.slots.has(position) and is_checked(name, entry, position)
    }
  }
}

// If a scan has just checked these pages, another would do no good, so one that fails is a gap.
// Otherwise it's a wrong hint.
fn Store.read_entry(self, name: Name, entry: Entry, was_just_checked: Bool) -> Document {
  claim if was_just_checked { never fails WrongHint }
  claim if succeeds {
    result.edition == entry.edition and has_right_gaps(result, name, entry)
  }

  claim if succeeds and not was_just_checked {
    gaps_in(result.pieces) == entry.gaps()
      and every position, _ in entry.slots { is_checked(name, entry, position) }
  }

  claim before Volume.read(_, _, label) {
    label is :document(place) and place.name == name and place.edition == entry.edition
  }

  // Each run of text is kept under the position of its first page.
  var found = copy entry, runs = Map<Size, List<u8>>(), start = 1
  positions = entry.slots.keys().sorted()
  for at, position in positions {
    invariant found.edition == entry.edition and (was_just_checked or identical(found, entry))
    invariant every listed, _ in found.slots { entry.slots.has(listed) }
    invariant every listed, _ in entry.slots {
      found.slots.has(listed) or has_failed(entry, listed)
    }

    invariant every done in positions[..at] {
      not found.slots.has(done) or is_checked(name, entry, done)
    }

    label = entry.label_at(name, position)
    (_, raw) = @volume.read(entry.slots[position], label) catch WrongHint(wrong) {
      if not was_just_checked { fail wrong }
      found.forget(position)
      continue
    }

    if position == cover { continue }
    if not found.slots.has(position - 1) { start = position }
    text = page.body_of(raw).first_items(entry.edition.size - (position - 1) * body_size)
    runs.get_or_insert(start, []).extend(text)
  }

  Document { edition: entry.edition, pieces: interleave(runs, found.gaps()) }
}

// Returns the text before, between and after the gaps, which is empty where a gap is at an end.
fn interleave(take runs: Map<Size, List<u8>>, gaps: [Gap]) -> List<Piece> {
  claim gaps_in(result) == gaps

  var pieces: List<Piece> = [:text(runs.swap_remove(1) else [])]
  for gap in gaps {
    pieces.push(:gap(gap))
    pieces.push(:text(runs.swap_remove(gap.last + 1) else []))
  }

  pieces
}

// Returns the edition that has this content. It's the current one if that has it already.
pub fn Store.put(edit self, name: NewName, content: [u8], mode: EditMode) -> Edition {
  claim before Store.try_change(name: edited, mode: asked) { edited == name and asked == mode }

  // Only an edition that this put has begun is let off the refusals.
  claim before Store.try_change(begun: begun) {
    if begun is some(edition) { edits.write_edition(edition: edition) called }
  }

  @retry_unless_whole(name)
  @change(name, content, is_removal: false, mode: mode)
}

pub fn Store.remove(edit self, name: Name) {
  claim before Store.try_change(name: edited) { edited == name }

  @retry_unless_whole(name)
  if @trust is :doubted(cause) { @scavenge(cause) }
  entry = @directory.documents.get(name) else fail NoSuchDocument { name }

  // A removal is only a hint until its cover has been read. If it holds, this fails.
  if entry.edition.is_removal { _ = @get(name) }
  _ = @change(name, "", is_removal: true, mode: :forced)
}

fn Store.change(edit self, name: Name, content: [u8], is_removal: Bool, mode: EditMode) -> Edition {
  var begun: Edition? = none
  @try_change(@sure_anchor(), name, content, is_removal, mode, edit begun) catch WrongHint(wrong) {
    @trust = :doubted(:wrong_hint(wrong.slot))
    @try_change(@sure_anchor(), name, content, is_removal, mode, edit begun)
  }
}

// Returns the anchor, after a scavenge if the directory was in doubt.
fn Store.sure_anchor(edit self) -> Hint {
  if @trust is :doubted(cause) { @scavenge(cause) }
  :anchored(label) = @trust else panic("a scavenge that succeeds anchors the directory")
  Hint { slot: @directory.anchor, label }
}

// The labels that an edit of `name` may deal in. The only page of the directory that lies among the
// documents is its anchor.
spec fn may_edit(name: Name, holder: Label) -> Bool {
  match holder {
    :free | :directory(_, _) => true
    :document(place) => place.name == name
  }
}

// A pipe looks finished even if its writer failed, as `get` does when it finds a gap.
fn refusal(current: Document, content: [u8], mode: EditMode) -> Refusal? {
  if mode is :forced { return none }
  if current.edition.size > 0 and content.is_empty() { return :would_empty }
  if mode is :from_stdin and current.pieces.any(piece => piece is :gap(_)) { return :missing_text }
  none
}

// This is safe to repeat, even if the first try got as far as committing. `begun` is the edition
// that a try has started to write. A gap in that one is no reason to refuse, as the document has
// changed by then, and only `content` can mend it.
fn Store.try_change(
  edit self,
  anchor: Hint,
  name: Name,
  content: [u8],
  is_removal: Bool,
  mode: EditMode,
  edit begun: Edition?,
) -> Edition {
  proved require anchor.label is :directory(_, _)

  // Whatever the directory says, no page of another document is given up or written over.
  claim before Volume.overwrite(holder: holder) { may_edit(name, holder) }
  claim before Volume.cut_off(holders: holders) {
    every holder in holders { may_edit(name, holder) }
  }

  // Nor is a page made that could compete with another document's.
  claim before page.encode(label: written) { may_edit(name, written) }

  // The new edition is later than the one it replaces, whatever the clock says. It's also later
  // than any that can't be read now, so long as the clock has moved on since that was made.
  claim before edits.write_edition(edition: made) {
    (any Clock.now returned now { made.made_at >= now })
      and if (old @directory.documents).get(name) is some(entry) {
        made.is_later_than(entry.edition)
      }
  }

  // Unless it's forced, an edit doesn't empty a document, and standard input only replaces one
  // whose every page of text has just been read.
  claim before edits.write_edition(edition: made) {
    if (old @directory.documents).get(name) is some(entry)
        and mode is not :forced
        and old begun != entry.edition {
      (made.size > 0 or entry.edition.size == 0)
        and if mode is :from_stdin {
          entry.has_all_text()
            and every position, _ in entry.slots { is_checked(name, entry, position) }
        }
    }
  }

  // Nothing else is refused, and a refusal comes before any change.
  claim if fails RefusedPut {
    Volume.overwrite never called
      and Volume.cut_off never called
      and mode is not :forced
      and (old @directory.documents).get(name) is some(entry)
      and ((content.size == 0 and entry.edition.size > 0)
        or (mode is :from_stdin and not entry.has_all_text()))
  }

  // Once it's done, all that it wrote is on the disk.
  claim if succeeds {
    after Volume.overwrite returned _ { io.File.sync returned _ }
  }

  var number = 1, made_at = Clock.now()
  if @follow_hints(name) is some(current) {
    is_same = current.pieces is [:text(text)] and text == content
    if is_same and current.edition.is_removal == is_removal { return current.edition }
    if begun != current.edition and refusal(current, content, mode) is some(reason) {
      fail RefusedPut { name, reason }
    }

    number = current.edition.number + 1
    made_at = max(made_at, current.edition.made_at)
  }

  // The anchor goes first, so that the next run scavenges if this one stops.
  @trust = :doubted(:stale_directory)
  edits.release_pages(edit @volume, edit @directory.free, [anchor])
  edition = Edition { number, size: content.size, digest: xxh.xxh64(content), is_removal, made_at }
  begun = edition
  edits.write_edition(edit @volume, edit @directory, name, edition, content)
  @publish()
  edition
}

// Copies the edition that `theirs` lists in `source`, or fills its gaps from there. A run of these
// begins and ends with a `repair`, so the directory is right, and isn't saved for each document.
// Returns the document's new entry, which lacks any page that failed to read.
pub fn Store.receive(edit self, source: Store, name: Name, theirs: Entry, now: Moment) -> Entry {
  // No page of another document is given up or written over.
  claim before Volume.overwrite(holder: holder) { may_edit(name, holder) }
  claim before Volume.cut_off(holders: holders) {
    every holder in holders { may_edit(name, holder) }
  }

  claim if succeeds {
    after Volume.overwrite returned _ { io.File.sync returned _ }
  }

  @release_anchor()
  edits.copy_edition(edit @volume, edit @directory, source.volume, name, theirs, now)
  @directory.documents[name]
}
