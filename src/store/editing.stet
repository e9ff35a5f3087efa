// Putting and removing a document. edits.stet has the order of the writes.
part of store

// How an edit was asked for, which decides what it may replace.
pub type EditMode = from_file | from_stdin | forced

pub type Refusal = would_empty | missing_text
pub data RefusedPut { name: Name, reason: Refusal }

// Returns the edition that has this content. It's the current one if that has it already.
pub fn Store.put(edit self, name: NewName, content: [u8], mode: EditMode) -> Edition {
  claim before Store.try_change(name: edited, mode: asked) { edited == name and asked == mode }

  // Only an edition that this put has begun is let off the refusals.
  claim before Store.try_change(begun: begun) {
    if begun is some(edition) { edits.write_edition(edition: edition) called }
  }

  @retry_unless_whole(name)
  @change(name, content, is_removal: false, mode: mode)
}

pub fn Store.remove(edit self, name: Name) {
  claim before Store.try_change(name: edited) { edited == name }

  @retry_unless_whole(name)
  @scavenge_if_doubted()
  entry = @directory.documents.get(name) else fail NoSuchDocument { name }

  // A removal is only a hint until its cover has been read. If it holds, this fails.
  if entry.edition.is_removal { _ = @get(name) }
  _ = @change(name, "", is_removal: true, mode: :forced)
}

fn Store.change(edit self, name: Name, content: [u8], is_removal: Bool, mode: EditMode) -> Edition {
  var begun: Edition? = none

  // The first try's scavenge may meet a wrong hint too.
  {
    @scavenge_if_doubted()
    @try_change(name, content, is_removal, mode, edit begun)
  } catch WrongHint(wrong) {
    @trust = :doubted(:wrong_hint(wrong.slot))
    @scavenge_if_doubted()
    @try_change(name, content, is_removal, mode, edit begun)
  }
}

fn Store.scavenge_if_doubted(edit self) {
  if @trust is :doubted(cause) { @scavenge_or_fail(cause) }
}

// The labels that an edit of `name` may deal in. The only page of the directory that lies among the
// documents is its anchor.
spec fn may_edit(name: Name, holder: Label) -> Bool {
  match holder {
    :free | :directory(_, _) => true
    :document(place) => place.name == name
  }
}

// A pipe looks finished even if its writer failed, as `get` does when it finds a gap.
fn refusal(current: Document, content: [u8], mode: EditMode) -> Refusal? {
  if mode is :forced { return none }
  if current.edition.size > 0 and content.is_empty() { return :would_empty }
  if mode is :from_stdin and current.pieces.any(piece => piece is :gap(_)) { return :missing_text }
  none
}

// This is safe to repeat, even if the first try got as far as committing. `begun` is the edition
// that a try has started to write. A gap in that one is no reason to refuse, as the document has
// changed by then, and only `content` can mend it.
fn Store.try_change(
  edit self,
  name: Name,
  content: [u8],
  is_removal: Bool,
  mode: EditMode,
  edit begun: Edition?,
) -> Edition {
  proved require @trust is :anchored(_)

  // Whatever the directory says, no page of another document is given up or written over.
  claim before Volume.overwrite(holder: holder) { may_edit(name, holder) }
  claim before Volume.cut_off(holders: holders) {
    every holder in holders { may_edit(name, holder) }
  }

  // Nor is a page made that could compete with another document's.
  claim before page.encode(label: written) { may_edit(name, written) }

  // The new edition is later than the one it replaces, whatever the clock says. It's also later
  // than any that can't be read now, so long as the clock has moved on since that was made.
  claim before edits.write_edition(edition: made) {
    (any Clock.now returned now { made.made_at >= now })
      and if (old @directory.documents).get(name) is some(entry) {
        made.is_later_than(entry.edition)
      }
  }

  // Unless it's forced, an edit doesn't empty a document, and standard input only replaces one
  // whose every page of text has just been read.
  claim before edits.write_edition(edition: made) {
    if (old @directory.documents).get(name) is some(entry)
        and mode is not :forced
        and old begun != entry.edition {
      (made.size > 0 or entry.edition.size == 0)
        and if mode is :from_stdin {
          entry.has_all_text()
            and every position, _ in entry.slots { is_checked(name, entry, position) }
        }
    }
  }

  // Nothing else is refused, and a refusal comes before any change.
  claim if fails RefusedPut {
    Volume.overwrite never called
      and Volume.cut_off never called
      and mode is not :forced
      and (old @directory.documents).get(name) is some(entry)
      and ((content.size == 0 and entry.edition.size > 0)
        or (mode is :from_stdin and not entry.has_all_text()))
  }

  // Once it's done, all that it wrote is on the disk.
  claim if succeeds {
    after Volume.overwrite returned _ { io.File.sync returned _ }
  }

  var number = 1, made_at = Clock.now()
  if @follow_hints(name) is some(current) {
    is_same = current.pieces is [:text(text)] and text == content
    if is_same and current.edition.is_removal == is_removal { return current.edition }
    if begun != current.edition and refusal(current, content, mode) is some(reason) {
      fail RefusedPut { name, reason }
    }

    number = current.edition.number + 1
    made_at = max(made_at, current.edition.made_at)
  }

  @release_anchor()
  edition = Edition { number, size: content.size, digest: xxh.xxh64(content), is_removal, made_at }
  begun = edition
  edits.write_edition(edit @volume, edit @directory, name, edition, content)
  @publish()
  edition
}
