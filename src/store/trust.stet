// The directory's trust. It's believed only while its anchor is among the pages, so a change frees
// the anchor first and writes a new one last.
part of store

// Whether the directory is that of the pages as they are now. If so, this has its anchor's label.
type Trust = anchored(Label) | doubted(Cause)

fn trust_in(directory: Directory, anchor: Label, volume: Volume) -> Trust {
  if directory.slot_count != volume.slot_count() { return :doubted(:stale_directory) }
  _ = volume.read(directory.anchor, anchor) catch WrongHint(_) { return :doubted(:stale_directory) }
  :anchored(anchor)
}

// This goes before any other change, so that the next run scavenges if this one stops.
fn Store.release_anchor(edit self) {
  if @trust is :anchored(label) {
    anchor = Hint { slot: @directory.anchor, label }
    @trust = :doubted(:stale_directory)
    edits.release_pages(edit @volume, edit @directory.free, [anchor])
  }
}

// Anchors the directory and saves it. Every change to the pages ends with this.
fn Store.publish(edit self) {
  claim before Volume.overwrite(holder: holder) { holder is :free }

  slot = edits.take_slots(@volume, edit @directory.free, 1)[0]
  @directory.anchor = slot
  @directory.slot_count = max(@volume.slot_count(), slot + 1)
  (anchor, pages) = @directory.to_pages()
  @volume.overwrite(slot, holder: :free, data: page.encode(anchor, "", is_committed: true))
  @volume.sync()
  @trust = :anchored(anchor)
  @unsaved_reason = none
  io.save(@directory_path, pages) catch e { @unsaved_reason = "{e}" }
}

// An aging drive may read a page today that it couldn't yesterday. Trying a bad page is slow, so
// this is only done where the answer would otherwise be a gap, or leave a document out.
fn Store.retry_unreadable(edit self) {
  if @trust is :doubted(_) { return }
  if @directory.unreadable.first_where(slot => @volume.look(slot) is :labeled(_)) is some(slot) {
    @trust = :doubted(:wrong_hint(slot))
  }
}

fn Store.retry_unless_whole(edit self, name: Name) {
  is_whole = @directory.documents.get(name) is some(entry) and entry.is_whole()
  if not is_whole { @retry_unreadable() }
}
