// Taking one document from another store, as a step of a copy.
part of store

// Copies the edition that `theirs` lists in `source`, or fills its gaps from there. A run of these
// begins and ends with a repair, so the directory is right, and isn't saved for each document.
// Returns the document's new entry, which lacks any page that failed to read.
pub fn Store.receive(edit self, source: Store, name: Name, theirs: Entry, now: Moment) -> Entry {
  // No page of another document is given up or written over.
  claim before Volume.overwrite(holder: holder) { may_edit(name, holder) }
  claim before Volume.cut_off(holders: holders) {
    every holder in holders { may_edit(name, holder) }
  }

  claim if succeeds {
    after Volume.overwrite returned _ { io.File.sync returned _ }
  }

  @release_anchor()
  edits.copy_edition(edit @volume, edit @directory, source.volume, name, theirs, now)
  @directory.documents[name]
}
