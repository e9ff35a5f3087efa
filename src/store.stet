// The engine. It follows the directory's hints, and scavenges when one proves wrong. This file
// makes and opens a store, and each of its jobs has a part in store/.
part store/trust, store/scavenging, store/clearing, store/reading, store/editing, store/receiving

import io
import xxh
import ./directory { Directory }
import ./edits { Hint }
import ./entry { Entry, Gap }
import ./label { Edition, Label, Name, NewName, Place, Tag, body_size, cover }
import ./listener { Cause, Listener }
import ./page
import ./scavenger { Survey }
import ./settle
import ./volume { Slot, Volume, WrongHint }

pub type Store {
  volume: Volume,
  directory_path: Path,
  directory: Directory,
  trust: Trust,
  // Why the directory isn't saved. That loses nothing, but the next run will have to scavenge.
  pub readonly unsaved_reason: Text? = none,
}
  claim if @trust is :anchored(label) { label is :directory(_, _) }

pub fn pages_in(folder: Path) -> Path { "{folder}/pages" }

// A save to this path refuses a symbolic link, which could lead to the pages.
fn directory_in(folder: Path) -> Path {
  folder.inside("directory") else panic("a store's folder has a name")
}

// Makes an empty store. Fails with `exists` if either of its files' names is taken.
pub fn Store.create(folder: Path) -> Store {
  io.make_folders(folder)
  if io.exists(directory_in(folder)) { fail io.error(directory_in(folder), :exists) }
  io.save_new(pages_in(folder), "")
  var store = Store.open(folder)
  store.scavenge_or_fail(:new_store)
  store
}

// Other runs wait until the Store is dropped.
pub fn Store.open(folder: Path) -> Store { with_directory(Volume.open(pages_in(folder)), folder) }

pub fn Store.open_to_read(folder: Path) -> Store {
  with_directory(Volume.open_to_read(pages_in(folder)), folder)
}

pub fn Store.check_writable(self) { @volume.check_writable() }

fn with_directory(take volume: Volume, folder: Path) -> Store {
  directory_path = directory_in(folder)

  // It's only a hint, so the documents can be read without it, whatever is wrong with it.
  saved = io.read(directory_path) catch io.Error(_) { [] }
  (anchor, directory) = Directory.from_pages(saved) else return Store {
    volume,
    directory_path,
    directory: Directory {},
    trust: :doubted(:no_directory),
  }

  trust = trust_in(directory, anchor, volume)
  Store { volume, directory_path, directory, trust }
}
