// Looks at a store's files from inside a scene, and damages them. `store` is the store's folder.
import server/scenarios { read_file_bytes, remove_file, run_command, write_file }
import ../page { page_size }

const file_names = ["pages", "directory"]

pub fn files_of(store: Str) -> List<List<u8>?> {
  file_names.map(name => read_file_bytes("{store}/{name}"))
}

// Puts back what `files_of` returned.
pub fn restore_files(store: Str, files: [List<u8>?]) {
  for at, name in file_names {
    path = "{store}/{name}"
    if files[at] is some(saved) { write_file(path, saved) } else { remove_file(path) }
  }
}

pub fn pages_file(store: Str) -> List<u8> {
  read_file_bytes("{store}/pages") else panic("the store was made")
}

pub fn slot_bytes(store: Str, first: Size, count: Size) -> List<u8> {
  copy pages_file(store)[first * page_size..(first + count) * page_size]
}

// Returns the slot and the bytes of each page that belongs to a document.
pub fn document_pages(store: Str) -> List<(Int, List<u8>)> {
  pages = pages_file(store)
  var found = List<(Int, List<u8>)>()
  for slot in 0..pages.size / page_size {
    raw = pages[slot * page_size..(slot + 1) * page_size]
    if page.decode(raw) is :labeled(page.Page { label: :document(_), .. }) {
      found.push((slot, copy raw))
    }
  }

  found
}

pub fn append_pages(store: Str, raw: [u8]) {
  write_file("{store}/pages", concat([pages_file(store), raw]))
}

pub fn alter_slots(store: Str, first: Size, count: Size, change: fn(edit [u8])) {
  var pages = pages_file(store)
  change(edit pages[first * page_size..(first + count) * page_size])
  write_file("{store}/pages", pages)
}

// Zeros make the slots blank, and any other byte makes them unreadable.
pub fn fill_slots(store: Str, first: Size, count: Size, byte: u8) {
  alter_slots(store, first, count, raw => raw.fill(byte))
}

// Changes the slot that `labels` describes in these words.
pub fn alter_page(store: Str, description: Str, change: fn(edit [u8])) {
  labels = run_command("labels {store}").stdout.lines().map(line => "{line}")
  slot = labels.find_where(line => line.contains(description)) else panic("no {description}")
  alter_slots(store, slot, 1, change)
}

pub fn garble(store: Str, description: Str) {
  alter_page(store, description, raw => raw.fill(0xff))
}

// Changes one bit of a page's text, and leaves its labels.
pub fn damage_text(edit raw: [u8]) { raw[512] ^= 1 }

// Slots that are unreadable for now, and the bytes that they'll have again.
pub data HiddenSlots { store: Text, first: Size, raw: List<u8> }

pub fn hide_slots(store: Str, first: Size, count: Size) -> HiddenSlots {
  raw = slot_bytes(store, first, count)
  fill_slots(store, first, count, 0xff)
  HiddenSlots { store, first, raw }
}

pub fn HiddenSlots.restore(self) {
  alter_slots(@store, @first, @raw.size / page_size, slots => slots.copy_from(@raw))
}
