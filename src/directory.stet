// The directory: hints about where each document's pages are and which slots are free. It's saved
// in a file of labeled pages. Its cover, the anchor, lies among the documents' pages and bears the
// directory's digest, so a directory that's out of date or from another store isn't trusted.
import bytes { Bytes }
import xxh
import ./label { Label, body_size, cover, part_at }
import ./page { page_size }
import ./settle { Documents }
import ./volume { Slot }

pub data Directory {
  documents: Documents = Map(),
  free: List<Slot> = [],  // lowest first
  unreadable: List<Slot> = [],
  slot_count: Slot = 0,
  anchor: Slot = 0,
}

Directory is Bytes { is_saved = true }

// Returns the label for the anchor, and the bytes of the directory's file.
pub fn Directory.to_pages(self) -> (Label, List<u8>) {
  content = bytes.encode(self)
  digest = xxh.xxh64(content)
  var pages = List<u8>()
  for position in 1..=content.size.ceil_div(body_size) {
    part = part_at(content, position)
    pages.extend(page.encode(:directory(digest, position), part, is_committed: true))
  }

  (:directory(digest, cover), pages)
}

// Returns the label that the anchor should have, and the directory. Returns none unless every one
// of its pages is there, in order and undamaged.
pub fn Directory.from_pages(pages: [u8]) -> (Label, Directory)? {
  if pages.is_empty() or pages.size % page_size != 0 { return none }
  :labeled(first) = page.decode(pages[..page_size]) else return none
  :directory(digest, _) = first.label else return none

  var content = List<u8>(), position = 1
  for raw in pages.chunks(page_size) {
    :labeled(found) = page.decode(raw) else return none
    if found.label != :directory(digest, position) or not found.is_intact { return none }
    content.extend(page.body_of(raw))
    position += 1
  }

  var end = 0
  directory = try bytes.try_decode_at<Directory>(content, edit end)
  (:directory(digest, cover), directory)
}
