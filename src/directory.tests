import ./entry { Entry }
import ./label { Edition }

fn directory_of(document_count: Size) -> Directory {
  var directory = Directory { free: [1, 2], slot_count: document_count + 3 }
  for index in 0..document_count {
    var entry = Entry(Edition { number: 1, size: 0, digest: 0 })
    entry.place(cover, index + 3)
    directory.documents["plot {index}"] = entry
  }

  directory
}

test "a directory reads back, with the same label for its anchor" {
  directory = directory_of(each(0, 1, 500))
  (anchor, pages) = directory.to_pages()
  expect Directory.from_pages(pages) == (anchor, directory)
}

test "a directory with a page that's missing, damaged, moved or foreign isn't read" {
  (pages, other) = (directory_of(500).to_pages().1, directory_of(501).to_pages().1)
  expect pages.size >= 3 * page_size
  (first, second, rest) = (pages[..4096], pages[4096..8192], pages[8192..])
  var damaged = copy pages
  damaged[5000] ^= 1

  expect Directory.from_pages([]) is none
  expect Directory.from_pages(first) is none
  expect Directory.from_pages(pages[..5000]) is none
  expect Directory.from_pages(damaged) is none
  expect Directory.from_pages(concat([second, first, rest])) is none
  expect Directory.from_pages(concat([first, other[4096..8192], rest])) is none
}
