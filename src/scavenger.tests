import system { FakeDisk }
import ./label { Place }

with Fs, Disk, FileInfo, FileControl = FakeDisk.new()

fn edition(number: Int) -> Edition { Edition { number, size: 1, digest: 0 } }

// A page of "a", whose editions have a cover and one page of text.
fn page_of(number: Int, position: Size, is_committed: Bool = true) -> List<u8> {
  place = Place { name: "a", edition: edition(number), position }
  page.encode(:document(place), if position == cover { "" } else { "x" }, is_committed)
}

fn free_page() -> List<u8> { page.encode(:free, "", true) }

fn filled_page(byte: u8) -> List<u8> { List.filled(4096, byte) }

// Returns the pages as a scavenge leaves them.
fn scavenged(pages: [List<u8>], remembered: Documents = Map()) -> List<List<u8>> {
  Fs.files["pages"] = pages.flat_map(raw => copy raw)
  var volume = Volume.open("pages")
  directory = Survey(volume.scan(), remembered, Clock.now()).repair(edit volume)
  again = Survey(volume.scan(), Map(), Clock.now())
  expect directory.documents == again.documents and directory.free == again.free
  Fs.files["pages"].chunks(4096).map(raw => copy raw)
}

test "an edit that wasn't committed is undone" {
  expect scavenged([page_of(1, 0), page_of(1, 1), page_of(2, 0, false), page_of(2, 1, false)])
    == [page_of(1, 0), page_of(1, 1)]
}

test "an edit that has one committed page is finished" {
  expect scavenged([page_of(1, 0), page_of(1, 1), page_of(2, 0), page_of(2, 1, false)])
    == [free_page(), free_page(), page_of(2, 0), page_of(2, 1)]
}

test "a lost cover is made again, and a blank slot is freed, but an unreadable one is kept" {
  expect scavenged([filled_page(0), page_of(1, 1), filled_page(7)])
    == [free_page(), page_of(1, 1), filled_page(7), page_of(1, 0)]
}

test "a lost label is mended" {
  var raw = page_of(1, 1)
  at = each(0, 3584)
  raw[at..at + 512].fill(7)
  expect scavenged([page_of(1, 0), raw]) == [page_of(1, 0), page_of(1, 1)]
}

test "an older edition is kept while the newest has a gap" {
  pages = [page_of(1, 0), page_of(1, 1), page_of(2, 0)]
  expect scavenged(pages) == pages
}

test "a document that only the directory remembers gets a cover, so its gap lasts" {
  expect scavenged([], Documents.of_pairs([("a", Entry(edition(3)))])) == [page_of(3, 0)]
}

test "an edition that only the directory remembers is reported" {
  readings = [page_of(1, 0), page_of(1, 1)].map(raw => page.decode(raw))
  var known = Entry(edition(3))
  known.place(cover, each(0, 2))
  survey = Survey(readings, Documents.of_pairs([("a", known)]), Clock.now())
  expect survey.lost_editions == [("a", edition(3))] and survey.has_lost_text()
}

test "so is one that only won a tie with the edition that now stands" {
  readings = [page_of(1, 0), page_of(1, 1)].map(raw => page.decode(raw))
  var known = Entry(Edition { ..edition(1), digest: 9 })
  known.place(cover, 0)
  survey = Survey(readings, Documents.of_pairs([("a", known)]), Clock.now())
  expect survey.lost_editions == [("a", known.edition)]
}
