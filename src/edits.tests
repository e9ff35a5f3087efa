import system { FakeDisk }
import ./page { page_size }
import ./settle
import ./volume { WrongHint }

with Fs, Disk, FileInfo, FileControl = FakeDisk.new(), Listener = listener.Silence {}

fn empty_volume() -> Volume {
  Fs.files["pages"] = []
  Volume.open("pages")
}

fn write(edit volume: Volume, edit directory: Directory, name: Name, number: Int, pages: Size) {
  content = "x".repeat(pages * 3072)
  edition = Edition { number, size: content.size, digest: 0 }
  write_edition(edit volume, edit directory, name, edition, content)
}

test "old slots are used again, and the file shrinks when its end is free" {
  var volume = empty_volume(), directory = Directory {}
  write(edit volume, edit directory, "a", 1, pages: 2)
  write(edit volume, edit directory, "a", 2, pages: 2)
  expect directory.free == [0, 1, 2] and volume.slot_count() == 6

  write(edit volume, edit directory, "a", 3, pages: 1)
  expect directory.free.is_empty() and volume.slot_count() == 2
  expect settle.settle(volume.scan(), Map()) == directory.documents
}

test "a slot that's wrongly listed as free keeps its page" {
  var volume = empty_volume(), directory = Directory {}
  write(edit volume, edit directory, "a", 1, pages: 1)
  before = copy Fs.files["pages"]
  directory.free = [1]
  expect write(edit volume, edit directory, "b", 1, pages: 1) fails WrongHint { slot: 1 }
  expect Fs.files["pages"] == before
}

test "wherever the power fails, the labels show one whole edition" {
  var volume = empty_volume(), directory = Directory {}
  write(edit volume, edit directory, "a", 1, pages: 2)
  Disk.garbles_torn_writes = true
  Disk.power_loss_after = each(0..20)
  var is_done = true
  write(edit volume, edit directory, "a", 2, pages: 2) catch _ { is_done = false }
  _ = take volume
  Disk.restart(each(0..10))

  standing = settle.settle(Volume.open("pages").scan(), Map())["a"]
  expect standing.is_whole()
  expect standing.edition.number == 2 or not is_done
}

// Returns another store's pages, which have one edition of "a" with three pages of text.
fn source_of(number: Int, lost: [Slot] = []) -> (Volume, Entry) {
  Fs.files["source"] = []
  var source = Volume.open("source"), directory = Directory {}
  content = ["x", "y", "z"].map(letter => letter.repeat(3072)).join("")
  edition = Edition { number, size: content.size, digest: 0, made_at: Moment.from_seconds(1) }
  write_edition(edit source, edit directory, "a", edition, content)
  for slot in lost {
    Fs.files["source"][slot * page_size..(slot + 1) * page_size].fill(7)
  }

  theirs = settle.settle(source.scan(), directory.documents)["a"]
  (source, theirs)
}

fn copy_from(edit volume: Volume, edit directory: Directory, number: Int, lost: [Slot] = []) {
  (source, theirs) = source_of(number, lost)
  copy_edition(edit volume, edit directory, source, "a", theirs, Clock.now())
  expect settle.settle(volume.scan(), Map()) == directory.documents
}

test "a copied edition has the same pages, byte for byte" {
  var volume = empty_volume(), directory = Directory {}
  copy_from(edit volume, edit directory, 2)
  expect Fs.files["pages"] == Fs.files["source"]
}

test "a copy frees the old edition only for a whole one with a higher number" {
  var volume = empty_volume(), directory = Directory {}
  write(edit volume, edit directory, "a", 2, pages: 1)
  number = each(1, 2, 3)
  lost: List<Slot> = each([], [0], [2], [0, 1, 2, 3])
  copy_from(edit volume, edit directory, number, lost)
  expect directory.documents["a"].edition.made_at == Moment.from_seconds(1)
  expect directory.free == if number == 3 and not lost.has(2) { [0, 1] } else { [] }
}

test "a second copy of an edition adds only the pages that the first lacked" {
  var volume = empty_volume(), directory = Directory {}
  copy_from(edit volume, edit directory, 1, lost: [1, 2])
  before = copy Fs.files["pages"]
  copy_from(edit volume, edit directory, 1, lost: [2, 3])
  expect Fs.files["pages"] == before + Fs.files["source"][page_size..2 * page_size]
  expect directory.documents["a"].slots.keys().sorted() == [0, 1, 3]
}

test "a page that has gone bad since the scan is a gap, takes no slot, and frees nothing" {
  var volume = empty_volume(), directory = Directory {}
  for number in 1..=2 { write(edit volume, edit directory, "a", number, pages: 2) }
  (source, theirs) = source_of(3)
  bad = each(1..=3)
  Fs.files["source"][bad * page_size + 512] ^= 1
  copy_edition(edit volume, edit directory, source, "a", theirs, Clock.now())
  expect settle.settle(volume.scan(), Map()) == directory.documents
  expect directory.documents["a"].gaps().map(gap => (gap.first, gap.last)) == [(bad, bad)]
  expect directory.free.is_empty() and volume.slot_count() == 6
  expect settle.older_entry(volume.scan(), "a", theirs.edition) is some(older) and older.is_whole()
}
