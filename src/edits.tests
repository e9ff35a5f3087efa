import system { FakeDisk }
import ./settle
import ./volume { WrongHint }

with Fs, Disk, FileInfo, FileControl = FakeDisk.new()

fn empty_volume() -> Volume {
  Fs.files["pages"] = []
  Volume.open("pages")
}

fn write(edit volume: Volume, edit directory: Directory, name: Name, number: Int, pages: Size) {
  content = "x".repeat(pages * 3072)
  edition = Edition { number, size: content.size, digest: 0 }
  write_edition(edit volume, edit directory, name, edition, content)
}

test "old slots are used again, and the file shrinks when its end is free" {
  var volume = empty_volume(), directory = Directory {}
  write(edit volume, edit directory, "a", 1, pages: 2)
  write(edit volume, edit directory, "a", 2, pages: 2)
  expect directory.free == [0, 1, 2] and volume.slot_count() == 6

  write(edit volume, edit directory, "a", 3, pages: 1)
  expect directory.free.is_empty() and volume.slot_count() == 2
  expect settle.settle(volume.scan(), Map()) == directory.documents
}

test "a slot that's wrongly listed as free keeps its page" {
  var volume = empty_volume(), directory = Directory {}
  write(edit volume, edit directory, "a", 1, pages: 1)
  before = copy Fs.files["pages"]
  directory.free = [1]
  expect write(edit volume, edit directory, "b", 1, pages: 1) fails WrongHint { slot: 1 }
  expect Fs.files["pages"] == before
}

test "wherever the power fails, the labels show one whole edition" {
  var volume = empty_volume(), directory = Directory {}
  write(edit volume, edit directory, "a", 1, pages: 2)
  Disk.garbles_torn_writes = true
  Disk.power_loss_after = each(0..20)
  var is_done = true
  write(edit volume, edit directory, "a", 2, pages: 2) catch _ { is_done = false }
  _ = take volume
  Disk.restart(each(0..10))

  standing = settle.settle(Volume.open("pages").scan(), Map())["a"]
  expect standing.is_whole()
  expect standing.edition.number == 2 or not is_done
}
