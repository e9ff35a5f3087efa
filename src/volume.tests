import system { FakeDisk }
import ./testing/drives { Aging, Drive, WeakSlot }
import ./label { Edition, Place }

with Fs, Disk, FileInfo, FileControl = FakeDisk.new()

fn label_of(name: Str, number: Int = 1) -> Label {
  :document(Place { name, edition: Edition { number, size: 3, digest: 7 }, position: 1 })
}

fn page_of(name: Str) -> List<u8> { page.encode(label_of(name), "abc", true) }

fn settled(label: Label) -> Reading { :labeled(Page { label, stage: :settled, is_intact: true }) }

fn volume_of(pages: [List<u8>]) -> Volume {
  Fs.files["s/pages"] = pages.flat_map(raw => copy raw)
  Volume.open("s/pages")
}

test "a page is read only under its own label" {
  volume = volume_of([page_of("a")])
  expect volume.read(0, label_of("a")).1 == page_of("a")
  expect volume.read(0, each(label_of("b"), label_of("a", 2), :free)) fails WrongHint { slot: 0 }
  expect volume.read(1, label_of("a")) fails WrongHint { slot: 1 }
}

test "another owner's page, or an unreadable one, is neither overwritten nor cut off" {
  var volume = volume_of([page_of("a"), List.filled(page_size, u8(1)), page_of("a")])
  before = copy Fs.files["s/pages"]
  slot = each(0..3)
  holder = each(label_of("b"), label_of("a", 2), :free)
  expect volume.overwrite(slot, holder, page_of("b")) fails WrongHint { .. }
  expect volume.stamp(slot, holder) fails WrongHint { .. }
  expect volume.release(slot, holder) fails WrongHint { .. }
  expect volume.cut_off(slot, List.filled(3 - slot, holder)) fails WrongHint { .. }
  expect Fs.files["s/pages"] == before
}

test "a released slot is free, and the last one can be cut off" {
  var volume = volume_of([page_of("a"), page_of("b"), page_of("c")])
  volume.release(0, label_of("a"))
  volume.cut_off(2, [label_of("c")])
  expect volume.scan() == [settled(:free), settled(label_of("b"))]
}

test "two stamps settle a draft" {
  var volume = volume_of([])
  volume.overwrite(0, :free, page.encode(label_of("a"), "abc", false))
  for _ in 0..2 { volume.stamp(0, label_of("a")) }
  expect Fs.files["s/pages"] == page_of("a")
}

test "a page that fails to read at first is tried again" {
  volume = volume_of([page_of("a")])
  for _ in 0..2 { Disk.read_at_yielding.answer_next(:failed(:other)) }
  expect volume.read(0, label_of("a")).1 == page_of("a")
}

test "a scan goes on past a page that the drive can't read" {
  volume = volume_of([page_of("a"), page_of("b")])
  for _ in 0..2 * read_tries { Disk.read_at_yielding.answer_next(:failed(:other)) }
  expect volume.scan() == [:unreadable, settled(label_of("b"))]
}

// A drive on which every read that touches one of these slots fails.
fn bad_sectors(slots: [Slot]) -> Drive {
  :aging(Aging { store: "s", slots: slots.map(slot => WeakSlot { slot }) })
}

test "each reading is that of its own slot, wherever the bad sectors are" {
  count = 2 * pages_per_scan + 3
  volume = volume_of(List.filled_by(count, slot => page_of("{slot}")))
  bad: List<Slot> = each([], [0], [255], [256], [300, 301], [5, count - 1])
  readings = with Disk = bad_sectors(bad) { volume.scan() }
  expect readings == List.filled_by(count, slot => {
    if bad.has(slot) { Reading.unreadable } else { settled(label_of("{slot}")) }
  })
}

test "a page that the drive can't read is neither handed out, overwritten, cut off nor cleared" {
  var volume = volume_of([page_of("a")])
  with Disk = bad_sectors([0]) {
    expect volume.read(0, label_of("a")) fails WrongHint { slot: 0 }
    expect volume.release(0, label_of("a")) fails WrongHint { slot: 0 }
    expect volume.cut_off(0, [label_of("a")]) fails WrongHint { slot: 0 }
    expect not volume.clear(0, [])
  }

  expect Fs.files["s/pages"] == page_of("a")
}

test "a slot is cleared if it's garbled or cut short" {
  var volume = volume_of([List.filled(page_size, u8(1)), page_of("b"), [1]])
  for slot in [0, 2] { expect volume.clear(slot, []) }
  expect volume.scan() == [settled(:free), settled(label_of("b")), settled(:free)]
}

test "a slot isn't cleared if it holds a page, even a damaged one with one label" {
  var raw = page_of("a")
  raw[..each(0, 512, 3584)].fill(1)
  var volume = volume_of([raw])
  expect volume.clear(0, each([], page.tags_on(raw))) fails WrongHint { slot: 0 }
  expect Fs.files["s/pages"] == raw
}

test "a slot with two owners is cleared only if both are given up" {
  mixed = concat([page_of("a")[..512], page_of("b")[512..]])
  var volume = volume_of([mixed])
  tags = volume.disputed_tags(0) else panic("the drive works")
  expect tags.map(tag => copy tag.label) == [label_of("a"), label_of("b")]
  expect volume.clear(0, each(tags[..0], tags[..1], tags[1..])) fails WrongHint { slot: 0 }
  expect Fs.files["s/pages"] == mixed

  expect volume.clear(0, tags)
  expect volume.scan() == [settled(:free)]
}

test "a last page that's cut short has a slot, and keeps its owner" {
  volume = volume_of([page_of("a"), page_of("b").first_items(514)])
  expect volume.scan() == [
    settled(label_of("a")),
    :labeled(Page { label: label_of("b"), stage: :needs(:back), is_intact: false }),
  ]
}

test "a failed sync takes back what was added" {
  var volume = volume_of([page_of("a")])
  volume.overwrite(1, :free, page_of("b"))
  Fs.failing_syncs = 1
  expect volume.sync() fails io.Error { .. }
  expect Fs.files["s/pages"] == page_of("a")
}

test "a failed write takes back what was added since the last sync, and no more" {
  var volume = volume_of([page_of("a")])
  volume.overwrite(1, :free, page_of("b"))
  volume.sync()
  volume.overwrite(2, :free, page_of("c"))
  Fs.free_bytes = 100
  expect volume.overwrite(3, :free, page_of("d")) fails io.Error { reason: :full, .. }
  expect Fs.files["s/pages"] == page_of("a") + page_of("b")
}

test "a failed sync takes back what was added after a cut" {
  var volume = volume_of([page_of("a"), page_of("b")])
  volume.cut_off(1, [label_of("b")])
  volume.overwrite(1, :free, page_of("c"))
  Fs.failing_syncs = 1
  expect volume.sync() fails io.Error { .. }
  expect Fs.files["s/pages"] == page_of("a")
}

test "what a failed sync lost is saved by the next run's sync" {
  var volume = volume_of([page.encode(label_of("a"), "abc", false)])
  for _ in 0..2 { volume.stamp(0, label_of("a")) }
  Fs.failing_syncs = 1
  expect volume.sync() fails io.Error { .. }
  _ = take volume

  var next = Volume.open("s/pages")
  next.sync()
  Disk.restart(0)
  expect Fs.files["s/pages"] == page_of("a")
}
