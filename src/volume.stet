// The file of pages. Whatever the caller believes about a slot, its label is checked here before
// the slot is read or overwritten.
import file_details
import io
import system { Disk, FsError }
import ./label { Label, Tag }
import ./page { Page, Reading, page_size }

// Where a page lies in the file, counted in pages.
pub type Slot = Int where 0 <= it < 1 << 50

// A slot doesn't hold what it was believed to. A user only sees this if it happens again straight
// after a scavenge.
pub data WrongHint { slot: Slot }

WrongHint is Shown {
  fn text(self) -> LogLine { "slot {@slot} doesn't read the same way twice" }
}

const pages_per_scan = 256

// An aging drive often reads a weak sector at a later try.
const read_tries = 3

pub type Volume {
  file: io.File,
  size: Size,
  // All that lies beyond this size was added by this run, and may not be on the disk yet.
  synced_size: Size,
  // The offset and size of each write since the last sync.
  unsynced: List<(Size, Size)> = [],
  // Why the file could only be opened for reading.
  write_refusal: FsError?,
}

// Waits until no other run has the file, and keeps the others out until the Volume is dropped.
pub fn Volume.open(path: Path) -> Volume {
  var write_refusal: FsError? = none
  file = io.open_to_write(path, create: false) catch e {
    if e.reason is not :denied | :read_only { fail e }
    write_refusal = e.reason
    io.open(path)
  }

  locked(file, write_refusal)
}

// The same, but nothing can be written through it, and it lets in other runs that can't write.
pub fn Volume.open_to_read(path: Path) -> Volume {
  locked(file_details.open_regular_file(path), write_refusal: :read_only)
}

fn locked(take file: io.File, write_refusal: FsError?) -> Volume {
  // Only a run that may write can take the exclusive lock.
  file.lock(shared: write_refusal is not none)
  size = file.size()
  Volume { file, size, synced_size: size, write_refusal }
}

// A page that the end of the file cuts short counts too, and the rest of it reads as zeros.
pub fn Volume.slot_count(self) -> Slot { @size.ceil_div(page_size) }

// Returns none if the drive can't read these slots.
fn read_slots(file: io.File, first: Slot, count: Size) -> List<u8>? {
  claim if succeeds and result is some(raw) { raw.size == count * page_size }
  claim if succeeds and result is some(raw) {
    any io.File.read_at(_, at, filled) returned _ { at == first * page_size and filled == raw }
  }

  var raw = List.filled(count * page_size, u8(0))
  for _ in 0..read_tries {
    _ = file.read_at(first * page_size, edit raw) catch io.Error { reason: :other, .. } { continue }
    return raw
  }

  none
}

// The reading was decoded from this slot's own bytes, or else a read of just this slot failed.
spec fn is_reading_of(slot: Int, reading: Reading) -> Bool {
  any read_slots(_, first, count) returned answer {
    first <= slot < first + count and match answer {
      some(raw) => raw.size == count * page_size
        and reading == page.decode(raw[(slot - first) * page_size..(slot - first + 1) * page_size])
      none => count == 1 and reading is :unreadable
    }
  }
}

spec fn are_readings_in_order(readings: [Reading]) -> Bool {
  every slot, reading in readings { is_reading_of(slot, reading) }
}

pub fn Volume.look(self, slot: Slot) -> Reading {
  claim if succeeds { is_reading_of(slot, result) }

  read_slots(@file, slot, 1).map(raw => page.decode(raw)) else :unreadable
}

// Returns what's in every slot, and goes on past the ones that the drive can't read.
pub fn Volume.scan(self) -> List<Reading> {
  claim if succeeds {
    result.size == @slot_count() and are_readings_in_order(result)
  }

  var readings = List<Reading>()
  for first in 0..@slot_count() by pages_per_scan {
    // Each slot before `first` has its own reading, however its chunk was read.
    invariant readings.size == min(first, @slot_count()) and are_readings_in_order(readings)

    count = min(pages_per_scan, @slot_count() - first)
    if read_slots(@file, first, count) is some(chunk) {
      for at in 0..count {
        readings.push(page.decode(chunk[at * page_size..(at + 1) * page_size]))
      }

      continue
    }

    for slot in first..first + count { readings.push(@look(slot)) }
  }

  readings
}

// Returns the intact page that has this label, and its bytes.
pub fn Volume.read(self, slot: Slot, label: Label) -> (Page, List<u8>) {
  claim if succeeds {
    result.1.size == page_size and page.decode(result.1) == :labeled(result.0)
  }

  claim if succeeds { result.0.label == label and result.0.is_intact }

  raw = read_slots(@file, slot, 1) else fail WrongHint { slot }
  :labeled(found) = page.decode(raw) else fail WrongHint { slot }
  if found.label != label or not found.is_intact { fail WrongHint { slot } }
  (found, raw)
}

pub fn Volume.check_writable(self) {
  if @write_refusal is some(reason) { fail @file.error(reason) }
}

fn check_holder(file: io.File, slot: Slot, holder: Label) {
  claim if succeeds {
    last read_slots(_, slot, 1) returned some(raw) and page.may_overwrite(raw, holder)
  }

  raw = read_slots(file, slot, 1) else fail WrongHint { slot }
  if not page.may_overwrite(raw, holder) { fail WrongHint { slot } }
}

// Writes within one slot, which has to be vacant or be labeled `holder`.
pub fn Volume.overwrite(edit self, slot: Slot, holder: Label, data: [u8], offset: Size = 0) {
  require offset + data.size <= page_size
  claim before io.File.write_at(_, at, written) {
    last read_slots(_, slot, 1) returned some(raw)
      and page.may_overwrite(raw, holder)
      and slot * page_size <= at
      and at + written.size <= (slot + 1) * page_size
  }

  @check_writable()
  check_holder(@file, slot, holder)
  @write(slot * page_size + offset, data)
}

fn Volume.write(edit self, at: Size, data: [u8]) {
  @unsynced.push((at, data.size))
  @file.write_at(at, data) catch e {
    @undo_growth() catch _ {}  // The first failure is the one to report.
    fail e
  }

  @size = max(@size, at + data.size)
}

// Takes a page one stage nearer to settled, if it isn't there yet.
pub fn Volume.stamp(edit self, slot: Slot, label: Label) {
  (found, raw) = @read(slot, label)
  side = found.side_to_stamp() else return
  @overwrite(slot, label, page.stamp(label, raw), side.offset)
}

// Frees a slot that's vacant or is labeled `holder`.
pub fn Volume.release(edit self, slot: Slot, holder: Label) {
  @overwrite(slot, holder, page.encode(:free, "", is_committed: true))
}

// Returns the labels in an unreadable slot, or none if the drive can't read it. It has no label, or
// else two that disagree. Fails if the slot now holds a page that can be read.
pub fn Volume.disputed_tags(self, slot: Slot) -> List<Tag>? {
  raw = try read_slots(@file, slot, 1)
  if page.decode(raw) is :labeled(_) { fail WrongHint { slot } }
  page.tags_on(raw)
}

// Frees a slot that's still unreadable, and has no label but those in `given_up`. Returns false,
// and leaves it, if the drive can't read it.
pub fn Volume.clear(edit self, slot: Slot, given_up: [Tag]) -> Bool {
  claim if succeeds { result == io.File.write_at returned _ }
  claim before io.File.write_at(_, at, written) {
    at == slot * page_size
      and written.size == page_size
      and last read_slots(_, slot, 1) returned some(raw)
      and page.decode(raw) is not :labeled(_)
      and every tag in page.tags_on(raw) { given_up.has(tag) }
  }

  @check_writable()
  tags = @disputed_tags(slot) else return false
  if tags.any(tag => not given_up.has(tag)) { fail WrongHint { slot } }
  @write(slot * page_size, page.encode(:free, "", is_committed: true))
  true
}

// Cuts off the slots from `first` on. Each has to be vacant or have its label in `holders`.
pub fn Volume.cut_off(edit self, first: Slot, holders: [Label]) {
  require first + holders.size == @slot_count()
  claim before io.File.resize(_, size) {
    size == first * page_size
      and old @size <= (first + holders.size) * page_size
      and every at in 0..holders.size { check_holder(_, first + at, holders[at]) returned _ }
  }

  @check_writable()
  for at, holder in holders { check_holder(@file, first + at, holder) }
  @file.resize(first * page_size)
  @size = first * page_size
  @synced_size = min(@synced_size, @size)
}

pub fn Volume.sync(edit self) {
  @check_writable()
  @file.sync() catch e {
    @recover() catch _ {}  // The first failure is the one to report.
    fail e
  }

  @synced_size = @size
  @unsynced.clear()
}

// Cuts off what this run has added since its last sync, which gives a full drive its space back.
fn Volume.undo_growth(edit self) {
  match Disk.truncate_and_reopen(@file.handle, @synced_size) {
    :ok(handle) => @file = io.File.of(handle, @file.name)
    :failed(reason) => fail @file.error(reason)
  }

  @size = @synced_size
}

// The writes that a failed sync lost still read back, but no later sync saves them, and the next
// run would build on them. So they're cut off, or written again just as they read.
fn Volume.recover(edit self) {
  @undo_growth()
  for (at, size) in @unsynced {
    if at + size <= @size { rewrite(@file, at, size) }
  }
}

fn rewrite(file: io.File, at: Size, size: Size) {
  claim before io.File.write_at(_, to, written) {
    to == at and last io.File.read_exact(_, at, size) returned some(same) and written == same
  }

  same = file.read_exact(at, size) else fail file.error(:changed)
  file.write_at(at, same)
}
