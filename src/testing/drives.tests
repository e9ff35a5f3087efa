// Fake drives, for the faults that FakeDisk lacks. Each wraps the Disk that is in force.
import io
import json { Json }
import system { Disk, OpenFile }
import ../page { page_size }

// This slot can be read just so many times. If it comes and goes, it can be read once more after
// every three failures.
pub data WeakSlot { slot: Size, good_reads: Int = 0, comes_and_goes: Bool = false }

// These slots of one store fail to read.
pub data Aging { store: Text, slots: List<WeakSlot> }

pub Aging is Json

// The power fails after some writes, and garbles the whole slot that's being written.
pub data Tearing { writes_left: Int }

// One slot is garbled, just after a given number of writes or of reads.
pub data Garbling { slot: Size, writes_left: Int = 0, reads_left: Int = 0 }

pub type Drive =
  | aging(Aging)
  | tearing(Tearing)
  | garbling(Garbling)
  | sound(store: Text)  // Every page of this store reads in the end, even in a simulation.

pub Drive is Disk {
  fn read_at_yielding(
    edit self,
    file: OpenFile,
    at: Int,
    edit into: [u8],
  ) -> Disk.read_at_yielding {
    match edit self {
      :aging(aging) => aging.read(file, at, edit into)
      :garbling(garbling) => garbling.read(file, at, edit into)
      :sound(store) => read_in_the_end(store, file, at, edit into)
      :tearing(_) => Disk.read_at_yielding(file, at, edit into)
    }
  }

  fn write_at(edit self, file: OpenFile, at: Int, data: [u8]) -> Disk.write_at {
    match edit self {
      :tearing(tearing) => tearing.write(file, at, data)
      :garbling(garbling) => garbling.write(file, at, data)
      :aging(_) | :sound(_) => Disk.write_at(file, at, data)
    }
  }

  fn truncate_and_reopen(self, file: OpenFile, size: Int) -> Disk.truncate_and_reopen {
    // With no power, the run can't take back what it added.
    if self is :tearing(_) { return :failed(:other) }
    Disk.truncate_and_reopen(file, size)
  }

  forward open, open_like, open_to_change, open_above, save_target, draft, draft_in_turn, draft_like
  forward create_to_replace, publish, copy_range, read_at, sync, sync_yielding, resize, reserve
  forward size, stat_file, lock, is_locked, sync_parent, unlink, keep_open, free_space, close
  forward real_path
}

fn is_pages_of(store: Str, file: OpenFile) -> Bool {
  pages = io.stat("./{store}/pages") catch _ { none } else return false
  Disk.stat_file(file) is :ok(opened) and opened.is_same_file(pages)
}

fn garble(file: OpenFile, slot: Int) {
  _ = Disk.write_at(file, slot * page_size, List.filled(page_size, u8(0x55)))
}

fn WeakSlot.count_read(edit self) {
  @good_reads -= 1
  if @comes_and_goes and @good_reads == -3 { @good_reads = 1 }
}

fn Aging.read(edit self, file: OpenFile, at: Int, edit into: [u8]) -> Disk.read_at_yielding {
  if not is_pages_of(@store, file) { return Disk.read_at_yielding(file, at, edit into) }
  (first, end) = (at / page_size, (at + into.size).ceil_div(page_size))
  is_failing = @slots.any(weak => first <= weak.slot < end and weak.good_reads <= 0)
  for edit weak in @slots {
    if first <= weak.slot < end and (weak.good_reads <= 0) == is_failing { weak.count_read() }
  }

  if is_failing { :failed(:other) } else { Disk.read_at_yielding(file, at, edit into) }
}

fn Tearing.write(edit self, file: OpenFile, at: Int, data: [u8]) -> Disk.write_at {
  @writes_left -= 1
  if @writes_left >= 0 { return Disk.write_at(file, at, data) }
  if @writes_left == -1 { garble(file, at / page_size) }
  :failed(:other)
}

fn Garbling.read(edit self, file: OpenFile, at: Int, edit into: [u8]) -> Disk.read_at_yielding {
  answer = Disk.read_at_yielding(file, at, edit into)
  @reads_left -= 1
  if @reads_left == 0 { garble(file, @slot) }
  answer
}

fn Garbling.write(edit self, file: OpenFile, at: Int, data: [u8]) -> Disk.write_at {
  answer = Disk.write_at(file, at, data)
  @writes_left -= 1
  if @writes_left == 0 { garble(file, @slot) }
  answer
}

fn read_in_the_end(store: Str, file: OpenFile, at: Int, edit into: [u8]) -> Disk.read_at_yielding {
  loop {
    answer = Disk.read_at_yielding(file, at, edit into)
    if answer is not :failed(:other) or not is_pages_of(store, file) { return answer }
  }
}
