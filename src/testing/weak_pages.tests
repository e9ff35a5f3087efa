// A document of five pages, any of which may come and go, for scenes on an aging drive.
import server/scenarios { CommandResult }
import ../main { weaken }
import ./drives { WeakSlot }
import ./models { gap_model }

// It reads in each scan, and then fails all three tries.
pub fn fickle(slot: Size) -> WeakSlot { WeakSlot { slot, good_reads: 1, comes_and_goes: true } }

// A scan reads a slot once, and --clear reads it twice more before it writes there.
pub type ReadCount = Int where 0 <= it <= 2

// For the cover and each of five pages of text: if it's weak, its good reads, and whether it comes
// and goes.
pub type Weaknesses = [(ReadCount, Bool)?; 6]

pub fn five_pages() -> List<Text> { ["a", "b", "c", "d", "e"].map(letter => letter.repeat(3072)) }

pub fn weaken_from(first: Size, weaknesses: Weaknesses) {
  var weak = List<WeakSlot>()
  for position, weakness in weaknesses {
    (good_reads, comes_and_goes) = weakness else continue
    weak.push(WeakSlot { slot: first + position, good_reads, comes_and_goes })
  }

  weaken("s", weak)
}

// Returns which of the five pages a `get --partial` lacked, having checked that it has the rest,
// that it reports just those gaps, and that only weak pages are among them.
pub fn lost_pages(answer: CommandResult, weaknesses: Weaknesses) -> List<Bool> {
  is_lost = five_pages().map(text => not answer.stdout.contains(text))
  model = gap_model(five_pages(), is_lost)
  expect answer.stdout == model.partial
    and answer.exit_code == if is_lost.has(true) { 4 } else { 0 }
  for extent in model.extents { expect answer.stderr.contains("{extent}\n") }
  for at, lost in is_lost { expect not lost or weaknesses[at + 1] is not none }
  is_lost
}
