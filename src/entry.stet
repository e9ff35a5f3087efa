// Where the pages of one edition lie, and which of them are missing.
import bytes { Bytes }
import ./label { Edition, Label, Name, Place, cover }
import ./volume { Slot }

// `slots` is keyed by position.
pub type Entry { pub readonly edition: Edition, pub readonly slots: Map<Size, Slot> }
  claim every position, _ in @slots { position <= @edition.last_position() }

pub Entry is Bytes

// A run of missing positions, including both ends.
pub data Gap { first: Size, last: Size }

pub fn Entry.new(edition: Edition) -> Entry { Entry { edition, slots: Map() } }

pub fn Entry.place(edit self, position: Size, slot: Slot) {
  require position <= @edition.last_position()

  @slots[position] = slot
}

pub fn Entry.forget(edit self, position: Size) { _ = @slots.swap_remove(position) }

pub fn Entry.label_at(self, name: Name, position: Size) -> Label {
  :document(Place { name, edition: @edition, position })
}

pub spec fn Entry.has_all_text(self) -> Bool {
  every position in 1..=@edition.last_position() { @slots.has(position) }
}

// Whether all of its text is there. A lost cover can be made again.
pub fn Entry.is_whole(self) -> Bool {
  claim result == @has_all_text()

  // The positions differ and are all in range, so counting them is enough.
  spec (first, end) = (if @slots.has(cover) { 0 } else { 1 }, @edition.last_position() + 1)
  proof pigeonhole_in_range(@slots.keys(), position => position, first, end)
  prove if @has_all_text() { @slots.size >= end - first } by {
    prove every position in first..end { @slots.keys().has(position) }
    pigeonhole(range_list(first, end), position => position, @slots.keys())
  }

  @slots.size == @edition.last_position() + if @slots.has(cover) { 1 } else { 0 }
}

// Returns the positions, in order, of the text that `other` has and this entry lacks.
pub fn Entry.fillable_from(self, other: Entry) -> List<Size> {
  claim every position: Size {
    result.has(position)
      == (position >= 1 and other.slots.has(position) and not @slots.has(position))
  }

  other.slots.keys().filter(position => position != cover and not @slots.has(position)).sorted()
}

// Returns the gaps in the text, in order. It takes no longer for a long gap than for a short one.
pub fn Entry.gaps(self) -> List<Gap> {
  // Every missing page is in a gap, and no other page is.
  claim every position in 1..=@edition.last_position() {
    @slots.has(position) or any gap in result { gap.first <= position <= gap.last }
  }

  claim every gap in result {
    1 <= gap.first <= gap.last <= @edition.last_position()
      and every position in gap.first..=gap.last { not @slots.has(position) }
  }

  gaps_between(@slots.keys().sorted(), @edition.last_position())
}

fn gaps_between(present: [Size], last: Size) -> List<Gap> {
  proved require present.is_sorted() and every position in present { position <= last }
  claim every position in 1..=last {
    present.has(position) or any gap in result { gap.first <= position <= gap.last }
  }

  claim every gap in result {
    1 <= gap.first <= gap.last <= last
      and every position in present { position < gap.first or position > gap.last }
  }

  var gaps = List<Gap>(), next = 1
  for at, position in present {
    invariant next == if at == 0 { 1 } else { present[at - 1] + 1 }

    if position > next { gaps.push(Gap { first: next, last: position - 1 }) }
    next = position + 1
  }

  if next <= last { gaps.push(Gap { first: next, last }) }
  gaps
}
