// What a label says: who owns a page, and the page's place in one edition of that owner.
import bytes { Bytes }

// How much of a document one page holds.
pub const body_size = 3072

// A name is in every label of its document, so it has to fit in one.
pub type Name = Text where 1 <= it.size <= 255, "must have from 1 to 255 bytes"

// A name that's printed as it is. Earlier releases took any Name, so a store may have others. A
// byte that isn't UTF-8 arrives as a character that's unsafe to print, and takes four bytes, so
// that's tested before the size.
pub type NewName = Text
  where it.chars.all(char => not char.is_unsafe_to_print()),
    "a name must be UTF-8 with no control characters",
    1 <= it.size <= 255, "must have from 1 to 255 bytes"

// One version of a document. A removal is an edition too, so that it outranks the older ones.
pub data Edition {
  number: Int,
  size: Size,
  // A hash of the content. It tells an edition from an abandoned draft that had the same number.
  digest: u64,
  is_removal: Bool = false,
  // It's never earlier than that of the edition it replaced, even if the clock has been set back.
  // The first release didn't record it.
  made_at: Moment = Moment.epoch(),
} where number >= 1, size == 0 or not is_removal

// Position 0 is the cover, which has no text. So an empty edition has a page too, and a short one
// that loses a page still has another to name it.
pub const cover = 0

// The text is at the positions from 1 to this one.
pub fn Edition.last_position(self) -> Size {
  claim result * body_size >= @size > (result - 1) * body_size

  @size.ceil_div(body_size)
}

// An edit numbers its edition from the pages that it can read, so a later one may have a lower
// number. The numbers only decide between editions that have the same time.
pub fn Edition.is_later_than(self, other: Edition) -> Bool {
  claim result
    == (@made_at > other.made_at or (@made_at == other.made_at and @number > other.number))

  (@made_at, @number) > (other.made_at, other.number)
}

// Two editions share a time and a number only by accident. Breaking the tie by their other fields
// makes the winner independent of where the pages lie.
pub fn Edition.outranks(self, other: Edition) -> Bool {
  claim if @is_later_than(other) { result }
  claim if other.is_later_than(self) { not result }

  if @is_later_than(other) { return true }
  if other.is_later_than(self) { return false }
  if @is_removal != other.is_removal { return other.is_removal }
  if @size != other.size { return @size > other.size }
  @digest > other.digest
}

pub data Place { name: Name, edition: Edition, position: Size }
  where position <= edition.last_position()

pub type Label = free | directory(digest: u64, position: Size) | document(Place)

pub spec fn Label.is_page_of(self, name: Name, edition: Edition, position: Int) -> Bool {
  self is :document(place)
    and place.name == name
    and place.edition == edition
    and place.position == position
}

// A label as it's stored, with the checksum of the page's body.
pub data Tag { label: Label, is_committed: Bool, body_checksum: u64 }

pub Tag is Bytes { is_saved = true }

// Returns the part of `content` that belongs at this position, which is nothing for the cover.
pub fn part_at(content: [u8], position: Size) -> [u8] {
  if position == cover { return content[..0] }
  content[(position - 1) * body_size..].first_items(body_size)
}
