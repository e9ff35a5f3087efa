// The bytes of a page. Its label is stored twice, so that the loss of one sector, to age or to a
// torn write, never leaves the page without an owner:
//
//   | front label: 512 | body: 3072 | back label: 512 |
import bytes
import xxh
import ./label { Label, Tag, body_size }

pub const page_size = 4096
const sector_size = 512
const checksum_at = sector_size - 8

pub table Side | offset: Size {
  front        | 0
  back         | 3584
}

// How far a page is through its commit. A draft has only a front label. Committing writes the back
// label, and then the front one again. If a committed page loses a label, it goes back a stage.
pub type Stage = draft | needs(Side) | settled

pub data Page { label: Label, stage: Stage, is_intact: Bool }

// What was found in a slot. An unreadable page has no label that can be believed.
pub type Reading = blank | unreadable | labeled(Page)

pub fn Page.is_committed(self) -> Bool { @stage is not :draft }

// Returns the label to write next to commit or mend this page. It's never the only good one.
pub fn Page.side_to_stamp(self) -> Side? {
  match @stage {
    :draft => :back
    :needs(side) => side
    :settled => none
  }
}

fn encode_tag(tag: Tag) -> List<u8> {
  var sector = bytes.encode(tag)
  if sector.size > checksum_at {
    panic("the longest name leaves room for the rest of a label")
  }

  sector.grow_to(checksum_at, 0)
  sector.put_le64(xxh.xxh64(sector))
  sector
}

fn tag_on(raw: [u8], side: Side) -> Tag? {
  require raw.size == page_size

  sector = raw[side.offset..side.offset + sector_size]
  if sector.le64(checksum_at) != xxh.xxh64(sector[..checksum_at]) { return none }
  var at = 0
  bytes.try_decode_at<Tag>(sector, edit at)
}

// Returns what each side says, whether or not it can be believed.
pub fn tags_on(raw: [u8]) -> List<Tag> {
  require raw.size == page_size
  claim every side: Side {
    if tag_on(raw, side) is some(tag) { result.has(tag) }
  }

  Side.all.filter_map(side => tag_on(raw, side))
}

// Returns a page's body, with the zeros that pad it.
pub fn body_of(raw: [u8]) -> [u8] {
  require raw.size == page_size

  raw[sector_size..sector_size + body_size]
}

// Returns a whole page, which is either settled or a draft.
pub fn encode(label: Label, content: [u8], is_committed: Bool) -> List<u8> {
  require content.size <= body_size

  var body = copy content
  body.grow_to(body_size, 0)
  sector = encode_tag(Tag { label, is_committed, body_checksum: xxh.xxh64(body) })
  var raw = concat([sector, body])
  if is_committed { raw.extend(sector) } else { raw.grow_to(page_size, 0) }
  raw
}

// Returns the sector that marks an intact page as committed, on either of its sides.
pub fn stamp(label: Label, raw: [u8]) -> List<u8> {
  encode_tag(Tag { label, is_committed: true, body_checksum: xxh.xxh64(body_of(raw)) })
}

// A free label gives way to the other one, since a write to or from a free page may be torn. Two
// labels that name different owners can't be told apart, so neither is believed.
fn believed_tag(front: Tag?, back: Tag?) -> Tag? {
  first = front else return back
  second = back else return first
  if first.label is :free { return second }
  if second.label is :free { return first }
  if first.label == second.label and first.body_checksum == second.body_checksum { return first }
  none
}

fn commits(tag: Tag?, label: Label) -> Bool {
  tag is some(found) and found.label == label and found.is_committed
}

table stage_of(front_commits: Bool, back_commits: Bool) -> Stage {
  false | false => :draft
  false | true  => :needs(:front)
  true  | false => :needs(:back)
  true  | true  => :settled
}

pub fn decode(raw: [u8]) -> Reading {
  require raw.size == page_size

  front = tag_on(raw, :front)
  back = tag_on(raw, :back)
  tag = believed_tag(front, back) else {
    return if raw.all(byte => byte == 0) { :blank } else { :unreadable }
  }

  :labeled(Page {
    label: tag.label,
    stage: stage_of(commits(front, tag.label), commits(back, tag.label)),
    is_intact: tag.body_checksum == xxh.xxh64(body_of(raw)),
  })
}

// Whether someone who holds the page labeled `holder` may write over these bytes. To take a vacant
// slot, the holder is `:free`. An unreadable page is kept, since it may be somebody's only copy.
pub fn may_overwrite(raw: [u8], holder: Label) -> Bool {
  require raw.size == page_size

  // Neither label names anyone else.
  claim every side: Side {
    if result and tag_on(raw, side) is some(tag) { tag.label is :free or tag.label == holder }
  }

  claim if decode(raw) is :unreadable { not result }
  claim if decode(raw) is :labeled(page) and page.label == holder { result }

  match decode(raw) {
    :blank => true
    :unreadable => false
    :labeled(page) => page.label is :free or page.label == holder
  }
}
