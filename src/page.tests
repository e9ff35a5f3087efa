import codec
import ./label { Edition, Place }

fn label_of(name: Str) -> Label {
  :document(Place { name, edition: Edition { number: 1, size: 3, digest: 7 }, position: 1 })
}

fn reading(name: Str, stage: Stage, is_intact: Bool = true) -> Reading {
  :labeled(Page { label: label_of(name), stage, is_intact })
}

test "a page reads back as it was written" (label: Label, content: List<u8>, is_committed: Bool) {
  part = content.first_items(body_size)
  raw = encode(label, part, is_committed)
  stage: Stage = if is_committed { :settled } else { :draft }
  expect decode(raw) == :labeled(Page { label, stage, is_intact: true })
  expect body_of(raw).starts_with(part)
}

// The page that holds "Ada\n" for "south", with its label given in hex.
fn stored_page(tag: Str, checksum: Str) -> List<u8> {
  sector = codec.from_hex(tag + "00".repeat(504 - tag.size / 2) + checksum) else panic("it's hex")
  concat([sector, "Ada\n", List.filled(3068, u8(0)), sector])
}

fn stored_label(made_at: Moment) -> Label {
  edition = Edition { number: 1, size: 4, digest: xxh.xxh64("Ada\n"), made_at }
  :document(Place { name: "south", edition, position: 1 })
}

// Stores outlive releases. These bytes are from a store that the first one wrote.
test "a page from the first release is read, and its labels can be mended" {
  tag = "83822d6ae103e201c1f7dd831905df3045dd847423766bf9acfcfa00011f221c4bc3fa859f6d04"
    + "45736f757468011f61dbc48b0c8cff8c"
  var raw = stored_page(tag, "5e44017721abbf35")
  label = stored_label(Moment.epoch())
  expect decode(raw) == :labeled(Page { label, stage: :settled, is_intact: true })
  sector = stamp(label, raw)
  raw[3584..].copy_from(sector)
  expect decode(raw) == :labeled(Page { label, stage: :settled, is_intact: true })
}

test "a page's layout doesn't change" {
  tag = "83822d6ae103e201c1f7dd831905df3045dd857423766b2aa7f9acfcfa00011e00809828176506"
    + "1f221c4bc3fa859f6d0445736f757468011f61dbc48b0c8cff8c"
  raw = stored_page(tag, "3cdabc05bc94b0a3")
  label = stored_label(Moment.from_seconds(1_800_000_000))
  expect decode(raw) == :labeled(Page { label, stage: :settled, is_intact: true })
  expect encode(label, "Ada\n", true) == raw
}

test "the largest label fits" {
  made_at = Moment.from_seconds(576_460_752_303)
  edition = Edition { number: Int.max_value(), size: 1 << 56, digest: u64.max_value(), made_at }
  label =
    Label.document(Place { name: "n".repeat(255), edition, position: edition.last_position() })
  expect decode(encode(label, "", true)) is :labeled(page) and page.label == label
}

test "a draft is committed by its back label, and then settled by its front one" {
  var raw = encode(label_of("a"), "abc", false)
  sector = stamp(label_of("a"), raw)
  raw[3584..].copy_from(sector)
  expect decode(raw) == reading("a", :needs(:front))
  raw[..512].copy_from(sector)
  expect raw == encode(label_of("a"), "abc", true)
}

test "a change to any byte is noticed, and the page keeps its owner" {
  for at in 0..page_size {
    var raw = encode(label_of("a"), "abc", true)
    raw[at] ^= 1
    expect decode(raw) == match at {
      0..=511 => reading("a", :needs(:front))
      512..=3583 => reading("a", :settled, is_intact: false)
      else => reading("a", :needs(:back))
    }
  }
}

test "a page with no label, or with two owners, is unreadable unless it's all zeros" {
  expect decode(List.filled(page_size, u8(0))) == :blank
  expect decode(List.filled(page_size, u8(1))) == :unreadable
  mixed = concat([encode(label_of("a"), "", true)[..512], encode(label_of("b"), "", true)[512..]])
  expect decode(mixed) == :unreadable
}

test "labels that disagree about the text aren't believed" {
  (one, other) = (encode(label_of("a"), "abc", true), encode(label_of("a"), "xyz", true))
  expect decode(concat([one[..3584], other[3584..]])) == :unreadable
}

test "a page that's half freed still has its owner" {
  (owned, free) = (encode(label_of("a"), "", true), encode(:free, "", true))
  expect decode(concat([free[..512], owned[512..]])) == reading("a", :needs(:front))
  expect decode(concat([owned[..512], free[512..]])) == reading("a", :needs(:back))
}
