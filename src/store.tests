import random
import system { FakeDisk, FsError }
import tasks
import ./testing/drives { Drive, Garbling }

with Fs, Disk, FileInfo, FileControl = FakeDisk.new(), Listener = listener.Silence {}

type Plot = north | south | east

// Sizes on each side of a page's end.
table Length | bytes: Size {
  empty      | 0
  short      | 5
  one_page   | 3072
  just_over  | 3073
  long       | 10_000
}

// No two pages of it are alike.
fn text_of(size: Size, seed: u8) -> List<u8> {
  List.filled_by(size, at => u8.wrap(at + at / 3072 + Int(seed)))
}

fn create() { _ = Store.create("s") }

// Why each scavenge was made, since the store was.
fn causes() -> List<Cause> {
  Listener.surveyed.calls[1..].map(call => copy call.args.cause)
}

// Like each command, these open the store afresh.
fn put(name: Name, content: [u8], mode: EditMode = :forced) -> Int {
  var store = Store.open("s")
  store.put(name, content, mode).number
}

fn remove(name: Name) {
  var store = Store.open("s")
  store.remove(name)
}

fn pieces_of(name: Name) -> List<Piece>? {
  var store = Store.open("s")
  document = store.get(name) catch NoSuchDocument(_) { return none }
  document.pieces
}

fn whole(content: [u8]) -> List<Piece>? { [Piece.text(copy content)] }

fn names() -> List<Name> {
  var store = Store.open("s")
  store.list().map(((name, _)) => copy name)
}

type Step = put(Plot, Length, u8) | remove(Plot) | erase_directory | restore_directory(u8)

test "the store agrees with a map, whatever happens to its directory" (steps: List<Step>) {
  create()
  var model = Map<Text, List<u8>>(), directories = List<List<u8>>()
  for step in steps {
    directories.push(Fs.files["s/directory"])
    match step {
      :put(plot, length, seed) => {
        _ = put(plot.name, text_of(length.bytes, seed))
        model[plot.name] = text_of(length.bytes, seed)
      }
      :remove(plot) if model.swap_remove(plot.name) is none => {
        expect remove(plot.name) fails NoSuchDocument { .. }
      }
      :remove(plot) => remove(plot.name)
      :erase_directory => Fs.files["s/directory"] = []
      :restore_directory(age) => {
        Fs.files["s/directory"] = directories[Int(age) % directories.size]
      }
    }

    expect names().join(" ") == model.keys().sorted().join(" ")
    for plot in Plot.all {
      expect pieces_of(plot.name)
        == if model.get(plot.name) is some(text) { whole(text) } else { none }
    }
  }
}

test "editions count up through a removal, and the same content makes no new one" {
  create()
  expect put("a", "one") == 1 and put("a", "two") == 2 and put("a", "two") == 2
  remove("a")
  expect put("a", "") == 4
}

test "a healthy store isn't scavenged, and doesn't grow as a document is edited" {
  create()
  for seed in 0..20 {
    var store = Store.open("s")
    _ = store.put("a", text_of(10_000, u8(seed)), :from_stdin)
    expect causes().is_empty()
  }

  expect Fs.files["s/pages"].size <= 10 * 4096
}

// The hints pass every test that the store makes as it opens, so only the labels can show this.
test "a put steps around another document's page that the directory lists as free" {
  create()
  _ = put("a", "keep")
  var store = Store.open("s")
  store.directory.free = [store.directory.documents["a"].slots[1]]
  _ = store.put("b", "new", :from_stdin)
  expect causes() is [:wrong_hint(_)]
  expect store.get("a").pieces == whole("keep") and store.get("b").pieces == whole("new")
}

test "pages are found wherever they've been moved" (seed: u64) {
  create()
  for plot in Plot.all { _ = put(plot.name, text_of(10_000, u8(Int(plot)))) }
  var pages = Fs.files["s/pages"].chunks(4096).map(raw => copy raw), rng = random.new(seed)
  rng.shuffle(edit pages)
  Fs.files["s/pages"] = pages.flat_map(raw => copy raw)
  for plot in Plot.all {
    expect pieces_of(plot.name) == whole(text_of(10_000, u8(Int(plot))))
  }
}

fn replace_cover(name: Name, raw: [u8]) {
  slot = Store.open("s").directory.documents[name].slots[cover]
  Fs.files["s/pages"][slot * 4096..(slot + 1) * 4096].copy_from(raw)
}

// The anchor is still in place, so only the cover can show that the directory is wrong.
test "a removal isn't believed if its cover has given way to a later edition" {
  create()
  _ = put("a", "text")
  remove("a")
  later = Entry(Edition { number: 3, size: 0, digest: xxh.xxh64("") })
  replace_cover("a", page.encode(later.label_at("a", cover), "", true))
  if each(true, false) {
    expect pieces_of("a") == whole("")
  } else {
    remove("a")
    Fs.files["s/directory"] = []
    expect pieces_of("a") is none
  }
}

test "a removal's lost cover is made again as soon as the document is asked for" {
  create()
  _ = put("a", "text")
  earlier = copy Fs.files["s/pages"]
  remove("a")
  replace_cover("a", List.filled(4096, u8(0)))
  if each(true, false) {
    expect pieces_of("a") is none
  } else {
    expect remove("a") fails NoSuchDocument { .. }
  }

  Fs.files["s/directory"] = []
  Fs.files["s/pages"].extend(earlier)
  expect pieces_of("a") is none
}

type Damage = zeroed | garbled | bit_of_text | front_label | back_label

// Returns whether the page's text is lost.
fn damage(edit raw: [u8], kind: Damage) -> Bool {
  match kind {
    :zeroed => raw.fill(0)
    :garbled => raw.fill(0x55)
    :bit_of_text => raw[512] ^= 1
    :front_label => raw[..512].fill(0x55)
    :back_label => raw[3584..].fill(0)
  }

  kind is :zeroed | :garbled | :bit_of_text
}

// Returns the text of each page, or none where there's a gap.
fn pages_of(pieces: [Piece]) -> List<List<u8>?> {
  var found = List<List<u8>?>()
  for piece in pieces {
    match piece {
      :text(text) => for part in text.chunks(3072) { found.push(copy part) }
      :gap(gap) => for _ in gap.first..=gap.last { found.push(none) }
    }
  }

  found
}

test "exactly the lost pages are gaps, and the rest of the text is right" (
  damages: [Damage?; 6],
  erases_directory: Bool,
) {
  create()
  content = text_of(4 * 3072, 0)
  _ = put("a", content)

  // Slot 0 has the cover, 1 to 4 the text, and 5 the anchor.
  var expected = List<List<u8>?>(), has_label = false
  for slot, kind in damages {
    edit pages = Fs.files["s/pages"]
    is_lost = kind is some(how) and damage(edit pages[slot * 4096..(slot + 1) * 4096], how)
    if slot <= 4 and kind != some(:zeroed) and kind != some(:garbled) { has_label = true }
    if 1 <= slot <= 4 {
      expected.push(if is_lost { none } else { copy content[(slot - 1) * 3072..slot * 3072] })
    }
  }

  if erases_directory { Fs.files["s/directory"] = [] }
  pieces = pieces_of("a") else {
    expect erases_directory and not has_label
    return
  }

  expect pages_of(pieces) == expected
}

fn slot_of(name: Name, edition_number: Int, position: Size) -> Slot? {
  Volume.open("s/pages").scan().find_where(reading => {
    reading is :labeled(page.Page { label: :document(place), is_intact: true, .. })
      and place.name == name
      and place.edition.number == edition_number
      and place.position == position
  })
}

// What a document should hold, with none for each page that's lost.
data ModelDocument { number: Int, pages: List<List<u8>?> }

type Mishap =
  | put(Plot, Length, Bool)
  | remove(Plot)
  | damage(Plot, u8, Damage)
  | erase_directory
  | scavenge
  | read(Plot)

fn scavenge() {
  var store = Store.open("s")
  _ = store.scavenge_or_go_on(:requested)
  expect store.saving() is :saved
}

fn expect_as_in(model: Map<Text, ModelDocument>, name: Name) {
  expect pieces_of(name).map(pieces => pages_of(pieces))
    == model.get(name).map(known => copy known.pages)
}

// Nothing is read unless a step says so, so edits meet damage that hasn't been found yet.
test "edits, damage and scavenges in any order lose only the damaged text" (steps: List<Mishap>) {
  create()
  var model = Map<Text, ModelDocument>()
  for step in [Mishap.put(:north, :long, false), :put(:south, :just_over, false)] + steps {
    match step {
      :put(plot, length, is_revised) => {
        content = text_of(length.bytes, if is_revised { 1 } else { 0 })
        pages = content.chunks(3072).map(part => some(copy part))
        model[plot.name] = ModelDocument { number: put(plot.name, content), pages }
      }
      :remove(plot) => if model.swap_remove(plot.name) is not none { remove(plot.name) }
      :damage(plot, choice, kind) => {
        edit known = model.get(plot.name) else continue
        at = Int(choice) % 4
        slot = slot_of(plot.name, known.number, at + 1) else continue
        is_lost = damage(edit Fs.files["s/pages"][slot * 4096..(slot + 1) * 4096], kind)

        // A scavenge mends a lost label, so that the page outlives the loss of its other one.
        if is_lost { known.pages[at] = none } else { scavenge() }
      }
      :erase_directory => Fs.files["s/directory"] = []
      :scavenge => scavenge()
      :read(plot) => expect_as_in(model, plot.name)
    }
  }

  for plot in Plot.all { expect_as_in(model, plot.name) }
}

test "putting just the text before a gap makes a new edition, with no gap" {
  create()
  content = text_of(2 * 3072, 0)
  _ = put("a", content)
  Fs.files["s/pages"][2 * 4096..3 * 4096].fill(0)
  expect put("a", content[..3072]) == 2
  expect pieces_of("a") == whole(content[..3072])
}

test "a draft of other text doesn't fill a gap, though its number and size are the same" {
  create()
  _ = put("a", "Ada")
  abandoned = Store.open("s").directory.documents["a"].label_at("a", 1)
  io.remove_tree("s")
  create()
  _ = put("a", "Bea")
  Fs.files["s/pages"][4096..2 * 4096].copy_from(page.encode(abandoned, "Ada", is_committed: false))
  expect pieces_of("a").map(pieces => pages_of(pieces)) == [none]
}

test "a directory that can't be read, for whatever reason, loses nothing" {
  create()
  _ = put("a", "text")
  Fs.read.answer_next(:failed(each(FsError.all)))
  var store = Store.open("s")
  expect store.get("a").pieces == whole("text")
  expect causes() is [:no_directory]
}

test "a store with no directory is read from a drive that's full, or read-only" {
  create()
  _ = put("a", "text")
  Fs.files["s/directory"] = []
  if each(true, false) { Fs.free_bytes = 0 } else { Disk.open.answer_next(:failed(:read_only)) }
  var store = Store.open("s")
  expect store.get("a").pieces == whole("text") and store.unsaved_reason is not none
}

test "a full drive refuses a put, keeps the old edition, and still allows a removal" {
  create()
  _ = put("a", "old")
  Fs.free_bytes = 6000
  expect put("a", text_of(10_000, 0)) fails io.Error { reason: :full, .. }
  expect pieces_of("a") == whole("old")
  Fs.free_bytes = 0
  remove("a")
  expect names().is_empty()
}

test "pages that were unreadable at the last scavenge are found when they come back" {
  create()
  for text in ["one", "two"] { _ = put("a", text) }
  Fs.files["s/directory"] = []
  healthy = copy Fs.files["s/pages"]

  // Slot 2 has the cover, and slot 3 the text.
  lost = if each(true, false) { 2 } else { 3 }
  Fs.files["s/pages"][lost * 4096..4 * 4096].fill(0x55)
  expect pieces_of("a") != whole("two")

  Fs.files["s/pages"][2 * 4096..4 * 4096].copy_from(healthy[2 * 4096..4 * 4096])
  if each(true, false) { expect pieces_of("a") == whole("two") }
  expect put("a", "three") == 3
}

test "a document whose unreadable pages have come back can be removed" {
  create()
  _ = put("a", "text")
  healthy = copy Fs.files["s/pages"]
  Fs.files["s/directory"] = []
  Fs.files["s/pages"][..2 * 4096].fill(0x55)
  expect names().is_empty()

  Fs.files["s/pages"][..2 * 4096].copy_from(healthy[..2 * 4096])
  remove("a")
  expect pieces_of("a") is none
}

test "a put outlasts the return of old pages that it couldn't know of" {
  create()
  for text in ["one", "two"] { _ = put("a", text) }
  healthy = copy Fs.files["s/pages"]
  Fs.files["s/directory"] = []
  Fs.files["s/pages"][2 * 4096..4 * 4096].fill(0x55)
  _ = tasks.sleep(1s)
  expect put("a", "new work") == 1

  Fs.files["s/pages"][2 * 4096..4 * 4096].copy_from(healthy[2 * 4096..4 * 4096])
  scavenge()
  expect pieces_of("a") == whole("new work")
}

test "an edit wins even if the clock has been set back" {
  create()
  Clock.now.answer_next(Moment.from_seconds(4_000_000_000))
  _ = put("a", "one")
  earlier = copy Fs.files["s/pages"]
  _ = put("a", "two")
  Fs.files["s/pages"].extend(earlier)
  expect pieces_of("a") == whole("two")
}

// The pages that the drive can't read for now, by slot.
type WeakPages { originals: Map<Slot, List<u8>> = Map() }

// Which pages of a document's editions go weak.
type Weakness = nothing | covers | text | everything

fn WeakPages.hide(edit self, name: Name, weakness: Weakness) {
  for slot, reading in Volume.open("s/pages").scan() {
    :labeled(page.Page { label: :document(place), .. }) = reading else continue
    is_weak = match weakness {
      :nothing => false
      :covers => place.position == cover
      :text => place.position != cover
      :everything => true
    }

    if place.name != name or not is_weak { continue }
    edit raw = Fs.files["s/pages"][slot * 4096..(slot + 1) * 4096]
    @originals[slot] = copy raw
    raw.fill(0x55)
  }
}

// Brings back the `count` pages that have been hidden longest.
fn WeakPages.restore(edit self, count: Size) {
  slots = copy @originals.keys().first_items(count)
  for slot in slots {
    Fs.files["s/pages"][slot * 4096..(slot + 1) * 4096].copy_from(@originals[slot])
  }

  @originals.retain((slot, _) => not slots.has(slot))
}

type PageCount = Int where 0 <= it <= 2
type Action = put | remove | scavenge

// Each round runs a command. Between commands, some pages go weak and some come back.
data Round { weakness: Weakness, restored: PageCount, action: Action }

test "once every page can be read again, the last edit that was done stands" (
  rounds: List<(Round, Bool)>,
) {
  create()
  _ = put("a", "first")
  var weak = WeakPages {}, expected = whole("first")
  for at, (round, erases_directory) in rounds {
    _ = tasks.sleep(1s)
    weak.hide("a", round.weakness)
    weak.restore(round.restored)
    if erases_directory { Fs.files["s/directory"] = [] }
    match round.action {
      :put => {
        _ = put("a", "text {at}")
        expected = whole("text {at}")
      }
      :remove => {
        remove("a") catch NoSuchDocument(_) { continue }
        expected = none
      }
      :scavenge => scavenge()
    }
  }

  weak.restore(weak.originals.size)
  scavenge()
  expect pieces_of("a") == expected
}

test "while the directory lasts, a reader gets the last text that was put, or a gap" (
  rounds: List<Round>,
) {
  create()
  _ = put("a", "first")
  var weak = WeakPages {}, last_put: Text? = "first"
  for at, round in rounds {
    match round.action {
      :put => {
        _ = put("a", "text {at}")
        last_put = "text {at}"
      }
      :remove => if last_put.take() is not none { remove("a") }
      :scavenge => scavenge()
    }

    weak.hide("a", round.weakness)
    weak.restore(round.restored)
    text = last_put else continue
    found = pieces_of("a").map(pieces => pages_of(pieces))
    expect found == [some(copy text.bytes)] or (found == [none] and not weak.originals.is_empty())
  }
}

// The hints pass the first try's check, so only the second try can see what it would replace.
test "a put is refused for text that only its own scavenge has found" {
  create()
  _ = put("a", text_of(10_000, 0))
  Fs.files["s/pages"][2 * 4096..3 * 4096].fill(0x55)
  var store = Store.open("s")
  store.directory = Directory { ..store.directory, documents: Map(), free: [0] }
  (content, reason) = each(("", Refusal.would_empty), ("new", Refusal.missing_text))
  expect store.put("a", content, :from_stdin) fails RefusedPut { name: "a", reason }
  expect store.get("a").edition.number == 1
}

test "a piped put that meets a bad page of its own, once it's under way, isn't refused" {
  create()
  _ = put("a", text_of(3073, 1))

  // The new edition takes slots 3 to 5. Each is drafted and then stamped twice, so it's the ninth
  // write that stamps the last of them.
  content = text_of(3073, 2)
  with Disk = Drive.garbling(Garbling { slot: 5, writes_left: each(3..9) }) {
    _ = put("a", content, :from_stdin)
  }

  expect pieces_of("a") == whole(content)
}

test "a put scavenges again if a slot goes bad during its first scavenge" {
  create()
  _ = put("a", "one")
  Fs.files["s/directory"] = []

  // The old anchor is garbled once the scan has read it, and before it's freed.
  with Disk = Drive.garbling(Garbling { slot: 2, reads_left: 1 }) { _ = put("a", "two") }
  expect causes() is [:no_directory, :wrong_hint(2)]
  expect pieces_of("a") == whole("two")
}

test "a page of an older edition that goes bad just after the scan is a gap" {
  create()
  _ = put("a", "one")
  earlier = copy Fs.files["s/pages"]
  _ = put("a", "two")
  slot = Fs.files["s/pages"].size / 4096 + 1
  Fs.files["s/pages"].extend(earlier)
  store = Store.open("s")
  older = with Disk = Drive.garbling(Garbling { slot, reads_left: 1 }) { store.get_older("a") }
  expect older.edition.number == 1 and pages_of(older.pieces) == [none]
}

type Change = Int where 0 <= it < 40

// A fault strikes after that many changes to the disk. A power cut has a seed for what it tears.
type Fault = power_cut(Change, u8) | disk_error(Change)

// Runs `work` under a fault, and returns whether it finished.
fn survives<E>(fault: Fault, work: fn() fails E) -> Bool {
  match fault {
    :power_cut(changes, _) => Disk.power_loss_after = changes
    :disk_error(changes) => Disk.failing_changes = [changes]
  }

  var is_done = true
  work() catch _ { is_done = false }
  Disk.failing_changes = []
  if fault is :power_cut(_, seed) { Disk.restart(Int(seed)) }
  is_done
}

test "an edit survives a fault, and then another in the recovery" (
  first: Fault,
  second: Fault,
  length: Length,
  seed: u8,
) {
  create()
  (before, after) = (text_of(3073, 1), text_of(length.bytes, 2))
  for name in ["a", "b"] { _ = put(name, before) }
  Disk.garbles_torn_writes = true
  is_done = survives(first, () => { _ = put("a", after) })
  _ = survives(second, () => { _ = names() })

  // Whichever edition is read now has to last, with or without the directory.
  found = pieces_of("a")
  expect found == whole(after) or (not is_done and found == whole(before))
  Disk.restart(Int(seed))
  io.remove("s/directory")
  expect pieces_of("a") == found and pieces_of("b") == whole(before)
}

fn scavenge_and_clear() -> Size {
  var store = Store.open("s")
  survey = store.scavenge_or_go_on(:requested)
  if store.saving() is :unsaved or survey.has_lost_text() { fail io.error("s", :other) }
  store.clear(survey).count
}

fn page_in(slot: Slot) -> List<u8> { copy Fs.files["s/pages"][slot * 4096..(slot + 1) * 4096] }

test "clearing changes no document, whatever fails, and another run finishes it" (
  first: Fault,
  second: Fault,
  erases_directory: Bool,
) {
  create()
  for name in ["a", "b"] { _ = put(name, "one") }
  (old_a, old_b) = (page_in(1), page_in(3))
  _ = put("a", "two")
  remove("b")
  scavenge()
  store = Store.open("s")
  standing = store.directory.documents["a"]
  current = page_in(standing.slots[1])
  newer = Entry(Edition { ..standing.edition, number: 3 })
  lost = page.encode(newer.label_at("a", 1), "new", is_committed: true)
  garbage = List.filled(4096, u8(0x55))

  // Only the last of these has to be kept.
  var pages = copy Fs.files["s/pages"]
  for (front, back) in [(garbage, garbage), (old_a, old_b), (old_b, current), (old_a, lost)] {
    pages.extend(concat([front[..512], back[512..]]))
  }

  io.save("s/pages", pages + garbage)
  Disk.garbles_torn_writes = true
  for fault in [first, second] {
    _ = survives(fault, () => { _ = scavenge_and_clear() })
  }

  if erases_directory { io.remove("s/directory") }
  expect pieces_of("a") == whole("two") and pieces_of("b") is none
  _ = scavenge_and_clear()
  expect Store.open("s").survey(Clock.now()).unreadable == [pages.size / 4096 - 1]
}

test "nothing is cleared if a page has come back since the scavenge" {
  create()
  _ = put("a", "text")
  healthy = page_in(1)
  Fs.files["s/directory"] = []
  Fs.files["s/pages"][..2 * 4096].fill(0x55)
  var store = Store.open("s")
  survey = store.scavenge_or_go_on(:requested)
  expect survey.unreadable == [0, 1] and not survey.has_lost_text()

  Fs.files["s/pages"][4096..2 * 4096].copy_from(healthy)
  before = copy Fs.files["s/pages"]
  expect store.clear(survey) fails WrongHint { slot: 1 }
  expect Fs.files["s/pages"] == before
}

test "a slot that's still unreadable after it's written doesn't count as cleared" {
  create()
  for name in ["a", "b", "c"] { _ = put(name, "") }
  Fs.files["s/pages"][..2 * 4096].fill(0x55)
  var store = Store.open("s")
  survey = store.scavenge_or_go_on(:requested)

  // The anchor is freed first, so the third write is that of slot 1.
  with Disk = Drive.garbling(Garbling { slot: 1, writes_left: 3 }) {
    expect store.clear(survey) fails WrongHint { slot: 1 }
  }

  expect store.survey(Clock.now()).unreadable == [1]
}
