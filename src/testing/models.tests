// Pages to generate for one document, "west", and plain models of what they hold. These are written
// from the rules alone, so they mustn't call the code that they check.
import server/scenarios { move_clock }
import ../label { Edition, Label, Place }
import ../page
import ./store_files { damage_text, document_pages }

// What a reader is told about a document, worked out a page at a time.
pub data GapModel { extents: List<Text> = [], partial: Text = "" }

pub fn gap_model(pages: [Text], is_lost: [Bool]) -> GapModel {
  var model = GapModel {}, offset = 0, start: (Int, Int)? = none
  for at, text in pages {
    if is_lost[at] and start is none { start = (at + 1, offset + 1) }
    offset += text.size
    if not is_lost[at] { model.partial.add(text) }
    if is_lost.get(at + 1) == true { continue }
    (first_page, first_byte) = start.take() else continue
    span = if first_page == at + 1 { "page {first_page}" } else { "pages {first_page}-{at + 1}" }
    model.extents.push("{span}, bytes {first_byte}-{offset}")
    model.partial.add("[gap: {span}, bytes {first_byte}-{offset}]")
  }

  model
}

// Editions of "west", from the oldest to the newest. Where a number falls, that edition was made
// while the others were unreadable. The two that tie are ranked by their sizes. Days count from the
// start of 1970.
pub table Version | number: Int | day: Int | letters: Str | is_removal: Bool {
  first           | 1           | 1        | "ab"         | false
  second          | 2           | 2        | "cde"        | false
  removal         | 3           | 3        | ""           | true
  made_unseen     | 1           | 4        | "f"          | false
  tied            | 1           | 4        | "gh"         | false
  emptied         | 2           | 5        | ""           | false
  last_gone       | 2           | 6        | ""           | true
}

// Each letter fills a page.
pub fn Version.pages(self) -> List<Text> {
  @letters.char_list().map(letter => "{letter}".repeat(3072))
}

// From before the first Version was made, until the last one was.
pub type Day = Int where 0 <= it <= 6

// Sets the clock to noon on that day. A scene does this once.
pub fn set_clock(today: Day) { move_clock(Moment.epoch() + 24h * today + 12h - Clock.now()) }

pub type PageState = committed | draft | damaged

pub data StrayPage { version: Version, choice: u8, state: PageState }

pub fn StrayPage.position(self) -> Size { Int(@choice) % (@version.letters.size + 1) }

pub fn StrayPage.bytes(self) -> List<u8> {
  edition = Edition {
    number: @version.number,
    size: @version.letters.size * 3072,
    digest: 0,
    is_removal: @version.is_removal,
    made_at: Moment.epoch() + 24h * @version.day,
  }

  label = Label.document(Place { name: "west", edition, position: @position() })
  text = if @position() == 0 { "" } else { @version.pages()[@position() - 1] }
  var raw = page.encode(label, text, is_committed: @state is not :draft)
  if @state is :damaged { damage_text(edit raw) }
  raw
}

// An edition of "west", with the state of its cover and of each page of its text, if that's there.
pub data StrayEdition { version: Version, states: [PageState?; 4] }

pub fn pages_of(editions: [StrayEdition]) -> List<StrayPage> {
  var strays = List<StrayPage>()
  for StrayEdition { version, states } in editions {
    for position in 0..=version.letters.size {
      state = states[position] else continue
      strays.push(StrayPage { version, choice: u8(position), state })
    }
  }

  strays
}

// The edition of "west" that stands in a store, and which of its pages of text are lost.
pub data Holding { version: Version, is_lost: List<Bool> }

pub fn holding_of(strays: [StrayPage]) -> Holding? {
  version = try Version.all.last_where(version => {
    strays.any(stray => stray.version == version and stray.state is not :draft)
  })

  good = strays.filter(stray => stray.version == version and stray.state is not :damaged)
  is_lost =
    List.filled_by(version.letters.size, at => good.all(stray => stray.position() != at + 1))
  Holding { version, is_lost }
}

pub fn Holding.gaps(self) -> GapModel { gap_model(@version.pages(), @is_lost) }

// Whatever a model says, committed text only leaves "t" for an edition that's whole and newer, and
// whose date has come.
pub fn expect_no_text_erased(before: [StrayPage], winners: [Holding?], today: Day) {
  left = document_pages("t").map(((_, raw)) => copy page.body_of(raw))
  for stray in before {
    if stray.state is not :committed or left.has(copy page.body_of(stray.bytes())) { continue }
    expect winners.any(winner => {
      winner is some(held)
        and not held.is_lost.has(true)
        and Int(held.version) > Int(stray.version)
        and held.version.day <= today
    })
  }
}

pub type SlotState = labeled | blank | garbled
