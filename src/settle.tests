import ./page { Stage }

const now = Moment.epoch()

// Every edition here has one page of text.
fn edition(number: Int, digest: u64 = 0) -> Edition { Edition { number, size: 1, digest } }

fn place(of: Edition, position: Size = 1) -> Place { Place { name: "a", edition: of, position } }

fn found(at: Place, stage: Stage = :settled, is_intact: Bool = true) -> Reading {
  :labeled(Page { label: :document(at), stage, is_intact })
}

// The edition of "a" that stands, and the slot of its text.
fn outcome(readings: [Reading], remembered: Documents = Map()) -> (Edition, Slot?)? {
  documents = settle(readings, remembered)
  standing = try documents.get("a")
  (standing.edition, standing.slots.get(1))
}

test "the newest committed edition wins, wherever it lies" {
  (older, newer) = (found(place(edition(1))), found(place(edition(2))))
  expect outcome([older, newer]) == (edition(2), some(1))
  expect outcome([newer, older]) == (edition(2), some(0))
}

test "a draft wins only once some page of its edition is committed" {
  (older, draft) = (found(place(edition(1))), found(place(edition(2)), :draft))
  expect outcome([draft]) is none
  expect outcome([older, draft]) == (edition(1), some(0))
  expect outcome([older, draft, found(place(edition(2), 0), :needs(:front))])
    == (edition(2), some(1))
}

test "an older page, or an abandoned draft with the same number, doesn't fill a gap" {
  damaged = found(place(edition(2)), is_intact: false)
  other = each(found(place(edition(1))), found(place(edition(2, digest: 9)), :draft))
  expect outcome([other, damaged]) == (edition(2), none)
}

test "a tie is settled the same way in either order" (first: Edition, second: Edition) {
  (one, other) = (found(place(first, 0)), found(place(second, 0)))
  expect outcome([one, other]) == outcome([other, one])
}

test "text outranks a removal that has the same number" {
  removal = Edition { number: 1, size: 0, digest: 9, is_removal: true }
  expect outcome([found(place(removal, 0)), found(place(edition(1)))]) == (edition(1), some(1))
}

// A directory that has the cover of "a" in slot 1.
fn remembering(known: Edition) -> Documents {
  var entry = Entry(known)
  entry.place(0, 1)
  Documents.of_pairs([("a", entry)])
}

test "the old directory speaks only where no label does" {
  (remembered, older) = (remembering(edition(5)), found(place(edition(1))))
  expect outcome([:blank], remembered) == (edition(5), none)
  expect outcome([older], remembered) == (edition(1), some(0))
  expect outcome([:blank, older], remembered) == (edition(1), some(1))
  expect outcome([older, each(:blank, :unreadable)], remembered) == (edition(5), none)
}

test "the old directory doesn't remove a document that the labels have" {
  removal = Edition { number: 2, size: 0, digest: 0, is_removal: true }
  expect outcome([found(place(edition(1))), :unreadable], remembering(removal))
    == (edition(1), some(0))
}

test "an older page is kept until the newest edition is whole" {
  (older, draft) = (place(edition(1)), place(edition(3)))
  readings = [found(older), found(draft, :draft), found(place(edition(2), 0))]
  with_gap = settle(readings, Map())
  expect not is_leftover(older, 0, with_gap, now) and is_leftover(draft, 1, with_gap, now)

  whole = settle(readings + [found(place(edition(2)))], Map())
  expect is_leftover(older, 0, whole, now) and not is_leftover(place(edition(2)), 3, whole, now)
}

// Two stores can each make an edition with the same time and number, and a copy brings them
// together.
test "the loser of a tie is kept, and doesn't stand in for a winner that's lost in place" {
  (loser, winner) = (edition(2), edition(2, digest: 9))
  whole = settle([found(place(loser)), found(place(winner))], Map())
  expect not is_leftover(place(loser), 0, whole, now)
  expect outcome([found(place(loser)), :unreadable], remembering(winner)) == (winner, none)
}

test "an abandoned draft that would have won a tie is let go, even beside a gap" {
  draft = place(edition(2, digest: 9))
  with_gap = settle([found(draft, :draft), found(place(edition(2), 0))], Map())
  expect is_leftover(draft, 0, with_gap, now)
}
