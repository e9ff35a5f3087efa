import ./label { Place }

fn edition(number: Int) -> Edition { Edition { number, size: 0, digest: 0 } }

test "whatever a survey was for, its notes name a lost edition and a blank slot" (cause: Cause) {
  place = Place { name: "p", edition: edition(1), position: cover }
  readings: List<Reading> = [page.decode(page.encode(:document(place), "", true)), :blank]
  remembered = Documents.of_pairs([("p", Entry(edition(2)))])
  (survey, line) = each(
    (Survey(readings, Map(), Clock.now()), "blank: slot 1"),
    (
      Survey(readings[..1], remembered, Clock.now()),
      "gap: p, edition 2, all of it, so edition 1 stands",
    ),
  )

  // One that was asked for is on standard output instead.
  match survey_notice(cause, survey) {
    :answer(lines) => expect cause is :requested and lines.has(line)
    :notes(notes) => expect cause is not :requested and notes.any(note => note.ends_with(line))
    :silence => panic("news is always told")
  }
}
