// Scenes for `get`: gaps, --partial and --older. `list` and `scavenge` have to agree on the gaps.
import server/scenarios {
  CommandResult, read_file_bytes, remove_file, run_command, wait, write_file,
}
import ../label { Edition, Label, Place }
import ../main { three_pages, weaken, with_aging_drive, with_tool }
import ../page
import ../testing/answers { gap_advice, notes, printed, refused }
import ../testing/models { GapModel, StrayPage, Version, gap_model }
import ../testing/store_files { append_pages, fill_slots, hide_slots, pages_file, slot_bytes }
import ../testing/weak_pages { Weaknesses, fickle, five_pages, lost_pages, weaken_from }

test "a missing page is a gap in every command, until the document is put again" with scenarios {
  with_tool(() => {
    fill_slots("s", 2, 1, 0xff)
    gap = "gap: north, edition 1, page 2, bytes 3073-6144"
    stderr = notes([
      "scavenging, as slot 2 didn't hold what the directory said",
      "read 7 pages and found 2 documents",
      gap,
      "unreadable: slot 2",
      gap,
      gap_advice,
    ])
    expect run_command("get s north") == CommandResult { exit_code: 4, stderr }

    stdout = "a".repeat(3072) + "[gap: page 2, bytes 3073-6144]end\n"
    expect run_command("get s north --partial")
      == CommandResult { exit_code: 4, stdout, stderr: notes([gap]) }
    expect run_command("list s").stdout.contains("north\tedition 1\t6,148 bytes\t1 page missing\n")
    report = "read 7 pages and found 2 documents\n{gap}\nunreadable: slot 2\n"
    expect run_command("scavenge s") == CommandResult { exit_code: 4, stdout: report }

    expect run_command("put s north", input: "Row 341\n") == refused(
      2,
      "north is missing text, so standard input may not replace it; name a file, or use --force",
    )
    expect run_command("put s north ab") == printed("north is at edition 2\n")
    expect run_command("get s north") == printed(three_pages("a", "b"))
    expect slot_bytes("s", 2, 1).all(byte => byte == 0xff)
  })
}

test "every gap is printed, with its pages and its bytes" with scenarios {
  with_tool(() => {
    // The cover takes slot 6, and the 7 pages of text follow it.
    _ = run_command("put s west", input: "w".repeat(20_000))
    for slot in [7, 9, 10, 12, 13] { fill_slots("s", slot, 1, 0xff) }
    fill_slots("s", 5, 1, 0)
    gaps: List<Str> = [
      "gap: west, edition 1, page 1, bytes 1-3072",
      "gap: west, edition 1, pages 3-4, bytes 6145-12288",
      "gap: west, edition 1, pages 6-7, bytes 15361-20000",
    ]
    stdout = """
      read 15 pages and found 3 documents
      gap: south, edition 1, page 1, bytes 1-4
      {gaps.join("\n")}
      unreadable: slot 7, slots 9-10, slots 12-13
      blank: slot 5

      """
    expect run_command("scavenge s") == CommandResult { exit_code: 4, stdout }
    expect run_command("get s west").stderr == notes(gaps + [gap_advice])
    expect run_command("list s").stdout.lines().last()
      == "west\tedition 1\t20,000 bytes\t5 pages missing"
  })
}

fn gap_lines(output: Str) -> List<Text> {
  output.lines().filter_map(line => line.cut_text("gap: west, edition 1, ").1.map(rest => "{rest}"))
}

test "whichever pages are lost, every command reports just those" with scenarios {
  with_tool(() => {
    pages = ["a", "b", "c", "d"].map(letter => letter.repeat(3072)) + ["end\n"]
    _ = run_command("put s west", input: pages.join(""))
    mask = each(1..32)
    is_lost = List.filled_by(5, at => (mask >> at) & 1 == 1)
    for at in 0..5 {
      if is_lost[at] { fill_slots("s", 7 + at, 1, 0) }
    }

    GapModel { extents, partial } = gap_model(pages, is_lost)

    // The first read finds the gaps, so the scavenger's report has them, and then its own does.
    refusal = run_command("get s west")
    expect refusal.exit_code == 4 and refusal.stdout == ""
    expect gap_lines(refusal.stderr) == extents + extents

    salvage = run_command("get s west --partial")
    expect salvage.exit_code == 4 and salvage.stdout == partial
    expect gap_lines(salvage.stderr) == extents

    check = run_command("scavenge s")
    expect check.exit_code == 4 and gap_lines(check.stdout) == extents

    missing = is_lost.count(lost => lost).with_noun("page", "pages")
    expect run_command("list s").stdout.lines().last()
      == "west\tedition 1\t12,292 bytes\t{missing} missing"
  })
}

test "a page that fails just after it was checked is a gap, for that get alone" with scenarios {
  with_aging_drive(() => {
    remove_file("s/directory")
    weaken("s", [fickle(2)])
    is_partial = each(true, false)
    answer = run_command(if is_partial { "get s north --partial" } else { "get s north" })
    left = "a".repeat(3072) + "[gap: page 2, bytes 3073-6144]end\n"
    expect answer.exit_code == 4 and answer.stdout == if is_partial { left } else { "" }
    expect answer.stderr.contains("gap: north, edition 1, page 2, bytes 3073-6144\n")

    weaken("s", [])
    expect run_command("get s north") == printed(three_pages("a", "b"))
  })
}

test "however its pages come and go, get loses only those" (weaknesses: Weaknesses, is_older: Bool)
    with scenarios {
  with_aging_drive(() => {
    // The cover takes slot 6. One label is always left, in the last slot, to name the edition.
    _ = run_command("put s west", input: five_pages().join(""))
    cover = slot_bytes("s", 6, 1)
    removal = Edition { number: 2, size: 0, digest: 0, is_removal: true, made_at: Clock.now() }
    label = Label.document(Place { name: "west", edition: removal, position: 0 })
    newer = if is_older { page.encode(label, "", is_committed: true) } else { [] }
    append_pages("s", concat([newer, cover]))
    weaken_from(6, weaknesses)
    answer = run_command("get s west --partial{if is_older { " --older" } else { "" }}")
    _ = lost_pages(answer, weaknesses)
  })
}

test "text that was kept for a removed document is printed only by --older" with scenarios {
  with_tool(() => {
    // Edition 2 is in slots 6 and 7.
    _ = run_command("put s south", input: "Bea\n")
    hidden = hide_slots("s", 6, 2)
    remove_file("s/directory")
    wait(1s)
    expect run_command("put s south", input: "Cy\n").stdout == "south is at edition 1\n"
    expect run_command("remove s south") == CommandResult {}

    hidden.restore()
    expect run_command("scavenge s").stdout.contains("and kept: slots 6-7\n")
    stderr = notes(["reading an older edition: south, edition 2"])
    expect run_command("get s south --older") == CommandResult { stdout: "Bea\n", stderr }
    expect run_command("get s south") == refused(1, "no document is named south")
  })
}

test "an old page that comes back isn't given in place of an unreadable edition" with scenarios {
  with_tool(() => {
    ada = hide_slots("s", 5, 1)
    expect run_command("put s south --force", input: "Bea\n").stdout == "south is at edition 2\n"

    // Edition 2 is in slots 6 and 7.
    ada.restore()
    fill_slots("s", 6, 2, 0xff)

    // Only the directory knows of edition 2.
    expect run_command("get s south --older") == CommandResult {
      stdout: "Ada\n",
      stderr: notes(["reading an older edition: south, edition 1"]),
    }

    for command in ["get s south", "get s south", "scavenge s"] {
      answer = run_command(command)
      expect answer.exit_code == 4 and not answer.stdout.contains("Ada")
      expect (answer.stdout + answer.stderr).contains("gap: south, edition 2, page 1, bytes 1-4\n")
    }
  })
}

// What `get --older` answers if these are all the pages of "west".
fn older_model(strays: [StrayPage], is_partial: Bool) -> CommandResult {
  var committed = Version.all.filter(version => {
    strays.any(stray => stray.version == version and stray.state is not :draft)
  })

  _ = committed.pop()  // This one stands.
  older = committed.last_where(version => not version.is_removal)
    else return refused(1, "no older edition of west is in the store")

  is_lost = List.filled_by(older.letters.size, at => {
    not strays.any(
      stray => stray.version == older and stray.position() == at + 1 and stray.state is not :damaged
    )
  })

  GapModel { extents, partial } = gap_model(older.pages(), is_lost)
  title = "west, edition {older.number}"
  var stderr = "sexton: reading an older edition: {title}\n"
  for extent in extents { stderr.add("sexton: gap: {title}, {extent}\n") }
  if extents.is_empty() { return CommandResult { stdout: partial, stderr } }
  if is_partial {
    return CommandResult { exit_code: 4, stdout: partial, stderr }
  }

  stderr.add("sexton: nothing was printed; --partial prints what's left\n")
  CommandResult { exit_code: 4, stderr }
}

test "whatever pages are left, --older prints the right edition and writes nothing" (
  strays: List<StrayPage>,
  keeps_directory: Bool,
) with scenarios {
  with_tool(() => {
    pages = pages_file("s") + strays.flat_map(stray => stray.bytes())
    write_file("s/pages", pages)
    if not keeps_directory { remove_file("s/directory") }
    directory = read_file_bytes("s/directory")
    expect run_command("get s west --older") == older_model(strays, is_partial: false)
    expect run_command("get s west --older --partial") == older_model(strays, is_partial: true)
    expect pages_file("s") == pages and read_file_bytes("s/directory") == directory
  })
}
