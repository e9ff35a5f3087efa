// Scenes for `copy`, on drives that work: chosen cases first, and then a plain model.
import file_details
import io
import server/scenarios { CommandResult, remove_file, run_command, wait, write_file }
import ../main {
  put_south_with_a_wrong_clock, three_pages, with_backup, with_empty_disk, with_tool,
}
import ../page { page_size }
import ../testing/answers { loss_warning, notes, printed, refused, replaced_note }
import ../testing/models {
  Day, Holding, PageState, StrayEdition, StrayPage, Version, expect_no_text_erased, holding_of,
  pages_of, set_clock,
}
import ../testing/store_files {
  alter_page, damage_text, document_pages, files_of, garble, pages_file, restore_files,
}

test "a copy brings edits and removals, and leaves what's newer or only in TO" with scenarios {
  with_backup(() => {
    for command in [
      "put s north cd", "remove s south", "put s east ab", "copy s t", "put t east cd",
    ] {
      expect run_command(command).exit_code == 0
    }

    for command in ["put t west ab", "put s south ab", "put s north ab", "remove s north"] {
      expect run_command(command).exit_code == 0
    }

    expect run_command("copy s t") == printed("""
      east: kept newer edition 2
      north: removed at edition 4
      south: copied edition 3
      changed 2 documents

      """)
    expect run_command("get t north") == refused(1, "no document is named north")
    expect run_command("get t south") == printed(three_pages("a", "b"))
    expect run_command("get t east") == printed(three_pages("c", "d"))
    expect run_command("get t west") == printed(three_pages("a", "b"))
    expect run_command("get t north --older").exit_code == 1
  })
}

test "two damaged stores make each other whole" with scenarios {
  with_backup(() => {
    for part in ["page 1", "page 2"] { garble("s", "north, edition 1, {part}") }
    garble("t", "north, edition 1, page 3")
    expect run_command("copy s t") == CommandResult {
      exit_code: 5,
      stdout: "north: filled 1 page of edition 1\nchanged 1 document\n",
      stderr: notes([
        "in s, before the copy: gap: north, edition 1, pages 1-2, bytes 1-6144",
        "in s, before the copy: unreadable: slots 1-2",
        "in t, before the copy: gap: north, edition 1, page 3, bytes 6145-6148",
        "in t, before the copy: unreadable: slot 3",
        loss_warning,
      ]),
    }

    expect run_command("copy t s").stdout
      == "north: filled 2 pages of edition 1\nchanged 1 document\n"
    expect run_command("get {each("s", "t")} north") == printed(three_pages("a", "b"))
  })
}

test "a newcomer with a gap is copied, and the old text stays until it's whole" with scenarios {
  with_backup(() => {
    for command in ["put s north cd", "init u", "copy s u"] { _ = run_command(command) }
    garble("s", "north, edition 2, page 2")
    answer = run_command("copy s t")
    gap = "gap: north, edition 2, page 2, bytes 3073-6144"
    expect answer.exit_code == 4
    expect answer.stdout == "north: copied edition 2\n{gap}\nchanged 1 document\n"
    expect answer.stderr.ends_with(notes([
      "north, edition 1, is replaced, but its text stays for get --older",
    ]))

    expect run_command("scavenge t").exit_code == 4
    expect run_command("get t north --older").stdout == three_pages("a", "b")
    expect run_command("copy u t").exit_code == 0
    expect run_command("get t north") == printed(three_pages("c", "d"))
    expect run_command("get t north --older").exit_code == 1
  })
}

test "copies spread a gap, fill it from the backup, and don't undo a removal" with scenarios {
  with_empty_disk(() => {
    for store in ["s", "t", "u"] { write_file("{store}/pages", "") }
    text = "Ada Byron, 1815-1852\n"
    expect run_command("put s p", input: text).stdout == "p is at edition 1\n"
    expect run_command("copy s t") == printed("p: copied edition 1\nchanged 1 document\n")
    write_file("s/pages", "scribble")
    gap = "gap: p, edition 1, page 1, bytes 1-21"
    cases: List<(Str, Int, Text)> = [
      ("copy s u", 4, "p: copied edition 1\n{gap}\nchanged 1 document\n"),
      ("copy t s", 0, "p: filled 1 page of edition 1\nchanged 1 document\n"),
      ("get s p", 0, text),
      ("remove s p", 0, ""),
      ("copy s t --dry-run", 5, "p: removed at edition 2\nchanged 1 document\n"),
      ("copy t s", 0, "p: kept newer edition 2\nchanged 0 documents\n"),
    ]
    for (command, exit_code, stdout) in cases {
      answer = run_command(command)
      expect answer.exit_code == exit_code and answer.stdout == stdout
      expect answer.stderr.contains(loss_warning) == (exit_code == 5)
    }
  })
}

test "retiring a drive with the backup first keeps the whole edition behind a gap" with scenarios {
  with_backup(() => {
    _ = run_command("put s north cd")
    garble("s", "north, edition 2, page 2")
    for command in ["init new", "copy t new"] { expect run_command(command).exit_code == 0 }
    expect run_command("copy s new").exit_code == 4
    expect run_command("get new north --older").stdout == three_pages("a", "b")
  })
}

test "after a put with the clock far ahead, the monthly copies erase no edit" with scenarios {
  with_backup(() => {
    put_south_with_a_wrong_clock()
    saved = files_of("s")
    for text in ["two\n", "three\n"] { _ = run_command("put s south", input: text) }
    _ = run_command("copy s t")
    restore_files("s", saved)
    _ = run_command("put s south", input: "a month's new work\n")

    // The backup has kept edition 1, which also lost to the wrong date.
    expect run_command("copy s t") == CommandResult {
      stdout: "south: kept newer edition 4\nchanged 0 documents\n",
      stderr: notes(["in t, before the copy: replaced while unreadable, and kept: slots 4-5"]),
    }

    expect run_command("copy t s") == CommandResult {
      stdout: "south: copied edition 4\nchanged 1 document\n",
      stderr: notes([
        "in t, before the copy: replaced while unreadable, and kept: slots 4-5",
        replaced_note("south, edition 3"),
      ]),
    }

    check = run_command("scavenge s")
    expect check.exit_code == 0 and check.stdout.contains("and kept: slots 4-5\n")
    expect run_command("get s south") == printed("three\n")
    expect run_command("get s south --older").stdout == "a month's new work\n"
  })
}

test "a copy needs two stores, and makes none" with scenarios {
  with_tool(() => {
    before = files_of("s")
    file_details.make_symlink("s", "link")
    io.make_folders("twin")
    file_details.make_hard_link("s/pages", "twin/pages")
    for other in ["s", "./s/", "link", "twin"] {
      expect run_command("copy s {other}") == refused(2, "FROM and TO are the same store")
    }

    io.make_folders("unplugged")
    io.make_folders("odd/pages")
    for other in ["nowhere", "unplugged", "ab", "odd"] {
      for command in ["copy s {other}", "copy {other} s"] {
        answer = run_command(command)
        expect answer.exit_code == 3 and answer.stdout == ""
      }
    }

    expect run_command("copy nowhere nowhere").exit_code == 3
    expect files_of("s") == before and io.list_names("unplugged").is_empty()
    expect not io.exists("nowhere")
  })
}

test "FROM may be read-only, but TO may not" with scenarios {
  with_backup(() => {
    _ = run_command("put s north cd")
    remove_file("s/directory")
    file_details.chmod("s/pages", 0o444)
    before = files_of("s")
    expect run_command("copy s t") == printed("north: copied edition 2\nchanged 1 document\n")
    expect run_command(each("copy t s", "copy t s --dry-run"))
      == refused(3, "\"s/pages\": access is denied")
    expect files_of("s") == before
  })
}

// Copies "s" into "t", and checks what holds of every copy: the dry run says the same and writes
// nothing, "s" doesn't change, and a second copy has no document's page to write.
fn checked_copy() -> CommandResult {
  (source, target) = (files_of("s"), files_of("t"))
  rehearsal = run_command("copy s t --dry-run")
  expect files_of("t") == target
  answer = run_command("copy s t")
  expect answer == rehearsal

  pages = document_pages("t")
  expect run_command("copy s t").stdout.ends_with("changed 0 documents\n")
  expect document_pages("t") == pages and files_of("s") == source
  answer
}

test "a copy finds damage that TO's directory doesn't know of, and a lost cover isn't a gap"
    with scenarios {
  with_backup(() => {
    alter_page("t", "north, edition 1, page 2", damage_text)
    alter_page("t", "south, edition 1, cover", raw => raw.fill(0))
    answer = checked_copy()
    expect answer.exit_code == 0
    expect answer.stdout == "north: filled 1 page of edition 1\nchanged 1 document\n"
    expect answer.stderr.contains("in t, before the copy: gap: south, edition 1, the cover")
    expect answer.stderr.contains("in t, before the copy: blank: slot 4\n")
    expect run_command("scavenge t").stdout.lines().size == 1
  })
}

test "an edition that only TO's directory had is a gap, unless the copy brings it" with scenarios {
  with_backup(() => {
    backup = pages_file("t")
    for command in ["put s north cd", "copy s t", "put t south cd", "put s west ab"] {
      _ = run_command(command)
    }

    write_file("t/pages", backup)
    garble("s", "west, edition 1, page 3")
    answer = checked_copy()
    expect answer.exit_code == 4 and answer.stdout == """
      north: copied edition 2
      west: copied edition 1
      gap: west, edition 1, page 3, bytes 6145-6148
      gap: south, edition 2, all of it, so edition 1 stands
      changed 2 documents

      """
  })
}

test "if both stores were edited, the later edit wins, and the other's text stays" with scenarios {
  with_backup(() => {
    for text in each(["Bea\n"], ["Bess\n", "Bea\n"]) { _ = run_command("put t south", input: text) }
    wait(1s)
    (edit_of_s, deed) = each(("put s south cd", "copied"), ("remove s south", "removed at"))
    _ = run_command(edit_of_s)
    answer = checked_copy()
    expect answer.exit_code == 0 and answer.stderr.contains("its text stays for get --older")
    expect answer.stdout == "south: {deed} edition 2\nchanged 1 document\n"
    expect run_command("scavenge t").exit_code == 0
    expect run_command("get t south") == run_command("get s south")
    expect run_command("get t south --older").stdout == "Bea\n"
  })
}

// What README.md says of a copy. `kept` is TO's old edition, if its text has to stay.
data CopyModel { after: Holding?, deed: Text? = none, changed: Int = 0, kept: Holding? = none }

fn copy_model(from: Holding?, to: Holding?, today: Day) -> CopyModel {
  theirs = from else return CopyModel { after: to }
  number = theirs.version.number
  deed = if theirs.version.is_removal {
    "removed at edition {number}"
  } else {
    "copied edition {number}"
  }

  ours = to else return CopyModel { after: theirs, deed, changed: 1 }
  if Int(ours.version) > Int(theirs.version) {
    return CopyModel { after: ours, deed: "kept newer edition {ours.version.number}" }
  }

  if Int(ours.version) < Int(theirs.version) {
    is_freed =
      not theirs.is_lost.has(true) and number > ours.version.number and theirs.version.day <= today
    kept = if is_freed or ours.version.is_removal { none } else { to }
    return CopyModel { after: theirs, deed, changed: 1, kept }
  }

  is_lost = List.filled_by(ours.is_lost.size, at => ours.is_lost[at] and theirs.is_lost[at])
  filled = ours.is_lost.count(lost => lost) - is_lost.count(lost => lost)
  if filled == 0 { return CopyModel { after: ours } }
  fill = "filled {filled} page{if filled == 1 { "" } else { "s" }} of edition {number}"
  CopyModel { after: Holding { ..ours, is_lost }, deed: fill, changed: 1 }
}

fn CopyModel.stdout(self) -> Text {
  var stdout = if @deed is some(deed) { "west: {deed}\n" } else { "" }
  if @after is some(held) {
    for extent in held.gaps().extents {
      stdout.add("gap: west, edition {held.version.number}, {extent}\n")
    }
  }

  stdout + if @changed == 1 { "changed 1 document\n" } else { "changed 0 documents\n" }
}

// `unlabeled` is the byte that fills one more slot of the source, if any does.
fn check_copy_of(source: [StrayPage], target: [StrayPage], unlabeled: u8?, today: Day) {
  set_clock(today)
  extra = if unlabeled is some(byte) { List.filled(page_size, byte) } else { [] }
  write_file("s/pages", source.flat_map(stray => stray.bytes()) + extra)
  write_file("t/pages", target.flat_map(stray => stray.bytes()))
  model = copy_model(holding_of(source), holding_of(target), today)
  answer = checked_copy()
  expect answer.stdout == model.stdout()
  has_gap = model.after is some(held) and held.is_lost.has(true)
  expect answer.exit_code == if has_gap { 4 } else if unlabeled is none { 0 } else { 5 }
  expect answer.stderr.contains("--older") == (model.kept is not none)

  remove_file("t/directory")
  reading = run_command("get t west --partial")
  if model.after is some(held) and not held.version.is_removal {
    expect reading.stdout == held.gaps().partial
  } else {
    expect reading.exit_code == 1
  }

  if model.kept is some(held) {
    expect run_command("get t west --older --partial").stdout == held.gaps().partial
  }

  // The copy's first scavenge goes by the edition that stood in "t" before.
  expect_no_text_erased(target, [holding_of(target), model.after], today)
}

test "whatever pages two stores have, a copy agrees with a plain model" (
  source: List<StrayEdition>,
  target: List<StrayEdition>,
  unlabeled: u8?,
  today: Day,
) with scenarios {
  with_empty_disk(() => {
    check_copy_of(pages_of(source), pages_of(target), unlabeled, today)
  })
}

test "a copy agrees with the model for every pair of editions, whole or not" with scenarios {
  set_time_limit(300s)
  with_empty_disk(() => {
    whole: [PageState?; 4] = [:committed, :committed, :committed, :committed]
    source = StrayEdition {
      version: each(Version.all),
      states: each(whole, [none, :committed, :damaged, :draft]),
    }

    target = StrayEdition {
      version: each(Version.all),
      states: each(whole, [:committed, :damaged, none, none]),
    }

    // The target may also have the drafts of a copy that was cut short.
    drafts = StrayEdition { ..source, states: each([none; 4], [:draft, :draft, :draft, :draft]) }
    check_copy_of(pages_of([source]), pages_of([target, drafts]), unlabeled: none, today: 6)
  })
}

test "a copy agrees with the model for every pair of editions, if the clock is behind"
    with scenarios {
  set_time_limit(300s)
  with_empty_disk(() => {
    states: [PageState?; 4] = [:committed, :committed, :committed, :committed]
    source = pages_of([StrayEdition { version: each(Version.all), states }])
    target = pages_of([StrayEdition { version: each(Version.all), states }])
    check_copy_of(source, target, unlabeled: none, today: each(1, 4))
  })
}
