// Scenes for a `copy` that meets a failing drive, is cut short, or runs beside another command.
import file_details
import tasks
import server/scenarios {
  CommandResult, check_all_or_nothing, check_concurrent, main_host, remove_file, run_command,
}
import ../main {
  has_a_read_failed, reads, texts_in, three_pages, weaken, with_aging_drive, with_backup,
  with_sound_source,
}
import ../testing/answers { notes, printed, refused, replaced_note }
import ../testing/models { gap_model }
import ../testing/store_files { alter_page, damage_text, files_of, garble }
import ../testing/weak_pages { Weaknesses, fickle, five_pages, lost_pages, weaken_from }

test "a copy that can't save TO's directory does its work, and exits with 3" with scenarios {
  with_backup(() => {
    _ = run_command("put s north cd")
    before = files_of("s")
    remove_file("t/directory")
    file_details.make_symlink(each("../s/pages", "../s/directory"), "t/directory")
    answer = run_command("copy s t")
    expect answer.exit_code == 3 and answer.stderr.contains("the directory wasn't saved")
    expect run_command("get t north").stdout == three_pages("c", "d") and files_of("s") == before
  })
}

test "a page of FROM that fails just after it was checked costs a copy only that page"
    with scenarios {
  with_aging_drive(() => {
    // Edition 2 is in slots 6 to 9.
    for command in ["init t", "copy s t", "put s north cd", "put s south ab"] {
      _ = run_command(command)
    }

    weaken("s", [fickle(7), fickle(8)])
    expect run_command("copy s t") == CommandResult {
      exit_code: 4,
      stdout: """
        north: copied edition 2
        south: copied edition 2
        gap: north, edition 2, pages 1-2, bytes 1-6144
        changed 2 documents

        """,
      stderr: notes([replaced_note("north, edition 1")]),
    }

    expect run_command("get t north --older").stdout == three_pages("a", "b")
    expect run_command("copy s t").stdout
      == "gap: north, edition 2, pages 1-2, bytes 1-6144\nchanged 0 documents\n"

    weaken("s", [fickle(8)])
    expect run_command("copy s t").stdout.starts_with("north: filled 1 page of edition 2\ngap: ")
    weaken("s", [])
    expect run_command("copy s t").exit_code == 0
    expect texts_in("t") == texts_in("s") and run_command("get t north --older").exit_code == 1
  })
}

test "a page of TO that fails just after it was checked still stops a copy" with scenarios {
  with_aging_drive(() => {
    for command in ["init t", "copy s t", "put s north cd"] { _ = run_command(command) }
    weaken("t", [fickle(2)])
    expect run_command("copy s t") == refused(3, "slot 2 doesn't read the same way twice")
  })
}

test "however FROM's pages come and go, a copy loses only those, and the next fills what it can" (
  first: Weaknesses,
  second: Weaknesses,
) with scenarios {
  with_aging_drive(() => {
    // Edition 2 of "west" has its cover in slot 8, and "yard" is copied after it.
    _ = run_command("put s west", input: "Bea\n")
    for command in ["init t", "copy s t"] { _ = run_command(command) }
    _ = run_command("put s west", input: five_pages().join(""))
    _ = run_command("put s yard ab")

    var missing: Int? = none
    for weaknesses in [first, second, [none; 6]] {
      weaken_from(8, weaknesses)
      answer = run_command("copy s t")
      is_lost = lost_pages(run_command("get t west --partial"), weaknesses)
      count = is_lost.count(lost => lost)
      deeds = match missing {
        none => "west: copied edition 2\nyard: copied edition 1\n"
        some(before) if before == count => ""
        some(before) => "west: filled {(before - count).with_noun("page", "pages")} of edition 2\n"
      }

      extents = gap_model(five_pages(), is_lost).extents
      gaps = extents.map(extent => "gap: west, edition 2, {extent}\n").join("")
      changed = deeds.lines().size.with_noun("document", "documents")
      expect answer.stdout == "{deeds}{gaps}changed {changed}\n"
      is_unlabeled = answer.stderr.contains("in s, before the copy: unreadable")
      expect answer.exit_code == if count > 0 { 4 } else if is_unlabeled { 5 } else { 0 }
      expect answer.stderr.contains("--older") == (missing is none and count > 0)
      expect run_command("get t west --older").stdout == if count > 0 { "Bea\n" } else { "" }
      expect run_command("get t yard") == printed(three_pages("a", "b"))
      expect not run_command("labels t").stdout.contains("blank")
      missing = count
    }
  })
}

// What has happened to "north" since the backup was made.
type Drift = edited | edited_and_damaged | removed | damaged_in_backup

// A page of FROM that won't read is a gap, which the next test allows for.
test "whatever else fails, a document that FROM can read is copied whole or not at all"
    with scenarios {
  set_time_limit(300s)
  drift = each(Drift.all)
  with_sound_source(() => {
    if drift is :edited | :edited_and_damaged { _ = run_command("put s north cd") }
    match drift {
      :edited => {}
      :edited_and_damaged => garble("s", "north, edition 2, page 2")
      :removed => _ = run_command("remove s north")
      :damaged_in_backup => alter_page("t", "north, edition 1, page 2", damage_text)
    }

    // `list` only shows the gaps that have been found, so find them before the state is recorded.
    _ = run_command("scavenge t")
    check_all_or_nothing("copy s t", reads: ["list t", "get t north --partial", "get t south"])
  })
}

// Leaves "s" with a new document, an edit and a removal that "t" lacks.
fn edit_three_documents() {
  for command in ["put s east ab", "put s north cd", "remove s south"] {
    expect run_command(command).exit_code == 0
  }
}

fn expect_old_or_new(before: [(Int, Text)], after: [(Int, Text)]) {
  changed = texts_in("t")
  for at, name in ["east", "north", "south"] {
    if changed[at] == before[at] or changed[at] == after[at] { continue }

    // A page that failed all of its tries is a gap, and then any old text is still there.
    expect has_a_read_failed() and changed[at] == (4, "")
    older = run_command("get t {name} --older")
    expect (older.exit_code, older.stdout) == before[at]
  }
}

test "whatever fails, each document is old or new, and a copy that passes lasts" with scenarios {
  set_time_limit(300s)
  reads_first = each(false, true)
  with_backup(() => {
    edit_three_documents()
    (before, after, source) = (texts_in("t"), texts_in("s"), files_of("s"))
    is_done = simulate(() => run_command("copy s t")).exit_code == 0
    if not is_done {
      if reads_first { expect_old_or_new(before, after) }
      expect run_command("copy s t").exit_code == 0
    }

    scenarios.power_loss()
    expect texts_in("t") == after and files_of("s") == source
  })
}

test "a copy that fills TO lists what it finished, and the next one does the rest" with scenarios {
  with_backup(() => {
    edit_three_documents()
    (before, after) = (texts_in("t"), texts_in("s"))
    free_bytes = each(0..8) * 3000
    main_host().edit_disk(disk => { disk.free_bytes = free_bytes })
    first = run_command("copy s t")
    expect first.exit_code == 3
    expect_old_or_new(before, after)

    main_host().edit_disk(disk => { disk.free_bytes = 1_000_000 })
    second = run_command("copy s t")
    expect second.exit_code == 0 and texts_in("t") == after
    expect (first.stdout + second.stdout).starts_with(
      "east: copied edition 1\nnorth: copied edition 2\nsouth: removed at edition 2\nchanged "
    )
  })
}

test "a copy and another command at once act as if one ran after the other" with scenarios {
  set_time_limit(300s)
  (first, second) = each(
    ("copy s t", "copy t s"),
    ("copy t s", "copy s t"),
    ("copy s t", "copy s t"),
    ("copy s t", "put s north ab"),
    ("copy s t", "remove t west"),
    ("put s north ab", "copy s t"),
  )
  with_backup(() => {
    for command in ["put s north cd", "put t west ab"] { _ = run_command(command) }
    check_concurrent(first, second, reads: ["list s", "list t", "get t north"])
  })
}

test "three copies in a ring all finish" with scenarios {
  set_time_limit(300s)
  with_backup(() => {
    _ = run_command("init u")
    commands = ["copy s t", "copy t u", "copy u s"]
    answers = simulate(only: [], () => tasks.map_index(3, at => run_command(commands[at])))
    expect answers.all(answer => answer.exit_code == 0)
  })
}
