// Scenes in which the directory is lost, or can't be read or saved.
import file_details
import server/scenarios {
  CommandResult, main_host, read_file_bytes, remove_file, run_command, write_file,
}
import ../main { three_pages, with_empty_disk, with_tool }
import ../testing/answers { notes, printed, refused }
import ../testing/store_files { fill_slots, pages_file }

test "erasing every directory page loses nothing" with scenarios {
  with_tool(() => {
    remove_file("s/directory")
    fill_slots("s", 6, 1, 0)
    stderr = notes([
      "scavenging, as the directory was missing or damaged",
      "read 7 pages and found 2 documents",
      "blank: slot 6",
    ])
    expect run_command("get s north") == CommandResult { stdout: three_pages("a", "b"), stderr }
    expect run_command("get s south") == printed("Ada\n")
  })
}

test "a short document outlasts a scribbled directory, and scribbled pages leave a gap"
    with scenarios {
  with_empty_disk(() => {
    text = "Ada Byron, 1815-1852\n"
    write_file("row", text)
    expect run_command("init s") == CommandResult {}
    expect run_command("put s north/row-1", input: text) == printed("north/row-1 is at edition 1\n")
    expect run_command("put s north/row-1 row") == printed("north/row-1 is at edition 1\n")
    expect run_command("labels s") == printed("""
      0\tnorth/row-1, edition 1, cover
      1\tnorth/row-1, edition 1, page 1 of 1
      2\tdirectory

      """)

    write_file("s/directory", "scribble")
    whole = run_command("get s north/row-1")
    expect whole.exit_code == 0 and whole.stdout == text and whole.stderr.contains("scavenging")

    write_file("s/pages", "scribble")
    left = run_command("get s north/row-1 --partial")
    expect left.exit_code == 4 and left.stdout == "[gap: page 1, bytes 1-21]"
    expect left.stderr.contains("gap: north/row-1, edition 1, page 1, bytes 1-21\n")
    expect run_command("list s") == printed("north/row-1\tedition 1\t21 bytes\t1 page missing\n")
    expect run_command("copy s ./s") == refused(2, "FROM and TO are the same store")
  })
}

test "a command that's refused still reports the gaps that it found" with scenarios {
  with_tool(() => {
    remove_file("s/directory")
    fill_slots("s", 5, 1, 0xff)
    stderr = notes([
      "scavenging, as the directory was missing or damaged",
      "read 7 pages and found 2 documents",
      "gap: south, edition 1, page 1, bytes 1-4",
      "unreadable: slot 5",
      "no document is named west",
    ])
    expect run_command(each("get s west", "remove s west"))
      == CommandResult { exit_code: 1, stderr }
  })
}

test "a directory that can't be saved is a warning, but scavenge exits with 3" with scenarios {
  with_tool(() => {
    remove_file("s/directory")
    main_host().edit_disk(disk => { disk.free_bytes = 0 })
    warning = "sexton: the directory wasn't saved: "
    reading = run_command("get s south")
    expect reading.exit_code == 0 and reading.stdout == "Ada\n" and reading.stderr.contains(warning)
    listing = run_command("list s")
    expect listing.exit_code == 0 and listing.stdout.lines().size == 2
    expect listing.stderr.contains(warning)

    // It does so even if text is missing too, which it still lists.
    has_gap = each(false, true)
    if has_gap { fill_slots("s", 5, 1, 0xff) }
    main_host().edit_disk(disk => { disk.free_bytes = 0 })
    check = run_command("scavenge s")
    expect check.exit_code == 3 and check.stderr.contains(warning)
    expect check.stdout.starts_with("read 7 pages and found 2 documents\n")
    expect check.stdout.contains("gap: south, edition 1, page 1, bytes 1-4\n") == has_gap
  })
}

test "a directory that this user may not read doesn't keep them from the documents" with scenarios {
  with_tool(() => {
    main_host().edit_disk(disk => { disk.denied = ["s/directory"] })
    reading = run_command("get s south")
    expect reading.exit_code == 0 and reading.stdout == "Ada\n"
    expect run_command("put s south", input: "Bea\n").exit_code == 0
    expect run_command("get s south").stdout == "Bea\n"
  })
}

test "the directory isn't saved through a link, over the pages or another file" with scenarios {
  with_tool(() => {
    backup = pages_file("s")
    write_file("s/backup", backup)
    remove_file("s/directory")
    file_details.make_symlink(each("pages", "backup"), "s/directory")
    for _ in 0..2 {
      reading = run_command("get s south")
      expect reading.exit_code == 0 and reading.stdout == "Ada\n"
    }

    expect read_file_bytes("s/backup") == backup
  })
}

test "a store that can't be written is read, checked and left as it is" with scenarios {
  with_tool(() => {
    remove_file("s/directory")
    before = pages_file("s")
    file_details.chmod("s/pages", 0o444)
    reading = run_command("get s south")
    expect reading.exit_code == 0 and reading.stdout == "Ada\n"
    expect run_command("get s south --older").exit_code == 1
    expect run_command("list s").stdout.lines().size == 2
    expect run_command("scavenge s") == CommandResult {
      exit_code: 3,
      stdout: "read 7 pages and found 2 documents\n",
      stderr: notes(["the directory wasn't saved: \"s/pages\": access is denied"]),
    }

    expect run_command(each("put s north cd", "remove s north")).exit_code == 3
    expect pages_file("s") == before
  })
}
