// Scenes for `scavenge --clear`.
import file_details
import server/scenarios {
  CommandResult, check_concurrent, main_host, read_file_bytes, remove_file, run_command, write_file,
}
import ../directory { Directory }
import ../main {
  has_a_read_failed, reader_view, reads, weaken, with_aging_drive, with_empty_disk,
  with_healed_store, with_tool,
}
import ../page { page_size }
import ../testing/answers {
  listed_slots, loss_warning, notes, printed, refusal_to_clear, unread_note, warned,
}
import ../testing/drives { WeakSlot }
import ../testing/models {
  PageState, SlotState, StrayEdition, StrayPage, Version, pages_of, set_clock,
}
import ../testing/store_files {
  append_pages, document_pages, files_of, fill_slots, pages_file, restore_files, slot_bytes,
}
import ../testing/weak_pages { ReadCount }

test "--clear frees a scribbled slot, but not until missing text has been healed" with scenarios {
  with_empty_disk(() => {
    write_file("s/pages", "scribble")
    write_file("t/pages", "")
    expect run_command("scavenge s --clear")
      == warned("read 1 page and found 0 documents\nunreadable: slot 0\ncleared 1 slot\n")
    expect run_command("scavenge s --clear")
      == printed("read 1 page and found 0 documents\ncleared 0 slots\n")
    expect run_command("put t p", input: "Ada Byron, 1815-1852\n") == CommandResult {
      stdout: "p is at edition 1\n",
      stderr: notes([
        "scavenging, as the directory was missing or damaged",
        "read 0 pages and found 0 documents",
      ]),
    }

    expect run_command("copy t s") == printed("p: copied edition 1\nchanged 1 document\n")

    write_file("s/pages", "scribble")
    stdout = """
      read 1 page and found 1 document
      gap: p, edition 1, the cover, which has no text
      gap: p, edition 1, page 1, bytes 1-21
      unreadable: slot 0
      cleared 0 slots

      """
    expect run_command("scavenge s --clear")
      == CommandResult { exit_code: 4, stdout, stderr: notes([refusal_to_clear]) }

    healing = run_command("copy t s")
    expect healing.exit_code == 0
    expect healing.stdout == "p: filled 1 page of edition 1\nchanged 1 document\n"
    expect run_command("scavenge s --clear")
      == warned("read 4 pages and found 1 document\nunreadable: slot 0\ncleared 1 slot\n")
    expect run_command("copy s t") == printed("changed 0 documents\n")
  })
}

const healed_report = "read 9 pages and found 2 documents\nunreadable: slots 1-2\n"

test "only --clear frees unreadable slots, and they're then reused" with scenarios {
  with_healed_store(() => {
    for command in ["scavenge s", "copy t s", "list s"] { _ = run_command(command) }
    expect run_command("scavenge s") == warned(healed_report)
    expect run_command("scavenge s --clear") == warned("{healed_report}cleared 2 slots\n")

    // The directory is right, so neither of these has to scavenge.
    expect run_command("list s").stderr == ""
    expect run_command("put s west", input: "Bea\n") == printed("west is at edition 1\n")
    expect run_command("labels s").stdout.lines()[1..3].join("; ")
      == "1\twest, edition 1, cover; 2\twest, edition 1, page 1 of 1"
    expect run_command("scavenge s") == printed("read 9 pages and found 3 documents\n")
  })
}

test "a lost cover doesn't stop --clear, and blank slots aren't counted" with scenarios {
  with_tool(() => {
    fill_slots("s", 0, 1, 0xff)
    fill_slots("s", 4, 1, 0)
    expect run_command("scavenge s --clear") == warned("""
      read 7 pages and found 2 documents
      gap: north, edition 1, the cover, which has no text
      gap: south, edition 1, the cover, which has no text
      unreadable: slot 0
      blank: slot 4
      cleared 1 slot

      """)
    expect run_command("scavenge s") == printed("read 9 pages and found 2 documents\n")
  })
}

test "an edition that only the directory had stops --clear" with scenarios {
  with_healed_store(() => {
    backup = pages_file("s")
    _ = run_command(each("put s north cd", "remove s north"))
    write_file("s/pages", backup)
    answer = run_command("scavenge s --clear")
    expect answer.exit_code == 4 and answer.stderr == notes([refusal_to_clear])
    expect answer.stdout.ends_with("edition 1 stands\nunreadable: slots 1-2\ncleared 0 slots\n")
    expect pages_file("s") == backup
  })
}

test "whatever is damaged, --clear differs from a plain scavenge only in the unreadable slots" (
  damages: [SlotState?; 9],
  strays: List<StrayEdition>,
  keeps_directory: Bool,
) with scenarios {
  with_healed_store(() => {
    for slot, state in damages {
      if state is some(:blank) { fill_slots("s", slot, 1, 0) }
      if state is some(:garbled) { fill_slots("s", slot, 1, 0xff) }
    }

    append_pages("s", pages_of(strays).flat_map(stray => stray.bytes()))
    if not keeps_directory { remove_file("s/directory") }
    damaged = files_of("s")
    plain = run_command("scavenge s")
    (scavenged, documents, view) = (files_of("s"), document_pages("s"), reader_view())

    restore_files("s", damaged)
    answer = run_command("scavenge s --clear")
    expect answer.exit_code == plain.exit_code
    if plain.exit_code == 4 {
      expect answer.stdout == "{plain.stdout}cleared 0 slots\n"
      expect answer.stderr == notes([refusal_to_clear]) and files_of("s") == scavenged
      return
    }

    count = listed_slots(plain.stdout, "unreadable").size
    expect answer.stdout
      == "{plain.stdout}cleared {count} slot{if count == 1 { "" } else { "s" }}\n"
    expect answer.stderr == plain.stderr
    expect document_pages("s") == documents and reader_view() == view
    expect run_command("scavenge s").exit_code == 0
  })
}

// A slot that has the front label of one page, and the rest of another.
fn disputed(front: [u8], back: [u8]) -> List<u8> { concat([front[..512], back[512..]]) }

test "--clear keeps a slot that names a lost edition, until that document is put" with scenarios {
  with_healed_store(() => {
    _ = run_command("put t west", input: "Bea\n")
    west = copy document_pages("t")[7].1
    south = slot_bytes("s", 5, 1)
    slot = each(disputed(west, south), disputed(south, west))
    append_pages("s", slot)
    kept =
      "slot 9 wasn't cleared, as one of its two labels names west, edition 1, which may be lost"
    for (listed, count) in [("slots 1-2, slot 9", 2), ("slot 9", 0)] {
      expect run_command("scavenge s --clear") == CommandResult {
        exit_code: 5,
        stdout: "read 10 pages and found 2 documents\nunreadable: {listed}\ncleared {count} slots\n",
        stderr: notes([kept, loss_warning]),
      }
    }

    expect pages_file("s")[9 * page_size..] == slot
    _ = run_command("copy t s")
    expect run_command("scavenge s --clear").stdout.ends_with("slot 9\ncleared 1 slot\n")
    expect run_command("scavenge s").exit_code == 0
  })
}

test "a slot with two labels is cleared just if a scavenge would free a page with either"
    with scenarios {
  set_time_limit(300s)
  with_empty_disk(() => {
    set_clock(each(1, 6))
    version = each(Version.all)
    states: [PageState?; 4] = [:committed, :committed, :committed, :committed]
    standing = pages_of([StrayEdition { version, states }]).flat_map(stray => stray.bytes())
    stray = StrayPage { version: each(Version.all), choice: 0, state: each(:committed, :draft) }
    slot = disputed(stray.bytes(), page.encode(:directory(0, 0), "", is_committed: true))
    write_file("s/pages", standing + slot)
    answer = run_command("scavenge s --clear")
    is_cleared = answer.stdout.ends_with("cleared 1 slot\n")
    expect answer.exit_code == 5 and pages_file("s").contains(slot) == not is_cleared

    // Here a torn write has left just the one label.
    write_file("s/pages", standing + disputed(stray.bytes(), List.filled(page_size, u8(0))))
    remove_file("s/directory")
    _ = run_command("scavenge s")
    if stray.version == version {
      expect is_cleared
    } else {
      expect is_cleared == (document_pages("s").flat_map(((_, raw)) => copy raw) == standing)
    }
  })
}

test "--clear leaves a document that the drive can't read today" with scenarios {
  with_aging_drive(() => {
    _ = run_command("put s west", input: "Bea\n")
    remove_file("s/directory")
    weaken("s", [WeakSlot { slot: 4 }, WeakSlot { slot: 5 }])
    report = "read 9 pages and found 2 documents\nunreadable: slots 4-5\n"
    expect run_command("scavenge s --clear") == CommandResult {
      exit_code: 5,
      stdout: "{report}cleared 0 slots\n",
      stderr: notes([unread_note(4), unread_note(5), loss_warning]),
    }

    expect run_command("scavenge s") == warned(report)
    weaken("s", [])
    expect run_command("list s").stdout.contains("south\tedition 1\t4 bytes\twhole\n")
    expect run_command("get s south") == printed("Ada\n")
  })
}

test "whenever a slot stops reading, --clear leaves it, says so, and clears the rest" (
  good_reads: [ReadCount?; 3],
) with scenarios {
  with_aging_drive(() => {
    append_pages("s", List.filled(3 * page_size, u8(0xff)))
    var weak = List<WeakSlot>()
    for at, count in good_reads {
      if count is some(times) { weak.push(WeakSlot { slot: 7 + at, good_reads: times }) }
    }

    weaken("s", weak)
    left = weak.map(one => one.slot)
    answer = run_command("scavenge s --clear")
    expect answer.exit_code == 5
    expect answer.stdout.ends_with("cleared {(3 - left.size).with_noun("slot", "slots")}\n")
    reasons = left.map(slot => "sexton: {unread_note(slot)}\n").join("")
    expect answer.stderr == reasons + notes([loss_warning])
    for slot in left { expect slot_bytes("s", slot, 1).all(byte => byte == 0xff) }

    // The directory still has them, for `list` to try again.
    saved = read_file_bytes("s/directory") else panic("it was saved")
    expect Directory.from_pages(saved).map(((_, found)) => found.unreadable.sorted()) == left
    expect listed_slots(run_command("scavenge s").stdout, "unreadable") == left
  })
}

test "whatever fails, --clear loses no text, hides no damage, and can be finished" with scenarios {
  set_time_limit(300s)
  with_healed_store(() => {
    view = reader_view()
    answer = simulate(() => run_command("scavenge s --clear"))
    is_done = answer.stdout.contains("cleared")

    // A slot that failed all of its tries is left for the next run.
    unread = [1, 2].count(slot => answer.stderr.contains(unread_note(slot)))
    expect unread == 0 or has_a_read_failed()
    count = (2 - unread).with_noun("slot", "slots")
    if is_done { expect answer.stdout == "{healed_report}cleared {count}\n" }
    is_output_lost = answer.stderr.contains("standard output")
    was_stopped = answer.exit_code is 137 | 143
    if not was_stopped {
      expect answer.exit_code == if is_done and not is_output_lost { 5 } else { 3 }
    }

    scenarios.power_loss()
    expect reader_view() == view
    again = run_command("scavenge s --clear")
    listed = listed_slots(answer.stdout + again.stdout, "unreadable")
    expect listed.has(1) and listed.has(2)
    if is_done {
      expect again.exit_code == if unread == 0 { 0 } else { 5 }
    }

    expect run_command("scavenge s").exit_code == 0 and reader_view() == view
  })
}

test "--clear exits with 3 and prints no count if any of its writes fails" with scenarios {
  set_time_limit(300s)
  with_healed_store(() => {
    changes = each(0..=30)
    mode = file_details.metadata("s/directory", follow: false)?.mode
    main_host().edit_disk(disk => { disk.failing_changes = [changes] })
    answer = run_command("scavenge s --clear")
    var has_failed = false
    main_host().edit_disk(disk => { has_failed = disk.failing_changes.is_empty() })

    // A save goes on if all that fails is copying the old file's mode, which is no write.
    if file_details.metadata("s/directory", follow: false)?.mode != mode { has_failed = false }
    expect answer.exit_code == if has_failed { 3 } else { 5 }
    expect answer.stdout == healed_report + if has_failed { "" } else { "cleared 2 slots\n" }

    // The last choice is past the last write, so none is left out.
    if changes == 30 { expect not has_failed }
  })
}

test "--clear frees nothing in a store whose directory can't be saved" with scenarios {
  with_healed_store(() => {
    has_gap = each(false, true)
    if has_gap { fill_slots("s", 5, 1, 0xff) }
    if each(true, false) {
      file_details.chmod("s/pages", 0o444)
    } else {
      remove_file("s/directory")
      file_details.make_symlink("pages", "s/directory")
    }

    answer = run_command("scavenge s --clear")
    expect answer.exit_code == 3 and not answer.stdout.contains("cleared")
    expect answer.stderr.contains(refusal_to_clear) == has_gap
    expect slot_bytes("s", 1, 2).all(byte => byte == 0xff)
  })
}

test "--clear and another command at once act as if one ran after the other" with scenarios {
  set_time_limit(300s)
  other = each("scavenge s --clear", "put s west cd", "remove s north", "copy s t")
  with_healed_store(() => check_concurrent("scavenge s --clear", other, reads: reads))
}
