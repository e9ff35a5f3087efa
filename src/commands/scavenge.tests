// Scenes for `scavenge`: what it lists, which edition it lets stand, and which old pages it keeps.
import server/scenarios {
  CommandResult, check_all_or_nothing, move_clock, remove_file, run_command, wait, write_file,
}
import ../main {
  put_south_with_a_wrong_clock, reads, ten_years, three_pages, with_empty_disk, with_tool,
}
import ../testing/answers { listed_slots, loss_warning, notes, printed }
import ../testing/models {
  Day, SlotState, StrayEdition, expect_no_text_erased, holding_of, pages_of, set_clock,
}
import ../testing/store_files { fill_slots, hide_slots, pages_file, slot_bytes }

test "a lost cover is listed once, and isn't lost text" with scenarios {
  with_tool(() => {
    fill_slots("s", 0, 1, 0)
    stdout = """
      read 7 pages and found 2 documents
      gap: north, edition 1, the cover, which has no text
      blank: slot 0

      """
    expect run_command("scavenge s")
      == CommandResult { exit_code: 5, stdout, stderr: notes([loss_warning]) }
    expect run_command("scavenge s") == printed("read 8 pages and found 2 documents\n")
  })
}

test "a scavenge doesn't pass a store that has lost a document and its name" with scenarios {
  with_tool(() => {
    (byte, heading) = each((u8(0xff), "unreadable"), (u8(0), "blank"))
    fill_slots("s", 4, 2, byte)
    remove_file("s/directory")
    expect run_command("scavenge s") == CommandResult {
      exit_code: 5,
      stdout: "read 7 pages and found 1 document\n{heading}: slots 4-5\n",
      stderr: notes([loss_warning]),
    }
  })
}

test "whichever slots lose their labels, scavenge lists just those, and doesn't pass" (
  states: [SlotState; 7],
) with scenarios {
  with_tool(() => {
    remove_file("s/directory")
    var blank = List<Int>(), garbled = List<Int>()
    for slot, state in states {
      if state is :blank { blank.push(slot) }
      if state is :garbled { garbled.push(slot) }
      if state is not :labeled {
        fill_slots("s", slot, 1, if state is :blank { 0 } else { 0xff })
      }
    }

    check = run_command("scavenge s")
    expect listed_slots(check.stdout, "blank") == blank
    expect listed_slots(check.stdout, "unreadable") == garbled

    // Text is only known to be missing if another of its document's pages is left to say so.
    is_gap_known = [states[0..4], states[4..6]].any(own => {
      own.has(:labeled) and own[1..].any(state => state is not :labeled)
    })

    code = if is_gap_known { 4 } else if blank.is_empty() and garbled.is_empty() { 0 } else { 5 }
    expect check.exit_code == code
    expect check.stderr == if code == 5 { notes([loss_warning]) } else { "" }
  })
}

test "a document that has lost every page stays listed as a gap" with scenarios {
  with_tool(() => {
    write_file("s/pages", slot_bytes("s", 0, 4))
    report = """
      read 4 pages and found 2 documents
      gap: south, edition 1, the cover, which has no text
      gap: south, edition 1, page 1, bytes 1-4
      """
    expect run_command("scavenge s") == CommandResult { exit_code: 4, stdout: "{report}\n" }
    remove_file("s/directory")
    expect run_command("get s south").exit_code == 4
  })
}

test "pages from a backup outrank the directory, and the lost edition is reported" with scenarios {
  with_tool(() => {
    backup = pages_file("s")
    _ = run_command("put s north cd")
    write_file("s/pages", backup)
    report = """
      read 7 pages and found 2 documents
      gap: north, edition 2, all of it, so edition 1 stands
      """
    expect run_command("scavenge s") == CommandResult { exit_code: 4, stdout: "{report}\n" }
    expect run_command("get s north") == printed(three_pages("a", "b"))
  })
}

test "every edition that a restored backup lacks is listed" with scenarios {
  with_tool(() => {
    backup = pages_file("s")
    for name in ["north", "south"] { _ = run_command("put s {name} cd") }
    write_file("s/pages", backup)
    stdout = """
      read 7 pages and found 2 documents
      gap: north, edition 2, all of it, so edition 1 stands
      gap: south, edition 2, all of it, so edition 1 stands

      """
    expect run_command("scavenge s") == CommandResult { exit_code: 4, stdout }
  })
}

test "old pages that come back lose to a newer edition, and to a removal" with scenarios {
  with_tool(() => {
    earlier = pages_file("s")
    _ = run_command("put s north cd")
    _ = run_command("remove s south")
    write_file("s/pages", each(earlier + pages_file("s"), pages_file("s") + earlier))
    listing = run_command("list s")
    expect listing.stdout == "north\tedition 2\t6,148 bytes\twhole\n"
    expect listing.stderr.contains("leftovers to free: ")
    expect run_command("get s north") == printed(three_pages("c", "d"))
  })
}

test "text that was replaced while it couldn't be read is kept until the next edit" with scenarios {
  with_tool(() => {
    south = hide_slots("s", 4, 2)
    remove_file("s/directory")
    wait(1s)
    expect run_command("put s south", input: "Bea\n").stdout == "south is at edition 1\n"

    south.restore()
    expect run_command("scavenge s") == printed(
      "read 9 pages and found 2 documents\nreplaced while unreadable, and kept: slots 4-5\n"
    )
    expect run_command("get s south") == printed("Bea\n")
    expect run_command("get s south --older").stdout == "Ada\n"
    expect slot_bytes("s", 4, 2) == south.raw

    _ = run_command("put s south", input: "Ada and Bea\n")
    expect run_command("scavenge s").stdout.contains("leftovers to free: slots 4-5\n")
  })
}

test "hidden pages that are dated ahead of the clock erase no edit as they return" with scenarios {
  with_tool(() => {
    put_south_with_a_wrong_clock()
    hidden = hide_slots("s", 6, 2)
    remove_file("s/directory")
    expect run_command("put s south", input: "last\n").stdout == "south is at edition 1\n"

    hidden.restore()
    expect run_command("scavenge s").stdout.contains("and kept: slots 4-5\n")
    expect run_command("get s south") == printed("one\n")

    // An edit frees just the edition that it replaces.
    expect run_command(each("put s south ab", "remove s south")).exit_code == 0
    expect run_command("scavenge s").stdout.contains("and kept: slots 4-5\n")
    expect run_command("get s south --older").stdout == "last\n"

    move_clock(ten_years)
    expect run_command("scavenge s").stdout.contains("leftovers to free: slots 4-5\n")
  })
}

type Scavenging = asked_for | clearing | by_list | by_get | by_another_put

test "whatever the clock says, no scavenge erases text for an edition whose date hasn't come" (
  editions: List<StrayEdition>,
  today: Day,
  how: Scavenging,
) with scenarios {
  with_empty_disk(() => {
    set_clock(today)
    strays = pages_of(editions)
    write_file("t/pages", strays.flat_map(stray => stray.bytes()))
    answer = run_command(match how {
      :asked_for => "scavenge t"
      :clearing => "scavenge t --clear"
      :by_list => "list t"
      :by_get => "get t west"
      :by_another_put => "put t east"
    })

    winner = holding_of(strays)
    expect_no_text_erased(strays, [winner], today)
    held = winner else return
    kept = listed_slots(
      answer.stdout + answer.stderr.replace("sexton: ", ""),
      "replaced while unreadable, and kept",
    )

    for slot, stray in strays {
      if Int(stray.version) >= Int(held.version) { continue }
      is_doubted = held.version.day > today and not stray.version.is_removal
      expect kept.has(slot) == (is_doubted or stray.version.number >= held.version.number)
    }
  })
}

test "whatever fails, a scavenge loses nothing" with scenarios {
  set_time_limit(300s)
  with_tool(() => {
    remove_file("s/directory")
    fill_slots("s", 0, 1, 0)
    check_all_or_nothing("scavenge s", reads: reads)
  })
}
