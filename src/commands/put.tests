// Scenes for `put` and `remove`: what they refuse, and what a fault in an edit leaves.
import io
import system { Disk }
import server/scenarios { check_all_or_nothing, remove_file, run_command, write_file }
import ../label { Name }
import ../listener { Listener }
import ../main { reader_view, reads, three_pages, with_tool }
import ../store { Store }
import ../testing/answers { printed }
import ../testing/drives { Drive, Tearing }
import ../testing/store_files { alter_slots, damage_text, files_of, fill_slots, restore_files }

test "a pipe from a get that found a gap doesn't erase what's left" with scenarios {
  with_tool(() => {
    // The cover takes slot 6, and the 4 pages of text follow it.
    _ = run_command("put s west", input: "Ada Byron\n".repeat(1009))
    fill_slots("s", 8, 1, 0xff)
    piped = run_command("get s west").stdout + each("", "Row 341\n")
    left = run_command("get s west --partial")

    answer = run_command("put s west", input: piped)
    expect answer.exit_code == 2 and answer.stdout == "" and answer.stderr.contains("--force")
    expect run_command("get s west --partial") == left
  })
}

// The state of "west" before a put. Its cover is in slot 6, and any text in slots 7 to 9.
table Condition | has_text: Bool | is_missing_text: Bool {
  never_put     | false          | false
  removed       | false          | false
  empty         | false          | false
  whole         | true           | false
  lost_cover    | true           | false
  lost_page     | true           | true
  changed_text  | true           | true
  lost_all_text | true           | true
}

fn make_west(condition: Condition) {
  if condition is :never_put { return }
  _ = run_command("put s west", input: if condition is :empty { "" } else { three_pages("a", "b") })
  match condition {
    :never_put | :empty | :whole => {}
    :removed => _ = run_command("remove s west")
    :lost_cover => fill_slots("s", 6, 1, 0xff)
    :lost_page => fill_slots("s", 9, 1, 0xff)
    :lost_all_text => fill_slots("s", 7, 3, 0)
    :changed_text => alter_slots("s", 8, 1, damage_text)
  }
}

type Knowledge = unchecked | scavenged | no_directory

test "a put is refused just when it would empty or pipe over text unforced" with scenarios {
  set_time_limit(300s)
  with_tool(() => {
    (is_forced, is_piped) = (each(false, true), each(true, false))
    condition = each(Condition.all)
    make_west(condition)
    match each(Knowledge.all) {
      :unchecked => {}
      :scavenged => _ = run_command("scavenge s")
      :no_directory => remove_file("s/directory")
    }

    // The store is put back after this, so that the put can be the first to meet a gap.
    files = files_of("s")
    before = reader_view()
    restore_files("s", files)

    content = each("", "Row 341\n", three_pages("a", "b"))
    write_file("row", content)
    command =
      "put s west{if is_piped { "" } else { " row" }}{if is_forced { " --force" } else { "" }}"
    answer = run_command(command, input: if is_piped { content } else { "" })

    would_erase = (condition.has_text and content == "") or (condition.is_missing_text and is_piped)
    if would_erase and not is_forced {
      expect answer.exit_code == 2 and answer.stdout == "" and answer.stderr.contains("--force")
      expect reader_view() == before
    } else {
      expect answer.exit_code == 0 and run_command("get s west") == printed(content)
    }
  })
}

test "whatever fails, an edit happens whole or not at all" with scenarios {
  set_time_limit(300s)
  command = each("put s north cd", "put s west cd", "remove s north")
  with_tool(() => check_all_or_nothing(command, reads: reads))
}

// Returns whether the put was done before the power failed.
fn put_until_torn(name: Name, content: Str, writes: Int) -> Bool {
  with Disk = Drive.tearing(Tearing { writes_left: writes }), Listener = listener.Silence {} {
    var store = Store.open("s")
    _ = store.put(name, content, :from_file) catch io.Error(_) { return false }
  }

  true
}

test "the old edition can be printed after a power cut tears a page of the new one" with scenarios {
  with_tool(() => {
    // Four drafts and the cover's first stamp are written, and the next stamp is torn.
    expect not put_until_torn("north", three_pages("c", "d"), writes: 5)
    refusal = run_command("get s north")
    expect refusal.exit_code == 4 and refusal.stderr.contains("gap: north, edition 2, page 1,")

    salvage = run_command("get s north --older")
    expect salvage.exit_code == 0 and salvage.stdout == three_pages("a", "b")
    expect salvage.stderr.contains("north, edition 1") and refusal.stderr.contains("--older")
  })
}

test "whichever write is torn, the whole old text or the whole new text can be printed"
    with scenarios {
  with_tool(() => {
    (before, after) = (three_pages("a", "b"), each("Row 341\n", "Ada Byron\n".repeat(1009)))
    is_done = put_until_torn("north", after, writes: each(0..=21))
    if each(false, true) { remove_file("s/directory") }

    // It makes no difference whether a scavenge has come first.
    first_salvage = run_command("get s north --older")
    answer = run_command("get s north")
    if answer.exit_code == 0 {
      expect answer.stdout == after or (answer.stdout == before and not is_done)
    } else {
      expect answer.exit_code == 4 and answer.stdout == "" and not is_done
      expect first_salvage.exit_code == 0 and first_salvage.stdout == before
      expect run_command("get s north --older") == first_salvage
    }
  })
}
