// These tests run the real main on a simulated machine.
import file_details
import json
import tasks
import unix { FakeStderr }
import server/scenarios {
  CommandResult, check_all_or_nothing, check_concurrent, main_host, move_clock, remove_file,
  run_command, wait, write_file,
}
import ./page { page_size }
import ./testing/answers { listed_slots, notes, printed, refused, replaced_note }
import ./testing/drives { Aging, Drive, WeakSlot }
import ./testing/models { gap_model }
import ./testing/store_files { alter_page, damage_text, files_of, fill_slots, garble, pages_file }
import ./testing/weak_pages { Weaknesses, fickle, five_pages, lost_pages, weaken_from }

// Three pages, of 3072, 3072 and 4 bytes.
pub fn three_pages(first: Str, second: Str) -> Text {
  first.repeat(3072) + second.repeat(3072) + "end\n"
}

// The store starts with "north" in slots 0 to 3, "south" in 4 and 5, and the anchor in 6.
fn make_store() {
  write_file("ab", three_pages("a", "b"))
  write_file("cd", three_pages("c", "d"))
  expect run_command("init s") == CommandResult {}
  expect run_command("put s north ab") == printed("north is at edition 1\n")
  expect run_command("put s south", input: "Ada\n") == printed("south is at edition 1\n")
}

fn make_backup() {
  _ = run_command("init t")
  expect run_command("copy s t")
    == printed("north: copied edition 1\nsouth: copied edition 1\nchanged 2 documents\n")
}

pub fn with_empty_disk(scene: fn()) { scenarios.run(main, autostart: false, scene) }

// A scene that begins with `make_store`.
pub fn with_tool(scene: fn()) {
  with_empty_disk(() => {
    make_store()
    scene()
  })
}

// The same start as `with_tool`, with a copy of "s" in "t", in the same slots.
pub fn with_backup(scene: fn()) {
  with_tool(() => {
    make_backup()
    scene()
  })
}

// The same start as `with_backup`, but slots 1 and 2 of "s" are unreadable, and its gap has been
// filled from "t".
pub fn with_healed_store(scene: fn()) {
  with_backup(() => {
    fill_slots("s", 1, 2, 0xff)
    expect run_command("copy t s").exit_code == 0
    scene()
  })
}

fn aging_main() -> u8 {
  aging = json.decode<Aging>(io.read_text("drive")) catch _ { panic("the scene wrote it") }
  with Disk = Drive.aging(aging) { main() }
}

// The same start as `with_tool`, for a scene that calls `weaken`.
pub fn with_aging_drive(scene: fn()) {
  scenarios.run(aging_main, autostart: false, () => {
    weaken("s", [])
    make_store()
    scene()
  })
}

// These slots fail from now on, and all others work. Each run counts its reads afresh.
pub fn weaken(store: Str, slots: [WeakSlot]) {
  write_file("drive", json.encode(Aging { store, slots }))
}

fn sound_source_main() -> u8 {
  with Disk = Drive.sound("s") { main() }
}

// The same start as `with_backup`, but no page of "s" fails for good, even in a simulation.
fn with_sound_source(scene: fn()) {
  scenarios.run(sound_source_main, autostart: false, () => {
    make_store()
    make_backup()
    scene()
  })
}

fn muted_main() -> u8 {
  if not (io.exists("mute") catch _ { false }) { return main() }
  with Stderr = FakeStderr { fails: true } { main() }
}

// The same start as `with_tool`. While the file "mute" is there, every write to standard error
// fails.
fn with_mute_switch(scene: fn()) {
  scenarios.run(muted_main, autostart: false, () => {
    make_store()
    scene()
  })
}

pub const ten_years = 24h * 3652

// Every later edition of "south" gets the wrong date from this one, which is edition 2.
pub fn put_south_with_a_wrong_clock() {
  move_clock(ten_years)
  expect run_command("put s south", input: "one\n").exit_code == 0
  move_clock(0s - ten_years)
}

// The commands whose answers show the state of "s", for a check that tries faults or races.
pub const reads: List<Text> = ["list s", "get s north", "get s south", "get s west"]

// What a reader can get from each document. A scavenge's notes are left out.
pub fn reader_view() -> List<(Int, Text)> {
  ["get s north", "get s south", "get s west --partial", "list s"].map(command => {
    answer = run_command(command)
    (answer.exit_code, answer.stdout)
  })
}

fn texts_in(store: Str) -> List<(Int, Text)> {
  ["east", "north", "south"].map(name => {
    answer = run_command("get {store} {name}")
    (answer.exit_code, answer.stdout)
  })
}

// Whether a simulation has failed enough reads to use up all three tries of one.
pub fn has_a_read_failed() -> Bool {
  Disk.read_at_yielding.calls.count(call => call.result is :failed(:other)) >= 3
}

test "documents are put, listed, read and removed" with scenarios {
  with_tool(() => {
    expect run_command("get s north") == printed(three_pages("a", "b"))
    expect run_command("put s north cd") == printed("north is at edition 2\n")
    expect run_command("get s north") == printed(three_pages("c", "d"))
    expect run_command("remove s south") == CommandResult {}
    expect run_command("put s 'a b'") == printed("a b is at edition 1\n")
    expect run_command("list s")
      == printed("a b\tedition 1\t0 bytes\twhole\nnorth\tedition 2\t6,148 bytes\twhole\n")
    expect run_command("scavenge s") == printed("read 10 pages and found 2 documents\n")
  })
}

test "each refusal has its exit code" with scenarios {
  with_tool(() => {
    expect run_command("get s west") == refused(1, "no document is named west")
    expect run_command("remove s west") == refused(1, "no document is named west")
    expect run_command("put s {"n".repeat(255)}").exit_code == 0
    expect run_command("put s {"n".repeat(256)}").exit_code == 2
    expect run_command("put s ''").exit_code == 2
    expect run_command("put s north")
      == refused(2, "north has text, and the new content is empty; --force empties it")
    expect run_command("put s west x") == refused(3, "\"x\": no such file or folder")
    expect run_command("list t") == refused(3, "\"t/pages\": no such file or folder")
    expect run_command("init s") == refused(3, "\"s/directory\": it already exists")
    remove_file("s/directory")
    expect run_command("init s") == refused(3, "\"s/pages\": it already exists")
  })
}

table Concurrent | arguments: Str {
  replace        | "put s north cd"
  add            | "put s west ab"
  remove         | "remove s north"
  get            | "get s north"
  get_older      | "get s north --older"
  scavenge       | "scavenge s"
}

test "two commands at once act as if one ran after the other" (
  first: Concurrent,
  second: Concurrent,
) with scenarios {
  set_time_limit(300s)
  with_tool(() => check_concurrent(first.arguments, second.arguments, reads: reads))
}

test "a copy that can't save TO's directory does its work, and exits with 3" with scenarios {
  with_backup(() => {
    _ = run_command("put s north cd")
    before = files_of("s")
    remove_file("t/directory")
    file_details.make_symlink(each("../s/pages", "../s/directory"), "t/directory")
    answer = run_command("copy s t")
    expect answer.exit_code == 3 and answer.stderr.contains("the directory wasn't saved")
    expect run_command("get t north").stdout == three_pages("c", "d") and files_of("s") == before
  })
}

// What has happened to "north" since the backup was made.
type Drift = edited | edited_and_damaged | removed | damaged_in_backup

// A page of FROM that won't read is a gap, which the next test allows for.
test "whatever else fails, a document that FROM can read is copied whole or not at all"
    with scenarios {
  set_time_limit(300s)
  drift = each(Drift.all)
  with_sound_source(() => {
    if drift is :edited | :edited_and_damaged { _ = run_command("put s north cd") }
    match drift {
      :edited => {}
      :edited_and_damaged => garble("s", "north, edition 2, page 2")
      :removed => _ = run_command("remove s north")
      :damaged_in_backup => alter_page("t", "north, edition 1, page 2", damage_text)
    }

    // `list` only shows the gaps that have been found, so find them before the state is recorded.
    _ = run_command("scavenge t")
    check_all_or_nothing("copy s t", reads: ["list t", "get t north --partial", "get t south"])
  })
}

// Leaves "s" with a new document, an edit and a removal that "t" lacks.
fn edit_three_documents() {
  for command in ["put s east ab", "put s north cd", "remove s south"] {
    expect run_command(command).exit_code == 0
  }
}

fn expect_old_or_new(before: [(Int, Text)], after: [(Int, Text)]) {
  changed = texts_in("t")
  for at, name in ["east", "north", "south"] {
    if changed[at] == before[at] or changed[at] == after[at] { continue }

    // A page that failed all of its tries is a gap, and then any old text is still there.
    expect has_a_read_failed() and changed[at] == (4, "")
    older = run_command("get t {name} --older")
    expect (older.exit_code, older.stdout) == before[at]
  }
}

test "whatever fails, each document is old or new, and a copy that passes lasts" with scenarios {
  set_time_limit(300s)
  reads_first = each(false, true)
  with_backup(() => {
    edit_three_documents()
    (before, after, source) = (texts_in("t"), texts_in("s"), files_of("s"))
    is_done = simulate(() => run_command("copy s t")).exit_code == 0
    if not is_done {
      if reads_first { expect_old_or_new(before, after) }
      expect run_command("copy s t").exit_code == 0
    }

    scenarios.power_loss()
    expect texts_in("t") == after and files_of("s") == source
  })
}

test "a copy that fills TO lists what it finished, and the next one does the rest" with scenarios {
  with_backup(() => {
    edit_three_documents()
    (before, after) = (texts_in("t"), texts_in("s"))
    free_bytes = each(0..8) * 3000
    main_host().edit_disk(disk => { disk.free_bytes = free_bytes })
    first = run_command("copy s t")
    expect first.exit_code == 3
    expect_old_or_new(before, after)

    main_host().edit_disk(disk => { disk.free_bytes = 1_000_000 })
    second = run_command("copy s t")
    expect second.exit_code == 0 and texts_in("t") == after
    expect (first.stdout + second.stdout).starts_with(
      "east: copied edition 1\nnorth: copied edition 2\nsouth: removed at edition 2\nchanged "
    )
  })
}

test "a copy and another command at once act as if one ran after the other" with scenarios {
  set_time_limit(300s)
  (first, second) = each(
    ("copy s t", "copy t s"),
    ("copy t s", "copy s t"),
    ("copy s t", "copy s t"),
    ("copy s t", "put s north ab"),
    ("copy s t", "remove t west"),
    ("put s north ab", "copy s t"),
  )
  with_backup(() => {
    for command in ["put s north cd", "put t west ab"] { _ = run_command(command) }
    check_concurrent(first, second, reads: ["list s", "list t", "get t north"])
  })
}

test "three copies in a ring all finish" with scenarios {
  set_time_limit(300s)
  with_backup(() => {
    _ = run_command("init u")
    commands = ["copy s t", "copy t u", "copy u s"]
    answers = simulate(only: [], () => tasks.map_index(3, at => run_command(commands[at])))
    expect answers.all(answer => answer.exit_code == 0)
  })
}

test "a page of FROM that fails just after it was checked costs a copy only that page"
    with scenarios {
  with_aging_drive(() => {
    // Edition 2 is in slots 6 to 9.
    for command in ["init t", "copy s t", "put s north cd", "put s south ab"] {
      _ = run_command(command)
    }

    weaken("s", [fickle(7), fickle(8)])
    expect run_command("copy s t") == CommandResult {
      exit_code: 4,
      stdout: """
        north: copied edition 2
        south: copied edition 2
        gap: north, edition 2, pages 1-2, bytes 1-6144
        changed 2 documents

        """,
      stderr: notes([replaced_note("north, edition 1")]),
    }

    expect run_command("get t north --older").stdout == three_pages("a", "b")
    expect run_command("copy s t").stdout
      == "gap: north, edition 2, pages 1-2, bytes 1-6144\nchanged 0 documents\n"

    weaken("s", [fickle(8)])
    expect run_command("copy s t").stdout.starts_with("north: filled 1 page of edition 2\ngap: ")
    weaken("s", [])
    expect run_command("copy s t").exit_code == 0
    expect texts_in("t") == texts_in("s") and run_command("get t north --older").exit_code == 1
  })
}

test "a page of TO that fails just after it was checked still stops a copy" with scenarios {
  with_aging_drive(() => {
    for command in ["init t", "copy s t", "put s north cd"] { _ = run_command(command) }
    weaken("t", [fickle(2)])
    expect run_command("copy s t") == refused(3, "slot 2 doesn't read the same way twice")
  })
}

test "however FROM's pages come and go, a copy loses only those, and the next fills what it can" (
  first: Weaknesses,
  second: Weaknesses,
) with scenarios {
  with_aging_drive(() => {
    // Edition 2 of "west" has its cover in slot 8, and "yard" is copied after it.
    _ = run_command("put s west", input: "Bea\n")
    for command in ["init t", "copy s t"] { _ = run_command(command) }
    _ = run_command("put s west", input: five_pages().join(""))
    _ = run_command("put s yard ab")

    var missing: Int? = none
    for weaknesses in [first, second, [none; 6]] {
      weaken_from(8, weaknesses)
      answer = run_command("copy s t")
      is_lost = lost_pages(run_command("get t west --partial"), weaknesses)
      count = is_lost.count(lost => lost)
      deeds = match missing {
        none => "west: copied edition 2\nyard: copied edition 1\n"
        some(before) if before == count => ""
        some(before) => "west: filled {(before - count).with_noun("page", "pages")} of edition 2\n"
      }

      extents = gap_model(five_pages(), is_lost).extents
      gaps = extents.map(extent => "gap: west, edition 2, {extent}\n").join("")
      changed = deeds.lines().size.with_noun("document", "documents")
      expect answer.stdout == "{deeds}{gaps}changed {changed}\n"
      is_unlabeled = answer.stderr.contains("in s, before the copy: unreadable")
      expect answer.exit_code == if count > 0 { 4 } else if is_unlabeled { 5 } else { 0 }
      expect answer.stderr.contains("--older") == (missing is none and count > 0)
      expect run_command("get t west --older").stdout == if count > 0 { "Bea\n" } else { "" }
      expect run_command("get t yard") == printed(three_pages("a", "b"))
      expect not run_command("labels t").stdout.contains("blank")
      missing = count
    }
  })
}

const lost_north = "gap: north, edition 2, all of it, so edition 1 stands"

// Leaves "s" with three things that are only said once. It has lost edition 2 of "north", its slot
// 8 is blank, and a copy from "t" will replace the edition 2 of "south" that was typed in it.
fn make_news() {
  _ = run_command("put s south", input: "typed in s\n")
  backup = pages_file("s")
  _ = run_command("put s north cd")
  write_file("s/pages", backup + List.filled(page_size, u8(0)))
  wait(1s)
  _ = run_command("put t south ab")
}

fn output_of(answer: CommandResult) -> Text { answer.stdout + answer.stderr }

test "a copy that's killed doesn't hide a lost edition, a blank slot or replaced text"
    with scenarios {
  set_time_limit(300s)
  with_backup(() => {
    make_news()
    first = simulate(only: [:crash], () => run_command("copy t s"))
    heard = output_of(first) + output_of(run_command("copy t s"))
    expect heard.contains(lost_north) and heard.contains("blank: slot 8")
    expect heard.contains(replaced_note("south, edition 2"))
  })
}

test "a copy that fails at any sync doesn't hide that it replaced text" with scenarios {
  with_backup(() => {
    make_news()
    syncs = each(0..12)
    main_host().edit_disk(disk => { disk.syncs_before_failure = syncs })
    first = run_command("copy t s")
    main_host().edit_disk(disk => { disk.syncs_before_failure = none })
    heard = first.stderr + run_command("copy t s").stderr
    expect heard.contains(replaced_note("south, edition 2"))
  })
}

// Every command that may scavenge "s".
table Newsworthy | arguments: Str {
  copy_in        | "copy t s"
  put            | "put s west ab"
  remove         | "remove s north"
  get            | "get s south"
  list           | "list s"
  scavenge       | "scavenge s"
  clear          | "scavenge s --clear"
}

// Whatever became of a run after `make_news`, it or the next one has told the user all of it.
fn expect_news_is_heard(first: CommandResult, next: Str) {
  heard = output_of(first) + output_of(run_command(next))
  unprefixed = heard.replace("sexton: ", "").replace("in s, before the copy: ", "")
  expect listed_slots(unprefixed, "blank").has(8)

  // Only the directory knew of the lost edition, and one that can't be read counts as missing.
  is_directory_unread = Fs.read.calls.any(call => call.result is :failed(:other))
  expect unprefixed.lines().has(lost_north) or is_directory_unread
  is_replaced = run_command("get s south").stdout != "typed in s\n"
  expect heard.contains(replaced_note("south, edition 2")) or not is_replaced
}

test "however a command ends, it or the next scavenge or copy gives every warning" with scenarios {
  set_time_limit(600s)
  command = each(Newsworthy.all)
  next = if command is :copy_in { each("scavenge s", "copy t s") } else { "scavenge s" }
  with_backup(() => {
    make_news()
    expect_news_is_heard(simulate(() => run_command(command.arguments)), next)
  })
}

test "a warning that can't be printed is left for the next run" with scenarios {
  with_mute_switch(() => {
    make_backup()
    make_news()
    write_file("mute", "")
    command = each(Newsworthy.all)
    first = run_command(command.arguments)
    remove_file("mute")
    expect first.exit_code == match command {
      :copy_in | :put | :remove => 3
      :get | :list => 0
      :scavenge | :clear => 4
    }

    expect_news_is_heard(first, each("scavenge s", "copy t s"))
  })
}

test "standard error is only needed for a warning that no later run could give" with scenarios {
  with_mute_switch(() => {
    for command in ["init t", "put t south ab"] { _ = run_command(command) }
    remove_file("s/directory")
    fill_slots("s", 0, 1, 0xff)
    write_file("mute", "")
    expect run_command("put s west ab").exit_code == 0

    // Both stores have an edition 1 of "south".
    expect run_command("copy t s").exit_code == 3
    expect run_command("get s south") == printed("Ada\n")
  })
}
