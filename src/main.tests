// A scene runs the real main on a simulated machine. This file has the starts that scenes share,
// and the few tests that are about every command. Each command's own are in src/commands.
import json
import unix { FakeStderr }
import server/scenarios {
  CommandResult, check_concurrent, move_clock, remove_file, run_command, write_file,
}
import ./testing/answers { printed, refused }
import ./testing/drives { Aging, Drive, WeakSlot }
import ./testing/store_files { fill_slots }

// Three pages, of 3072, 3072 and 4 bytes.
pub fn three_pages(first: Str, second: Str) -> Text {
  first.repeat(3072) + second.repeat(3072) + "end\n"
}

// The store starts with "north" in slots 0 to 3, "south" in 4 and 5, and the anchor in 6.
fn make_store() {
  write_file("ab", three_pages("a", "b"))
  write_file("cd", three_pages("c", "d"))
  expect run_command("init s") == CommandResult {}
  expect run_command("put s north ab") == printed("north is at edition 1\n")
  expect run_command("put s south", input: "Ada\n") == printed("south is at edition 1\n")
}

pub fn make_backup() {
  _ = run_command("init t")
  expect run_command("copy s t")
    == printed("north: copied edition 1\nsouth: copied edition 1\nchanged 2 documents\n")
}

pub fn with_empty_disk(scene: fn()) { scenarios.run(main, autostart: false, scene) }

// A scene that begins with `make_store`.
pub fn with_tool(scene: fn()) {
  with_empty_disk(() => {
    make_store()
    scene()
  })
}

// The same start as `with_tool`, with a copy of "s" in "t", in the same slots.
pub fn with_backup(scene: fn()) {
  with_tool(() => {
    make_backup()
    scene()
  })
}

// The same start as `with_backup`, but slots 1 and 2 of "s" are unreadable, and its gap has been
// filled from "t".
pub fn with_healed_store(scene: fn()) {
  with_backup(() => {
    fill_slots("s", 1, 2, 0xff)
    expect run_command("copy t s").exit_code == 0
    scene()
  })
}

fn aging_main() -> u8 {
  aging = json.decode<Aging>(io.read_text("drive")) catch _ { panic("the scene wrote it") }
  with Disk = Drive.aging(aging) { main() }
}

// The same start as `with_tool`, for a scene that calls `weaken`.
pub fn with_aging_drive(scene: fn()) {
  scenarios.run(aging_main, autostart: false, () => {
    weaken("s", [])
    make_store()
    scene()
  })
}

// These slots fail from now on, and all others work. Each run counts its reads afresh.
pub fn weaken(store: Str, slots: [WeakSlot]) {
  write_file("drive", json.encode(Aging { store, slots }))
}

fn sound_source_main() -> u8 {
  with Disk = Drive.sound("s") { main() }
}

// The same start as `with_backup`, but no page of "s" fails for good, even in a simulation.
pub fn with_sound_source(scene: fn()) {
  scenarios.run(sound_source_main, autostart: false, () => {
    make_store()
    make_backup()
    scene()
  })
}

fn muted_main() -> u8 {
  if not (io.exists("mute") catch _ { false }) { return main() }
  with Stderr = FakeStderr { fails: true } { main() }
}

// The same start as `with_tool`. While the file "mute" is there, every write to standard error
// fails.
pub fn with_mute_switch(scene: fn()) {
  scenarios.run(muted_main, autostart: false, () => {
    make_store()
    scene()
  })
}

pub const ten_years = 24h * 3652

// Every later edition of "south" gets the wrong date from this one, which is edition 2.
pub fn put_south_with_a_wrong_clock() {
  move_clock(ten_years)
  expect run_command("put s south", input: "one\n").exit_code == 0
  move_clock(0s - ten_years)
}

// The commands whose answers show the state of "s", for a check that tries faults or races.
pub const reads: List<Text> = ["list s", "get s north", "get s south", "get s west"]

// What a reader can get from each document. A scavenge's notes are left out.
pub fn reader_view() -> List<(Int, Text)> {
  ["get s north", "get s south", "get s west --partial", "list s"].map(command => {
    answer = run_command(command)
    (answer.exit_code, answer.stdout)
  })
}

pub fn texts_in(store: Str) -> List<(Int, Text)> {
  ["east", "north", "south"].map(name => {
    answer = run_command("get {store} {name}")
    (answer.exit_code, answer.stdout)
  })
}

// Whether a simulation has failed enough reads to use up all three tries of one.
pub fn has_a_read_failed() -> Bool {
  Disk.read_at_yielding.calls.count(call => call.result is :failed(:other)) >= 3
}

test "documents are put, listed, read and removed" with scenarios {
  with_tool(() => {
    expect run_command("get s north") == printed(three_pages("a", "b"))
    expect run_command("put s north cd") == printed("north is at edition 2\n")
    expect run_command("get s north") == printed(three_pages("c", "d"))
    expect run_command("remove s south") == CommandResult {}
    expect run_command("put s 'a b'") == printed("a b is at edition 1\n")
    expect run_command("list s")
      == printed("a b\tedition 1\t0 bytes\twhole\nnorth\tedition 2\t6,148 bytes\twhole\n")
    expect run_command("scavenge s") == printed("read 10 pages and found 2 documents\n")
  })
}

test "each refusal has its exit code" with scenarios {
  with_tool(() => {
    expect run_command("get s west") == refused(1, "no document is named west")
    expect run_command("remove s west") == refused(1, "no document is named west")
    expect run_command("put s {"n".repeat(255)}").exit_code == 0
    expect run_command("put s {"n".repeat(256)}").exit_code == 2
    expect run_command("put s ''").exit_code == 2
    expect run_command("put s north")
      == refused(2, "north has text, and the new content is empty; --force empties it")
    expect run_command("put s west x") == refused(3, "\"x\": no such file or folder")
    expect run_command("list t") == refused(3, "\"t/pages\": no such file or folder")
    expect run_command("init s") == refused(3, "\"s/directory\": it already exists")
    remove_file("s/directory")
    expect run_command("init s") == refused(3, "\"s/pages\": it already exists")
  })
}

table Concurrent | arguments: Str {
  replace        | "put s north cd"
  add            | "put s west ab"
  remove         | "remove s north"
  get            | "get s north"
  get_older      | "get s north --older"
  scavenge       | "scavenge s"
}

test "two commands at once act as if one ran after the other" (
  first: Concurrent,
  second: Concurrent,
) with scenarios {
  set_time_limit(300s)
  with_tool(() => check_concurrent(first.arguments, second.arguments, reads: reads))
}
