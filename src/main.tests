// These tests run the real main on a simulated machine.
import server/scenarios { CommandResult, remove_file, run_command }

// Three pages, of 3072, 3072 and 4 bytes.
fn three_pages(first: Str, second: Str) -> Text {
  first.repeat(3072) + second.repeat(3072) + "end\n"
}

// The store starts with "north" in slots 0 to 3, "south" in 4 and 5, and the anchor in 6.
fn with_tool(scene: fn()) {
  files: List<(Str, [u8])> = [("ab", three_pages("a", "b")), ("cd", three_pages("c", "d"))]
  scenarios.run(main, autostart: false, files: files, () => {
    expect run_command("init s") == CommandResult {}
    expect run_command("put s north ab") == printed("north is at edition 1\n")
    expect run_command("put s south", input: "Ada\n") == printed("south is at edition 1\n")
    scene()
  })
}

fn printed(stdout: Text) -> CommandResult { CommandResult { stdout } }

fn refused(exit_code: Int, message: Str) -> CommandResult {
  CommandResult { exit_code, stderr: "sexton: {message}\n" }
}

test "documents are put, listed, read and removed" with scenarios {
  with_tool(() => {
    expect run_command("get s north") == printed(three_pages("a", "b"))
    expect run_command("put s north cd") == printed("north is at edition 2\n")
    expect run_command("get s north") == printed(three_pages("c", "d"))
    expect run_command("remove s south") == CommandResult {}
    expect run_command("put s 'a\tb'") == printed("a\u{fffd}b is at edition 1\n")
    expect run_command("list s")
      == printed("a\u{fffd}b\tedition 1\t0 bytes\twhole\nnorth\tedition 2\t6,148 bytes\twhole\n")
    expect run_command("scavenge s") == printed("read 10 pages and found 2 documents\n")
  })
}

test "labels shows each page's owner, edition and position" with scenarios {
  with_tool(() => {
    expect run_command("labels s").stdout.lines().join("; ")
      == "0\tnorth, edition 1, cover; 1\tnorth, edition 1, page 1 of 3; "
        + "2\tnorth, edition 1, page 2 of 3; 3\tnorth, edition 1, page 3 of 3; "
        + "4\tsouth, edition 1, cover; 5\tsouth, edition 1, page 1 of 1; 6\tdirectory"
  })
}

test "each refusal has its exit code" with scenarios {
  with_tool(() => {
    expect run_command("get s west") == refused(1, "no document is named west")
    expect run_command("remove s west") == refused(1, "no document is named west")
    expect run_command("put s {"n".repeat(255)}").exit_code == 0
    expect run_command("put s {"n".repeat(256)}").exit_code == 2
    expect run_command("put s ''").exit_code == 2
    expect run_command("put s west x") == refused(3, "\"x\": no such file or folder")
    expect run_command("list t") == refused(3, "\"t/pages\": no such file or folder")
    expect run_command("init s") == refused(3, "\"s/directory\": it already exists")
    remove_file("s/directory")
    expect run_command("init s") == refused(3, "\"s/pages\": it already exists")
  })
}
