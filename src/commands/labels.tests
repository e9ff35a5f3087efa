// Scenes for `labels`.
import server/scenarios { run_command }
import ../label { Edition, Label, Place }
import ../main { with_tool }
import ../page
import ../testing/answers { printed }
import ../testing/store_files { alter_slots, append_pages, damage_text, fill_slots, pages_file }

test "labels shows each page's owner, edition and position" with scenarios {
  with_tool(() => {
    expect run_command("labels s").stdout.lines().join("; ")
      == "0\tnorth, edition 1, cover; 1\tnorth, edition 1, page 1 of 3; "
        + "2\tnorth, edition 1, page 2 of 3; 3\tnorth, edition 1, page 3 of 3; "
        + "4\tsouth, edition 1, cover; 5\tsouth, edition 1, page 1 of 1; 6\tdirectory"
  })
}

test "labels names each kind of slot, and changes nothing" with scenarios {
  with_tool(() => {
    _ = run_command("remove s south")
    fill_slots("s", 0, 1, 0)
    fill_slots("s", 1, 1, 0xff)
    alter_slots("s", 2, 1, damage_text)
    edition = Edition { number: 2, size: 1, digest: 0 }
    draft = Label.document(Place { name: "north", edition, position: 1 })
    append_pages("s", page.encode(draft, "x", is_committed: false))
    pages = pages_file("s")
    expect run_command("labels s") == printed("""
      0\tblank
      1\tunreadable
      2\tnorth, edition 1, page 2 of 3 (damaged)
      3\tnorth, edition 1, page 3 of 3
      4\tdirectory
      5\tfree
      6\tsouth, edition 2, removal
      7\tnorth, edition 2, page 1 of 1 (draft)

      """)
    expect pages_file("s") == pages
  })
}
