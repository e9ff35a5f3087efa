// Scenes for the names that `put` refuses, and for such names from earlier releases.
import printf
import shlex
import system
import xxh
import server/scenarios { CommandResult, remove_file, run_command, write_file }
import ../label { Edition, Name, Place }
import ../main { with_backup, with_empty_disk, with_tool }
import ../page
import ../testing/answers { printed, refused }
import ../testing/store_files { append_pages, files_of, garble }

// An argument with these bytes, which needn't be UTF-8.
fn argument(raw: [u8]) -> Text { system.decode_file_name(raw) }

fn latin1(before: Str, letter: u8, after: Str) -> Text {
  argument(concat([before, [letter], after]))
}

// Adds a document to "s" as an earlier release did, which took any name.
fn plant(name: Name, text: Str) {
  edition = Edition { number: 1, size: text.size, digest: xxh.xxh64(text), made_at: Clock.now() }
  for position, body in ["", text] {
    append_pages("s", page.encode(:document(Place { name, edition, position }), body, true))
  }
}

const name_rule = "a name must be UTF-8 with no control characters"

test "put refuses a name that isn't UTF-8, or has a control character" with scenarios {
  with_tool(() => {
    remove_file("s/directory")
    before = files_of("s")
    name = each(
      latin1("M", 0xfc, "ller"),
      "row-1\r",
      "north\trow-1",
      "\u{200f}plot",
      argument(List.filled(64, u8(0xe0))),
    )

    answer = run_command("put s '{name}'{each("", " ab", " ab --force")}", input: "Ada\n")
    expect answer.exit_code == 2 and answer.stdout == "" and answer.stderr.contains(name_rule)
    expect files_of("s") == before
  })
}

test "a control character is refused, but an accented name is listed, copied and kept"
    with scenarios {
  with_empty_disk(() => {
    for store in ["s", "t"] { write_file("{store}/pages", "") }
    write_file("row", "Ada Byron, 1815-1852\n")
    cases: List<(Str, Str, Int, Str, Str)> = [
      ("put s 'row-1\r'", "Ada Byron, 1815-1852\n", 2, "", "control"),
      ("put s 'north\trow-1' row --force", "", 2, "", "UTF-8"),
      ("get s 'row-1\r'", "", 1, "", `row-1\x0D`),
      ("put t Müller", "typed in the backup\n", 0, "Müller is at edition 1\n", ""),
      ("put s Müller", "typed in the archive\n", 0, "Müller is at edition 1\n", ""),
      ("list s", "", 0, "Müller\tedition 1\t21 bytes\twhole\n", ""),
      ("copy s t", "", 0, "Müller: copied edition 1\nchanged 1 document\n", "--older"),
      ("get t Müller --older", "", 0, "typed in the backup\n", ""),
    ]
    for (command, input, exit_code, stdout, error) in cases {
      answer = run_command(command, input: input)
      expect answer.exit_code == exit_code and answer.stdout == stdout
      expect answer.stderr.contains(error)
    }
  })
}

test "a document that has such a name is told apart, read, copied and removed" with scenarios {
  with_backup(() => {
    (name, shown) = each(
      (latin1("M", 0xfc, "ller"), `M\xFCller`),
      (latin1("M", 0xf6, "ller"), `M\xF6ller`),
      ("Row 1\r", `Row 1\x0D`),
      ("A\u{200f}é", `A\xE2\x80\x8Fé`),
    )

    plant(name, "Bea\n")
    expect run_command("list s").stdout.starts_with("{shown}\tedition 1\t4 bytes\twhole\n")
    expect run_command("labels s").stdout.contains("\t{shown}, edition 1, cover\n")
    expect run_command("copy s t") == printed("{shown}: copied edition 1\nchanged 1 document\n")
    expect run_command("get t '{name}'") == printed("Bea\n")
    expect run_command("put t '{name}' ab --force").exit_code == 2
    expect run_command("remove t '{name}'") == CommandResult {}
    expect run_command("get t '{name}'") == refused(1, "no document is named {shown}")

    garble("s", "{shown}, edition 1, page 1")
    expect run_command("scavenge s").stdout.contains("gap: {shown}, edition 1, page 1, bytes 1-4\n")
  })
}

type NamePart = byte(u8) | char(Char) | odd(OddChar)

type NameParts = List<NamePart> where it.size <= 12

table OddChar   | text: Str {
  next_line     | "\u{85}"
  right_to_left | "\u{200f}"
  separator     | "\u{2028}"
  replacement   | "\u{fffd}"
  like_escape   | "\u{10fefc}"
}

// No argument can have a zero byte, and a backslash is printed as it is.
fn name_of(parts: [NamePart]) -> List<u8> {
  raw = parts.flat_map(part => match part {
    :byte(byte) => [byte]
    :char(char) => copy "{char}".bytes
    :odd(odd) => copy odd.text.bytes
  })

  concat(["plot ", raw.filter(byte => byte != 0 and byte != '\\')])
}

// Reads each `\xFC` as a shell's $'…' does.
fn unescaped(shown: Str) -> List<u8> {
  parts = shown.split_text(`\x`)
  var raw = copy parts[0].bytes
  for part in parts[1..] {
    raw.push(u8(part[..2].parse_digits(16) else panic("it's hex")))
    raw.extend(part[2..])
  }

  raw
}

test "whatever its bytes, a name is refused or listed as it is, and an old one can be read back" (
  parts: NameParts,
) with scenarios {
  with_tool(() => {
    raw = name_of(parts)
    name = argument(raw)
    is_printable = raw.utf8() is some(text) and printf.replace_control_chars(text) == text
    answer = run_command(shlex.join(["put", "s", name]), input: "Bea\n")
    expect answer.exit_code == if is_printable { 0 } else { 2 }
    if not is_printable { plant(name, "Bea\n") }

    listed = "{run_command("list s").stdout.lines()[1].cut('\t').0}"
    expect printf.replace_control_chars(listed) == listed and unescaped(listed) == raw
    expect (listed == name) == is_printable
    expect run_command(shlex.join(["get", "s", argument(unescaped(listed))])) == printed("Bea\n")
  })
}
