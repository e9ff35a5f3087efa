import system { FakeDisk }

with Fs, Disk, FileInfo, FileControl = FakeDisk.new()

type Plot = north | south | east

// Sizes on each side of a page's end.
table Length | bytes: Size {
  empty      | 0
  short      | 5
  one_page   | 3072
  just_over  | 3073
  long       | 10_000
}

// No two pages of it are alike.
fn text_of(size: Size, seed: u8) -> List<u8> {
  List.filled_by(size, at => u8.wrap(at + at / 3072 + Int(seed)))
}

fn create() { _ = Store.create("s") }

// Like each command, these open the store afresh.
fn put(name: Name, content: [u8]) -> Int {
  var store = Store.open("s")
  store.put(name, content).number
}

fn remove(name: Name) {
  var store = Store.open("s")
  store.remove(name)
}

fn pieces_of(name: Name) -> List<Piece>? {
  var store = Store.open("s")
  document = store.get(name) catch NoSuchDocument(_) { return none }
  document.pieces
}

fn whole(content: [u8]) -> List<Piece>? { [Piece.text(copy content)] }

fn names() -> List<Name> {
  var store = Store.open("s")
  store.list().map(((name, _)) => copy name)
}

type Step = put(Plot, Length, u8) | remove(Plot) | erase_directory | restore_directory(u8)

test "the store agrees with a map, whatever happens to its directory" (steps: List<Step>) {
  create()
  var model = Map<Text, List<u8>>(), directories = List<List<u8>>()
  for step in steps {
    directories.push(Fs.files["s/directory"])
    match step {
      :put(plot, length, seed) => {
        _ = put(plot.name, text_of(length.bytes, seed))
        model[plot.name] = text_of(length.bytes, seed)
      }
      :remove(plot) if model.swap_remove(plot.name) is none => {
        expect remove(plot.name) fails NoSuchDocument { .. }
      }
      :remove(plot) => remove(plot.name)
      :erase_directory => Fs.files["s/directory"] = []
      :restore_directory(age) => {
        Fs.files["s/directory"] = directories[Int(age) % directories.size]
      }
    }

    expect names().join(" ") == model.keys().sorted().join(" ")
    for plot in Plot.all {
      expect pieces_of(plot.name)
        == if model.get(plot.name) is some(text) { whole(text) } else { none }
    }
  }
}

test "editions count up through a removal, and the same content makes no new one" {
  create()
  expect put("a", "one") == 1 and put("a", "two") == 2 and put("a", "two") == 2
  remove("a")
  expect put("a", "") == 4
}

test "a healthy store isn't scavenged, and doesn't grow as a document is edited" {
  create()
  for seed in 0..20 {
    var store = Store.open("s")
    _ = store.put("a", text_of(10_000, u8(seed)))
    expect store.scavenges.is_empty()
  }

  expect Fs.files["s/pages"].size <= 10 * 4096
}
