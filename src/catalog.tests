import sim

// Returns what was read, or the message for the mistake.
fn fast_reading(text: Str, marks: Str, part_size: Size) -> Text {
  (catalog, ids) = parse(text, part_size) catch e { return "{e}" }
  listings = List.filled_by(catalog.count(), at => catalog.listing(at))
  "{listings} {catalog.parse_marks(ids, marks)}" catch e { "{listings} {e}" }
}

fn plain_reading(text: Str, marks: Str) -> Text {
  catalog = plain.Catalog.parse(text) catch e { return "{e}" }
  "{catalog.listings} {catalog.parse_marks(marks)}" catch e { "{catalog.listings} {e}" }
}

fn expect_same_as_plain(text: Str, marks: Str, part_size: Size) {
  expect fast_reading(text, marks, part_size) == plain_reading(text, marks)
}

const headers: List<Text> = [
  "id,description\n",
  "\u{feff}description,price,id\r\n",
  "\"id\",,\"description\",\n",
  "\nid,description\n",
  "ID,id,Description,description\n",
  "id,id,description\n",
  "id,x,x,description\n",
  "id, description\n",
  "id\n",
  "id,description",
  "",
]

fn any_cell() -> Text {
  match Sim.below(12) {
    0 => sim.one_of(["", "\"\"", " ", "\t", "\u{c}", "\u{b}", "\u{a0}", "\u{feff}1", "\"\n\""])
    1 => "\"{Sim.below(9)}{sim.one_of(["", ",", "\"\"", "\r\n", "\r", "\"\"\"\""])}\""
    2 => "é {Sim.below(9)}".repeat(Sim.below(30))
    else => "{Sim.below(40)}"
  }
}

fn any_row(cells: Size) -> Text {
  row = match Sim.below(40) {
    0 | 1 => ""
    2 | 3 => ",".repeat(cells - 1)
    4 => List.filled_by(Sim.below(5), _ => sim.one_of(["", "\"\"", "a\"", "\r", "\""])).join(",")
    else => List.filled_by(cells, _ => any_cell()).join(",")
  }

  row + sim.one_of(["\n", "\r\n"])
}

test "a catalog and its marks are read as the plain reader does" (row_count: u8, part_size: u8) {
  for header in headers {
    rows = List.filled_by(row_count % 8, _ => any_row(header.count(",") + 1))
    text = (header + rows.join("")).trim_suffix(sim.one_of(["", "\n"]))
    trace(text)
    expect_same_as_plain(text, "first,second\n{any_row(2)}", Int(part_size) + 1)
  }
}

test "they agree on any text" (body: Text, marks: Text) {
  expect_same_as_plain("id,description\n{body}", "first,second\n{marks}", 3)
}

test "they agree on an id that's only a space of some kind" {
  expect_same_as_plain("id,description\n\"{Char(u8(each(0..=255)))}\",mug\n", "", 99)
}

test "a mark finds an id however it's quoted" {
  (catalog, ids) = parse("id,description\n\"A\",mug\nB,pot\n\"12\"\"\",lid\n")
  expect catalog.parse_marks(ids, "first,second\nA,\"B\"\n\"12\"\"\",A\n")
    == [Mark { first: 0, second: 1 }, Mark { first: 2, second: 0 }]
}

test "what a spreadsheet saves needs no help from the plain reader" {
  text = "\u{feff}description,price,id\r\n\"Mug, 12\"\"\nred\",4,A1\r\n,,\r\n\r\n,5,A2"
  expect scan(text, each(1, 7, 99)).0.size == 2
}
