import sim
import ./staff_pairs { Confirmation, Mark }

// Returns what was read, or the message for the mistake.
fn fast_reading(text: Str, marks: Str, part_size: Size) -> Text {
  (catalog, ids) = Catalog.parse(text, part_size) catch e { return "{e}" }
  listings = List.filled_by(catalog.count(), at => catalog.listing(at))
  "{listings} {catalog.parse_pairs<Mark>(ids, marks)}" catch e { "{listings} {e}" }
}

fn plain_reading(text: Str, marks: Str) -> Text {
  catalog = plain.Catalog.parse(text) catch e { return "{e}" }
  "{catalog.listings} {catalog.parse_marks(marks)}" catch e { "{catalog.listings} {e}" }
}

fn expect_same_as_plain(text: Str, marks: Str, part_size: Size) {
  expect fast_reading(text, marks, part_size) == plain_reading(text, marks)
}

const headers: List<Text> = [
  "id,description\n",
  "\u{feff}description,price,id\r\n",
  "\"id\",,\"description\",\n",
  "\nid,description\n",
  "ID,id,Description,description\n",
  "id,id,description\n",
  "id,x,x,description\n",
  "id, description\n",
  "id\n",
  "id,description",
  "",
]

fn any_cell() -> Text {
  match Sim.below(12) {
    0 => sim.one_of(["", "\"\"", " ", "\t", "\u{c}", "\u{b}", "\u{a0}", "\u{feff}1", "\"\n\""])
    1 => "\"{Sim.below(9)}{sim.one_of(["", ",", "\"\"", "\r\n", "\r", "\"\"\"\""])}\""
    2 => "é {Sim.below(9)}".repeat(Sim.below(30))
    else => "{Sim.below(40)}"
  }
}

fn any_row(cells: Size) -> Text {
  row = match Sim.below(40) {
    0 | 1 => ""
    2 | 3 => ",".repeat(cells - 1)
    4 => List.filled_by(Sim.below(5), _ => sim.one_of(["", "\"\"", "a\"", "\r", "\""])).join(",")
    else => List.filled_by(cells, _ => any_cell()).join(",")
  }

  row + sim.one_of(["\n", "\r\n"])
}

test "a catalog and its marks are read as the plain reader does" (row_count: u8, part_size: u8) {
  for header in headers {
    rows = List.filled_by(row_count % 8, _ => any_row(header.count(",") + 1))
    text = (header + rows.join("")).trim_suffix(sim.one_of(["", "\n"]))
    trace(text)
    expect_same_as_plain(text, "first,second\n{any_row(2)}", Int(part_size) + 1)
  }
}

test "any text is read as the plain reader does" (body: Text, marks: Text) {
  expect_same_as_plain("id,description\n{body}", "first,second\n{marks}", 3)
}

test "an id that's only a space of some kind is read as the plain reader does" {
  expect_same_as_plain("id,description\n\"{Char(u8(each(0..=255)))}\",mug\n", "", 99)
}

test "a mark finds an id however it's quoted" {
  (catalog, ids) = Catalog.parse("id,description\n\"A\",mug\nB,pot\n\"12\"\"\",lid\n")
  expect catalog.parse_pairs<Mark>(ids, "first,second\nA,\"B\"\n\"12\"\"\",A\n")
    == [Mark { first: 0, second: 1 }, Mark { first: 2, second: 0 }]
}

fn confirmed_in(text: Str) -> List<(Size, Size)> {
  (catalog, ids) = Catalog.parse("id,description\nA1,mug\nA2,pot\nA3,\n")
  catalog.parse_pairs<Confirmation>(ids, text).map(pair => (pair.first, pair.second))
}

test "confirmed pairs are read in order, and may be repeated" {
  expect confirmed_in("checked,second,first\nMay,A1,A3\n,,\n,A2,A1\nJune,A3,A1\n")
    == [(2, 0), (0, 1), (0, 2)]
  expect confirmed_in("first,second\n") == []
}

test "a confirmed pair has to name two of the catalog's listings" {
  id = each("a2", "A2 ", "A4")
  expect confirmed_in("first,second\nA1,{id}\n") fails Problem.unknown_id(id)
  expect confirmed_in("first,second\nA1,A1\n") fails Problem.paired_with_itself("A1")
  expect confirmed_in("first,second\nA1,\n") fails csv.RecordError { line: 2, .. }
}

test "a file of confirmed pairs needs both columns, even if it has no rows" {
  expect confirmed_in(each("first,other\n", "second\n", "A1,A2\n", "")) fails csv.RecordError { .. }
}

test "what a spreadsheet saves needs no help from the plain reader" {
  text = "\u{feff}description,price,id\r\n\"Mug, 12\"\"\nred\",4,A1\r\n,,\r\n\r\n,5,A2"
  expect scan(text, each(1, 7, 99)).0.size == 2
}

test "ignored columns that share a name need no help from the plain reader" {
  expect scan("tag,id,tag,description\nnew,A1,sale,Mug\n", 99).0.size == 1
}

test "the plain reader has no limit on a row if ignored columns share a name" {
  long = "mug ".repeat(1 << 19)
  expect Catalog.parse("\ntag,id,tag,description\nnew,A1,sale,{long}\n").0.listing(0).description
    == long
}

fn written_row(cells: [Text]) -> Text {
  written = cells.map(cell => {
    if cell.has('\n') or Sim.below(3) == 0 { "\"{cell}\"" } else { cell }
  })

  written.join(",") + sim.one_of(["\n", "\r\n", "\n\n"])
}

// Returns a supplier's header, which has the two names in any of its columns.
fn any_header() -> List<Text> {
  var names = List.filled_by(Sim.below(3), at => sim.one_of(["", "x{at}", "two\nlines{at}"]))
  for name in ["id", "description"] { names.insert(Sim.below(names.size + 1), name) }
  names
}

// Returns a listing's cells. They may have one of the two names, and anything close to the other.
fn any_listing(header: [Text], number: Size) -> List<Text> {
  near = [sim.one_of(["id", "description"]), "ID", "id ", "Description", "id\ndescription", ""]
  header.map(name => if name == "id" { "A{number}" } else { sim.one_of(near) })
}

test "a file is read whole, and refused at the header of any that follows it" (part_size: u8) {
  header = any_header()
  listings = List.filled_by(Sim.below(9), number => any_listing(header, number))
  first_file = sim.one_of(["", "\u{feff}", "\n"])
    + written_row(header)
    + listings.map(cells => written_row(cells)).join("")
  expect Catalog.parse(first_file, Int(part_size) + 1).0.count() == listings.size

  var joined = copy first_file
  for _ in 0..=Sim.below(2) {
    its_header = if Sim.below(2) == 0 { header.reversed() } else { any_header() }
    joined.add(sim.one_of(["", "\u{feff}"]) + written_row(its_header))
    for _ in 0..Sim.below(3) {
      joined.add(written_row(any_listing(its_header, joined.size)))
    }
  }

  trace(joined)
  expect fast_reading(joined, "first,second\n", Int(part_size) + 1)
    == "there's a second header on line {first_file.count("\n") + 1}"
}

test "a byte-order mark is ignored at a row's start, and nowhere else" {
  top = each("", "\n") + "x,id,description\n"
  expect fast_reading("{top}\"\u{feff}id\",A1,description\n", "first,second\n", 99)
    == "there's a second header on line {top.count("\n") + 1}"
  expect Catalog.parse("{top},\u{feff}id,description\n,\u{feff}description,id\n").0.count() == 2
}
