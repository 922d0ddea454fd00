// Reads the catalog and the staff's marks. From here on, a listing is named by its position.
import csv
import ../columns
import ../staff_pairs { Mark }

type Id = Text where not it.is_blank(), "can't be blank"

pub data Listing { id: Id, description: Text }

Listing is csv.Csv

pub data PairRow { first: Id, second: Id }

PairRow is csv.Csv

pub type Catalog { pub readonly listings: List<Listing>, position_of: Map<Text, Size> }
  // An id names exactly one listing.
  claim every at, listing in @listings { @position_of.get(listing.id) == at }
  claim every id, at in @position_of { at < @listings.size and @listings[at].id == id }

pub type Problem =
  | second_header(line: Size)
  | repeated_id(Text)
  | unknown_id(Text)
  | marked_against_itself(Text)
  | paired_with_itself(Text)

Problem is Shown {
  fn text(self) -> LogLine {
    match self {
      :second_header(line) => "there's a second header on line {line}"
      :repeated_id(id) => "more than one listing has the id {id}"
      :unknown_id(id) => "no listing in the catalog has the id {id}"
      :marked_against_itself(id) => "{id} is marked as different from itself"
      :paired_with_itself(id) => "listing {id} is paired with itself"
    }
  }
}

pub fn Catalog.parse(text: Str) -> Catalog {
  // This comes first, since a header needn't be a valid listing.
  if find_second_header(text) is some(line) { fail Problem.second_header(line) }

  var catalog = Catalog { listings: [], position_of: Map() }
  for listing in columns.decode<Listing>(text) { catalog.add(listing) }
  catalog
}

// Returns its line. The search stops at a row that isn't valid CSV, which `decode` reports.
fn find_second_header(text: Str) -> Size? {
  // The reader would refuse a quote that follows a byte-order mark.
  readable = text.replace("\n\u{feff}\"", "\n\"")
  var rows = csv.reader(readable, ','), is_later = false
  while rows.next() catch _ { false } {
    if is_later and has_name(rows.row, "id") and has_name(rows.row, "description") {
      return rows.line
    }

    is_later = true
  }

  none
}

fn has_name(row: [Text], name: Str) -> Bool {
  row.has(name) or row.first()?.strip_prefix("\u{feff}") == name
}

fn Catalog.add(edit self, listing: Listing) {
  if @position_of.has(listing.id) { fail Problem.repeated_id(listing.id) }
  @position_of[listing.id] = @listings.size
  @listings.push(listing)
}

pub fn Catalog.parse_marks(self, text: Str) -> List<Mark> {
  claim if succeeds {
    every mark in result { mark.first < @listings.size and mark.second < @listings.size }
  }

  // No mark is dropped, and each is on the two listings that staff named.
  claim if succeeds {
    if columns.decode<PairRow>(text) returns rows { are_marks_of(result, rows, @listings) }
  }

  @find_marks(columns.decode<PairRow>(text))
}

spec fn are_marks_of(marks: [Mark], rows: [PairRow], listings: [Listing]) -> Bool {
  marks.size == rows.size and every at, mark in marks {
    mark.first < listings.size
      and listings[mark.first].id == rows[at].first
      and mark.second < listings.size
      and listings[mark.second].id == rows[at].second
  }
}

fn Catalog.find_marks(self, rows: [PairRow]) -> List<Mark> {
  claim if succeeds { are_marks_of(result, rows, @listings) }

  rows.map(row => {
    if row.first == row.second { fail Problem.marked_against_itself(row.first) }
    Mark { first: @position(row.first), second: @position(row.second) }
  })
}

fn Catalog.position(self, id: Str) -> Size { @position_of.get(id) else fail Problem.unknown_id(id) }
