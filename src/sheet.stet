// Writes CSV in memory, and lets claims say which rows it has. Descriptions come from suppliers
// and staff open the result in a spreadsheet, so it's written in a way that keeps a cell from
// running as a formula.
import csv

pub spec data Row { cells: List<List<u8>> }

fn new_writer() -> csv.Writer { csv.Writer.for_people(',', line_ending: :lf) }

// Whether the text has a line for each of the rows, in order, and nothing else.
pub spec fn is_csv_of(text: [u8], rows: [Row]) -> Bool {
  opaque

  decreases rows.size

  last = rows.last() else return text.size == 0
  any cut in 0..text.size {
    is_line_of(text[cut..], last) and is_csv_of(text[..cut], rows[..rows.size - 1])
  }
}

spec fn is_line_of(line: [u8], row: Row) -> Bool {
  opaque

  any cells: List<Text> {
    row_of(cells) == row and csv.appends_row(line, [], cells, new_writer())
  }
}

pub spec fn row_of(cells: [Text]) -> Row { Row { cells: cells.map(cell => cell.bytes) } }

pub proof fn texts_join(a: [u8], a_rows: [Row], b: [u8], b_rows: [Row]) {
  require is_csv_of(a, a_rows), is_csv_of(b, b_rows)
  decreases b_rows.size
  claim is_csv_of(a + b, a_rows + b_rows)

  if b_rows.last() is some(last) {
    spec earlier = b_rows[..b_rows.size - 1]
    prove every cut in 0..b.size {
      if is_line_of(b[cut..], last) and is_csv_of(b[..cut], earlier) {
        is_csv_of(a + b, a_rows + b_rows)
      }
    } by {
      texts_join(a, a_rows, b[..cut], earlier)
    }
  }
}

pub type Sheet { writer: csv.Writer, pub readonly rows: ProofOnly<List<Row>> }
  claim @writer.escapes_formulas()
    and @writer.separator_byte() == ','
    and @writer.row_ending() == :lf
  claim is_csv_of(@writer.pending_text(), @rows)

pub fn Sheet.new() -> Sheet {
  claim result.rows.size == 0

  Sheet { writer: new_writer(), rows: proof_only([]) }
}

pub fn Sheet.write_row(edit self, cells: [Text]) {
  proved require cells.size > 0
  claim @rows == old @rows + [row_of(cells)]

  @writer.write_row(cells)
  @rows = proof_only(@rows + [row_of(cells)])
}

pub fn Sheet.into_bytes(take self) -> List<u8> {
  claim is_csv_of(result, @rows)

  var writer = take @writer
  writer.take_text().into_bytes()
}
