// Columns that aren't read may share a name, though the csv module refuses that by default. If one
// that's read were repeated, there'd be no telling which was meant.
import csv
import system

// Fails if the reader's row, which is the header, has one of these names twice.
pub fn check_header(reader: csv.Reader, names: [Text]) {
  if names.any(name => reader.row.count(column => column == name) > 1) {
    fail csv.ParseError { line: reader.line, kind: :duplicate_column }
  }
}

// Returns a record for each row after the header.
pub fn decode<T: csv.Csv + Owned>(text: Str) -> List<T> {
  csv.decode<T>(text, ',') catch csv.ParseError { kind: :duplicate_column, .. } {
    var reader = csv.reader(text, ',')
    _ = reader.next()
    check_header(reader, csv.column_names<T>())
    csv.decode_with<T>(text, csv.Options {
      header_rules: csv.HeaderRules { duplicate_names: :first },
      max_row_bytes: system.no_limit,
    })
  }
}
