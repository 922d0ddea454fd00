// Finds the cells of CSV in place, without copying them.
part proofs/cells

const special = ascii_set(",\"\r\n")

// The cell that begins at `start`, for claims. It's empty if there's none.
pub spec fn cell_of(text: [u8], start: Int) -> [u8] {
  opaque

  claim result.size <= text.size

  if start < 0 or start >= text.size { return [] }
  if text[start] != '"' {
    return text[
      start..start + (text[start..].find_where(byte => special.has(byte)) else (text.size - start))
    ]
  }

  if quotes_end(text, start) is some(end) { text[start + 1..end - 1] } else { [] }
}

// Where the quoted parts that follow each other from `at` end.
spec fn quotes_end(text: [u8], at: Int) -> Int? {
  require 0 <= at <= text.size
  decreases text.size - at
  claim if result is some(end) {
    at <= end <= text.size and (at == text.size or text[at] != '"' or at + 2 <= end)
  }

  if at == text.size or text[at] != '"' { return at }
  inside = text[at + 1..].find_where(byte => byte == '"') else return none
  quotes_end(text, at + inside + 2)
}

// Returns the offset just past the cell that begins at `start`, or none if its quote isn't closed.
inline fn cell_end(text: [u8], start: Size) -> Size? {
  claim if result is some(end) {
    start <= end <= text.size and without_quotes(text[start..end]) == cell_of(text, start)
  }

  if text.get(start) != '"' { return start + text[start..].find_in_or_end(special) }

  var end = start
  while text.get(end) == '"' {
    invariant start <= end <= text.size and quotes_end(text, end) == quotes_end(text, start)

    end += (try text[end + 1..].find('"')) + 2
  }

  end
}

// Returns the cell that `scan_row` found at `start`. Any quotes inside it are still doubled, so two
// cells are equal just if their values are.
pub inline fn cell_at(text: [u8], start: Size) -> [u8] {
  claim result == cell_of(text, start)

  end = cell_end(text, start) else panic("the cell has been scanned")
  without_quotes(text[start..end])
}

inline fn without_quotes(cell: [u8]) -> [u8] {
  if cell.first() == '"' { cell[1..cell.size - 1] } else { cell }
}

pub spec fn escaped(value: [u8]) -> [u8] { value.replace("\"", "\"\"") }

pub spec fn unescaped(cell: [u8]) -> [u8] { cell.replace("\"\"", "\"") }

// Returns the value of a cell, or of a part of one that doesn't cut a character or a doubled quote.
pub fn value_of(cell: [u8]) -> Text {
  claim result.bytes == unescaped(cell)

  (cell.utf8() else panic("a cell is text")).replace("\"\"", "\"")
}

// Does the same into a text whose memory can be used again.
pub inline fn set_value(edit text: Text, cell: [u8]) {
  claim text.bytes == unescaped(cell)

  if cell.has('"') {
    text = value_of(cell)
  } else {
    text.clear()
    text.add(cell.utf8() else panic("a cell is text"))
  }
}

// The row isn't valid CSV. The csv module can say why.
pub data Irregular {}

// Passes each cell of the row at `at` to `visit`, with its column and its start, and moves `at` to
// the next row. Returns the number of cells.
pub inline fn scan_row(text: [u8], edit at: Size, visit: fn(Size, Size, [u8])) -> Size {
  var count: Size = 0
  loop {
    end = cell_end(text, at) else fail Irregular {}
    visit(count, at, without_quotes(text[at..end]))
    count += 1
    at = end
    if at == text.size { return count }

    at += 1
    match text[end] {
      ',' => {}
      '\n' => return count
      '\r' if text.get(at) == '\n' => {
        at += 1
        return count
      }
      else => fail Irregular {}
    }
  }
}
