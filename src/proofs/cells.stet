// Why two cells are equal just if their values are.
part of cells

proof fn quote_is_doubled(before: [u8], rest: [u8]) {
  require not before.has('"')
  claim escaped(before) == before and unescaped(before) == before
  claim escaped(before + ['"'] + rest) == before + ['"', '"'] + escaped(rest)
  claim unescaped(before + ['"', '"'] + rest) == before + ['"'] + unescaped(rest)

  prove appears_at(before + ['"'] + rest, "\"", before.size)
  prove appears_at(before + ['"', '"'] + rest, "\"\"", before.size)
  prove (before + ['"', '"'] + rest).find_bytes("\"\"") == before.size
}

pub proof fn value_reads_back(value: [u8]) {
  decreases value.size
  claim unescaped(escaped(value)) == value

  if value.find_where(byte => byte == '"') is some(at) {
    spec rest = value[at + 1..]
    value_reads_back(rest)
  }
}

proof fn quotes_are_paired(text: [u8], at: Int, end: Int) {
  require 0 <= at < text.size, text[at] == '"', quotes_end(text, at) == end
  decreases text.size - at
  claim escaped(unescaped(text[at + 1..end - 1])) == text[at + 1..end - 1]

  spec next = at + (text[at + 1..].find_where(byte => byte == '"') else 0) + 2
  spec inside = text[at + 1..next - 1]
  if next < text.size and text[next] == '"' {
    spec rest = text[next + 1..end - 1]
    quotes_are_paired(text, next, end)
    quote_is_doubled(inside, unescaped(rest))
  }
}

pub proof fn value_decides_cell(text: [u8], start: Int) {
  claim escaped(unescaped(cell_of(text, start))) == cell_of(text, start)

  if 0 <= start < text.size and text[start] == '"' and quotes_end(text, start) is some(end) {
    quotes_are_paired(text, start, end)
  } else {
    quote_is_doubled(cell_of(text, start), [])
  }
}
