// Reads the variants' file, which says which words tell the variants of a product apart.
import csv
import ./columns
import ./commas { as_points }
import ./python
import ./worker { Words }

// What a word states. An attribute is named by its position in the glossary.
pub data Meaning { attribute: Size, value: Text }

pub type Glossary {
  positions: Map<Text, Size> = Map(),  // Of the attributes.
  words: Map<Text, Meaning> = Map(),
  units: Map<Text, Size> = Map(),  // By a unit's letters, its attribute.
}

pub type Problem =
  | missing_column(Text)
  | blank_attribute
  | not_one_word(column: Text, count: Size)
  | bad_unit
  | unit_with_means
  | contradiction(Text)

Problem is Shown {
  fn text(self) -> LogLine {
    match self {
      :missing_column(column) => "there's no column named {column}"
      :blank_attribute => "the attribute is blank"
      :not_one_word(column, count) => "the {column} cell must give one word, but gives {count}"
      :bad_unit => "a unit must be # and then letters from a to z"
      :unit_with_means => "the means cell must be empty for a unit"
      :contradiction(word) => "an earlier row gives {word} another attribute or value"
    }
  }
}

pub data Mistake { line: Size, problem: Problem }

Mistake is Shown {
  fn text(self) -> LogLine { "{@problem}, on line {@line}" }
}

data Row { line: Size, attribute: Text, word: Text, means: Text }

// Call this inside `python.with_workers`.
pub fn Glossary.parse(text: Str) -> Glossary {
  rows = read_rows(text)
  words = python.normalize(rows.map(row => as_points(row.word)))
  means = python.normalize(rows.map(row => as_points(row.means)))
  var glossary = Glossary {}
  for at, row in rows {
    glossary.add(row, words[at], means[at]) catch problem {
      fail Mistake { line: row.line, problem }
    }
  }

  glossary
}

fn read_rows(text: Str) -> List<Row> {
  var reader = csv.reader(text, ','), rows = List<Row>()
  _ = reader.next()
  columns.check_header(reader, ["attribute", "word", "means"])
  (names, header_line) = (reader.row, reader.line)
  attribute = names.find("attribute")
    else fail Mistake { line: header_line, problem: :missing_column("attribute") }
  word = names.find("word")
    else fail Mistake { line: header_line, problem: :missing_column("word") }
  means = names.find("means")

  while reader.next() {
    if reader.row.size != names.size {
      fail csv.ParseError { line: reader.line, kind: :wrong_cell_count }
    }

    // A spreadsheet saves a blank row as its commas.
    if reader.row.all(cell => cell.is_empty()) { continue }
    rows.push(Row {
      line: reader.line,
      attribute: reader.row[attribute],
      word: reader.row[word],
      means: if means is some(column) { reader.row[column] } else { "" },
    })
  }

  rows
}

// `words` and `means` are what the normalizer made of the row's two cells.
fn Glossary.add(edit self, row: Row, words: Words, means: Words) {
  if row.attribute.is_blank() { fail Problem.blank_attribute }
  attribute: Size = @positions.get(row.attribute) else @positions.size
  @positions[row.attribute] = attribute

  if row.word.strip_prefix("#") is some(unit) {
    if unit.is_empty() or not unit.bytes.all(byte => byte.is_letter()) { fail Problem.bad_unit }
    if not row.means.is_empty() { fail Problem.unit_with_means }
    if @units.get_or_insert(unit.lower_ascii(), attribute) != attribute {
      fail Problem.contradiction(row.word)
    }
  } else {
    word = only_word(words, "word")
    value = if row.means.is_empty() { word } else { only_word(means, "means") }
    meaning = Meaning { attribute, value }
    if @words.get_or_insert(word, meaning) != meaning { fail Problem.contradiction(word) }
  }
}

fn only_word(words: Words, column: Str) -> Text {
  [word] = words else fail Problem.not_one_word(column, words.size)
  word
}

// They're in the order of their first rows.
pub fn Glossary.attributes(self) -> List<Text> { @positions.keys() }

// Returns what a normalized word states, if anything.
pub fn Glossary.look_up(self, word: Str) -> Meaning? {
  if @words.get(word) is some(meaning) { return meaning }
  attribute = try @units.get(try after_number(word))
  Meaning { attribute, value: word }
}

const digits = ascii_set("0123456789")

// Returns the rest of a word that begins with a number.
fn after_number(word: Str) -> Str? {
  var start: Size = 0
  loop {
    end = word.bytes.skip(start, digits)
    if end == start { return none }
    if word.get(end) is not some('.' | '/') { return word[end..] }
    start = end + 1
  }
}
