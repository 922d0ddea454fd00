// These tests call the real Python.
import ./python

fn parsed(text: Str) -> Glossary { python.with_workers(0, () => Glossary.parse(text)) }

fn with_rows(rows: Str) -> Glossary { parsed("attribute,word,means\n{rows}") }

fn Glossary.says(self, word: Str) -> Text {
  Meaning { attribute, value } = @look_up(word) else return ""
  "{@attributes()[attribute]}:{value}"
}

test "words and their values are normalized, and a value isn't looked up again" {
  glossary = with_rows("color,GRAY,Grey\ncolor,grey,Écru\nsize,1000 ml,1 L\ncolor,the Red red,\n")
  expect ["gray", "grey", "ecru", "1000ml", "1l", "red"].map(word => glossary.says(word))
    == ["color:grey", "color:ecru", "", "size:1l", "", "color:red"]
}

test "a unit covers a number and then exactly its letters" {
  glossary = with_rows("size,#mL,\n")
  for word in ["0ml", "350ml", "1.0ml", "1/2ml", "1.5/2.25ml"] {
    expect glossary.says(word) == "size:{word}"
  }

  for word in ["", "ml", "5", "5m", "5l", "5mls", "x5ml", "5x5ml", "5ml5", "٣ml", "1.٣ml"] {
    expect glossary.says(word) == ""
  }

  for word in [".5ml", "5.ml", "5/ml", "1..5ml", "1./5ml", "#ml"] {
    expect glossary.says(word) == ""
  }
}

test "a word's own row outranks its unit's, whichever comes first" {
  glossary = with_rows(each("size,#g,\nnetwork,5G,\n", "network,5G,\nsize,#g,\n"))
  expect glossary.says("5g") == "network:5g" and glossary.says("6g") == "size:6g"
}

test "attributes are compared exactly, and are in the order of their first rows" {
  expect with_rows("size,#l,\ncolor,red,\nColor,blue,\ncolor ,tan,\nsize,xl,\n").attributes()
    == ["size", "color", "Color", "color "]
}

test "rows may be repeated or blank, and there may be none" {
  expect with_rows("color,red,\n,,\n\ncolor,RED,red\nsize,#l,\nsize,#L,\n").attributes().size == 2
  expect with_rows("").attributes().is_empty()
}

test "columns are found by name, and `means` may be left out" {
  expect parsed("\u{feff}note,word,attribute\r\nnew,Red,color\r\n").says("red") == "color:red"
}

test "a missing column is refused, even if there are no rows" {
  (text, line, column) =
    each(("", 1, "attribute"), ("color,red\n", 1, "attribute"), ("\nattribute,Word\n", 2, "word"))
  expect (parsed(text).says("red") catch e { "{e}" })
    == "there's no column named {column}, on line {line}"
}

test "a row with a mistake is refused, with its line" {
  cases: List<(Text, Problem)> = [
    (" ,blue,", :blank_attribute),
    (",#g,", :blank_attribute),
    ("color,,", :not_one_word("word", 0)),
    ("color,the,", :not_one_word("word", 0)),
    ("color,navy blue,", :not_one_word("word", 2)),
    ("color,navy,navy blue", :not_one_word("means", 2)),
    ("color,navy, ", :not_one_word("means", 0)),
    ("size,#,", :bad_unit),
    ("size,#m2,", :bad_unit),
    ("size,#g ,", :bad_unit),
    ("size,##g,", :bad_unit),
    ("size,#µm,", :bad_unit),
    ("size,#g,gram", :unit_with_means),
    ("volume,#ML,", :contradiction("#ML")),
    ("flavor,RED,", :contradiction("red")),
    ("color,red,crimson", :contradiction("red")),
  ]

  for (row, expected) in cases {
    expect with_rows("color,\"red\n\",\n\nsize,#ml,\n{row}\n") fails Mistake {
      line: 6,
      problem: expected,
    }
  }
}
