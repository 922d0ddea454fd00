test "columns are found by name, and others are ignored" {
  catalog =
    Catalog.parse("\u{feff}description,price,id\r\n\"Mug, 12\"\"\nred\",4,A1\r\n,,\r\n,5,A2\r\n")
  expect catalog.listings
    == [Listing { id: "A1", description: "Mug, 12\"\nred" }, Listing { id: "A2", description: "" }]
}

test "an id has to name one listing" {
  expect Catalog.parse("id,description\nA1,mug\nA1,pot\n") fails Problem.repeated_id("A1")
  expect Catalog.parse("id,description\n ,mug\n") fails csv.RecordError { line: 2, .. }
}

fn marks_in(text: Str) -> List<Mark> {
  Catalog.parse("id,description\nA1,mug\nA2,pot\nA3,lid\n").parse_marks(text)
}

test "marks name their listings by id" {
  expect marks_in("first,second,reason\nA3,A1,size\nA1,A2,\n")
    == [Mark { first: 2, second: 0 }, Mark { first: 0, second: 1 }]
  expect marks_in("first,second\n") == []
}

test "a mark that can't be honored is refused, and never skipped" {
  expect marks_in("first,second\nA1,a2\n") fails Problem.unknown_id("a2")
  expect marks_in("first,second\nA1,A1\n") fails Problem.marked_against_itself("A1")
  expect marks_in("first,second\nA1,\n") fails csv.RecordError { line: 2, .. }

  // Without a header, the first mark would be taken for one.
  expect marks_in("A1,A2\n") fails csv.RecordError { .. }
}
