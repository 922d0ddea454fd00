test "columns are found by name, and others are ignored" {
  catalog =
    Catalog.parse("\u{feff}description,price,id\r\n\"Mug, 12\"\"\nred\",4,A1\r\n,,\r\n,5,A2\r\n")
  expect catalog.listings
    == [Listing { id: "A1", description: "Mug, 12\"\nred" }, Listing { id: "A2", description: "" }]
}

test "an id has to name one listing" {
  expect Catalog.parse("id,description\nA1,mug\nA1,pot\n") fails Problem.repeated_id("A1")
  expect Catalog.parse("id,description\n ,mug\n") fails csv.RecordError { line: 2, .. }
}
