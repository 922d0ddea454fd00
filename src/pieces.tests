import ./samples { catalog_of }

fn cut_descriptions(descriptions: [Text]) -> Pieces {
  cut(catalog_of(descriptions), 0, descriptions.size)
}

// Returns each listing's pieces.
fn Pieces.texts(self) -> List<List<Text>> {
  listings = @numbers.split_where(number => number == end_of_listing)
  listings[..listings.size - 1].map(numbers => {
    numbers.map(number => @dictionary.spellings.row(number).utf8_lossy())
  })
}

test "descriptions are cut at every space" (descriptions: List<Text>, copies: u8) {
  long = descriptions.map(text => "{text} Mug".repeat(copies % 40))
  expect cut_descriptions(long).texts() == long.map(
    text => text.lower_ascii().replace("\"", "\"\"").split(' ').map(piece => copy piece)
  )
}

test "a number stays with what may be its unit" {
  var pieces = cut_descriptions(["jug 2 - l lid 3", "l 4 l/5 l l"])
  edges = pieces.dictionary.spellings.lists().map(piece => Edges {
    may_follow_number: piece == "-" or piece == "l" or piece == "l/5",
    may_end_in_number: piece.any(byte => byte.is_digit()),
    has_words: piece != "-",
  })

  pieces.join_runs(edges)
  expect pieces.texts() == [["jug", "2 - l", "", "", "lid", "3"], ["l", "4 l/5 l", "", "", "l"]]
}
