import ./dictionary { Dictionary }
import ./plain/rarity as plain
import ./samples { bits_in }

// A piece has a word for each of its bits, so it may have none or several, and repeat another's.
fn words_of(piece: u32) -> List<Text> {
  bits_in(piece & 0xff).map(bit => "{(bit * 7 + piece % 3 * 11) % 30}")
}

test "words are ranked as the plain version does" (passages: List<List<List<u8>>>) {
  var dictionary = Dictionary.new(), words = Rows.new<u32>()
  for piece in 0..=256 {
    words.add(Set.of(words_of(u32(piece))).keys().map(word => dictionary.number(word)))
  }

  listings = passages.flatten().map(pieces => {
    Set.of(pieces.flat_map(piece => words_of(u32(piece) + 1))).keys().sorted()
  })

  ranked = rank_words(
    passages.map(passage => Passage {
      pieces: passage.flat_map(pieces => pieces.map(piece => u32(piece) + 1) + [end_of_listing]),
      words,
    }),
    dictionary.spellings,
  )

  expect ranked.listings.lists()
    == plain.rank_words(listings.map(texts => texts)).map(ranks => ranks.map(rank => u32(rank)))
  for at, texts in listings { expect ranked.words_of(at) == texts }
}
