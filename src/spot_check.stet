// Compares the words that were found for some listings with those that Python gives in another way.
import ./rarity { RankedWords }
import ./worker { Words }

pub const sample_size = 256

// Returns listings that are spread evenly over a catalog.
pub fn sample_of(count: Size) -> List<Size> {
  List.filled_by(sample_size, at => count * at / sample_size)
}

// Returns the first of these listings that doesn't have its expected words.
pub fn find_other_words(ranked: RankedWords, listings: [Size], expected: [Words]) -> Size? {
  for at, listing in listings {
    if ranked.words_of(listing) != expected[at].sorted() { return listing }
  }

  none
}
