// The normalizer ends a word at a comma, so it finds "5l" in both "1,5 L" and "2,5 L". For the
// variants, and nothing else, a comma between two digits is read as a point.
part proofs/commas

import parallel
import ./catalog { Catalog, of_listings }
import ./normalizing { normalize }
import ./plain/catalog as plain { Listing }
import ./rarity { RankedWords }
import ./search_rules { words_in }

pub fn as_points(text: Str) -> Text {
  var bytes = copy text.bytes, from: Size = 0
  while find_in_number(text, from) is some(comma) {
    bytes[comma] = '.'
    from = comma + 1
  }

  bytes.into_text() else panic("a point is as good as a comma in text")
}

spec fn is_in_number(text: [u8], at: Int) -> Bool {
  0 < at < text.size - 1
    and text[at] == ','
    and text[at - 1] is '0'..='9'
    and text[at + 1] is '0'..='9'
}

spec fn has_in_number(text: [u8]) -> Bool {
  opaque

  any at in 0..text.size { is_in_number(text, at) }
}

// Returns the position of the next comma that's directly between two digits.
fn find_in_number(text: [u8], from: Size) -> Size? {
  claim if result is some(comma) {
    is_in_number(text, comma)
  } else {
    every at in from..text.size { not is_in_number(text, at) }
  }

  var at = from
  loop {
    at += try text[at..].find(',')
    if text.get(at - 1) is some('0'..='9') and text.get(at + 1) is some('0'..='9') { return at }
    at += 1
  }
}

// Each listing's words, as the variants read them. A listing that has such a comma is normalized
// again with points, and has a row in `reread`. The others keep their `usual` words, which are too
// many to copy. The two readings share one numbering, in which the usual words come first.
pub type Wording { usual: read RankedWords, reread: RankedWords, row_of: List<u32?> }

// Whether just the catalog's listings that have such a comma were read again, and the others have
// these words.
pub spec fn Wording.is_for(self, catalog: Catalog, words: RankedWords) -> Bool {
  opaque

  identical(@usual, words) and @row_of.size == catalog.count() and every listing, row in @row_of {
    (row is not none) == has_in_number(catalog.description_cell(listing))
  }
}

// A listing's words, for claims.
pub spec fn Wording.spelled(self, listing: Int) -> List<List<u8>> {
  opaque

  claim every word in result { word.size <= Size.max_items() }

  if @row_of.get(listing) is some(some(row)) {
    @reread.spelled(row)
  } else {
    @usual.spelled(listing)
  }
}

// Call this inside `python.with_workers`. `words` are those of the catalog.
pub fn Wording.of(catalog: Catalog, words: RankedWords) -> Wording {
  from words
  claim if succeeds { result.is_for(catalog, words) }

  have_comma = parallel.filled_by(catalog.count(), listing => has_comma_in_number(catalog, listing))
  var row_of = List<u32?>.filled(catalog.count(), none), listings = List<Listing>()
  for at, has_comma in have_comma {
    if not has_comma { continue }
    row_of[at] = u32(listings.size)
    listing = catalog.listing(at)
    listings.push(Listing { id: listing.id, description: as_points(listing.description) })
  }

  // They're made into a catalog, so that they're normalized by pieces and checked like any other,
  // and a refusal can name an id. That writes them as CSV, since a catalog is a view of such text.
  Wording { usual: words, reread: normalize(of_listings(listings).0), row_of }
}

pub fn Wording.listing_count(self) -> Size { @usual.listings.count() }

pub fn Wording.word_count(self) -> Size { @usual.spellings.count() + @reread.spellings.count() }

pub fn Wording.spelling(self, word: Size) -> [u8] {
  usual_count = @usual.spellings.count()
  if word < usual_count {
    @usual.spellings.row(word)
  } else {
    @reread.spellings.row(word - usual_count)
  }
}

// Returns a listing's words, and the base that has to be added to each to give its number.
pub inline fn Wording.row(self, listing: Size) -> (Size, [u32]) {
  claim @words_of(listing) == result.1.map(word => result.0 + word)

  if @row_of[listing] is some(row) {
    (@usual.spellings.count(), @reread.listings.row(row))
  } else {
    (0, @usual.listings.row(listing))
  }
}

fn has_comma_in_number(catalog: Catalog, listing: Size) -> Bool {
  claim result == has_in_number(catalog.description_cell(listing))

  find_in_number(catalog.description(listing), 0) is not none
}

test "just the commas that are between two digits 0 to 9 become points" {
  expect as_points("1,5 L, 2,000 ml or 8,10,12") == "1.5 L, 2.000 ml or 8.10.12"
  unchanged = each("", ",", ",5", "1,", "1, 5", "1 ,5", "1,,5", "a,b", "٣,5", "1,５")
  expect as_points(unchanged) == unchanged
}
