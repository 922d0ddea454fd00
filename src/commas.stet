// The normalizer ends a word at a comma, so it finds "5l" in both "1,5 L" and "2,5 L". For the
// variants, and nothing else, a comma between two digits is read as a point.
import parallel
import ./catalog { Catalog, of_listings }
import ./normalizing { normalize }
import ./plain/catalog as plain { Listing }
import ./rarity { RankedWords }

pub fn as_points(text: Str) -> Text {
  var bytes = copy text.bytes, from: Size = 0
  while find_in_number(text, from) is some(comma) {
    bytes[comma] = '.'
    from = comma + 1
  }

  bytes.into_text() else panic("a point is as good as a comma in text")
}

spec fn is_in_number(text: [u8], at: Int) -> Bool {
  0 < at < text.size - 1
    and text[at] == ','
    and text[at - 1] is '0'..='9'
    and text[at + 1] is '0'..='9'
}

spec fn has_in_number(text: [u8]) -> Bool {
  opaque

  any at in 0..text.size { is_in_number(text, at) }
}

// Returns the position of the next comma that's directly between two digits.
fn find_in_number(text: [u8], from: Size) -> Size? {
  claim if result is some(comma) {
    is_in_number(text, comma)
  } else {
    every at in from..text.size { not is_in_number(text, at) }
  }

  var at = from
  loop {
    at += try text[at..].find(',')
    if text.get(at - 1) is some('0'..='9') and text.get(at + 1) is some('0'..='9') { return at }
    at += 1
  }
}

// The listings that have such a comma, normalized again with points. Each has a row in `words`.
pub data Rereading { row_of: List<u32?>, words: RankedWords }

// Whether it has just the catalog's listings that have such a comma.
pub spec fn Rereading.is_for(self, catalog: Catalog) -> Bool {
  opaque

  @row_of.size == catalog.count() and every listing, row in @row_of {
    (row is not none) == has_in_number(catalog.description_cell(listing))
  }
}

// Call this inside `python.with_workers`.
pub fn reread(catalog: Catalog) -> Rereading {
  claim if succeeds { result.is_for(catalog) }

  have_comma = parallel.filled_by(catalog.count(), listing => has_comma_in_number(catalog, listing))
  var row_of = List<u32?>.filled(catalog.count(), none), listings = List<Listing>()
  for at, has_comma in have_comma {
    if not has_comma { continue }
    row_of[at] = u32(listings.size)
    listing = catalog.listing(at)
    listings.push(Listing { id: listing.id, description: as_points(listing.description) })
  }

  Rereading { row_of, words: normalize(of_listings(listings).0) }
}

fn has_comma_in_number(catalog: Catalog, listing: Size) -> Bool {
  claim result == has_in_number(catalog.description_cell(listing))

  find_in_number(catalog.description(listing), 0) is not none
}

test "just the commas that are between two digits 0 to 9 become points" {
  expect as_points("1,5 L, 2,000 ml or 8,10,12") == "1.5 L, 2.000 ml or 8.10.12"
  unchanged = each("", ",", ",5", "1,", "1, 5", "1 ,5", "1,,5", "a,b", "٣,5", "1,５")
  expect as_points(unchanged) == unchanged
}
