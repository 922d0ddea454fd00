// The terms that the search's claims use. `listings` has each listing's words, as numbers.
import ./rows { Rows }
import ./similarity { Threshold, are_similar, ascends }

pub spec fn words_in(listings: Rows<u32>, listing: Int) -> [u32] {
  opaque

  if 0 <= listing < listings.all().size { listings.all()[listing] } else { [] }
}

// Each listing's words ascend, so none is repeated. The largest number is kept free.
pub spec fn are_ranked(listings: Rows<u32>) -> Bool {
  opaque

  every words in listings.all() {
    ascends(words) and every word in words { word < u32.max_value() }
  }
}

pub proof fn words_ascend(listings: Rows<u32>, listing: Int) {
  require are_ranked(listings)
  claim ascends(words_in(listings, listing))
  claim every word in words_in(listings, listing) { word < u32.max_value() }
}

// Whether two listings score above the threshold.
pub spec fn is_match(listings: Rows<u32>, first: Int, second: Int, threshold: Threshold) -> Bool {
  opaque

  are_similar(words_in(listings, first), words_in(listings, second), threshold)
}
