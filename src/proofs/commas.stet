// Why giving the two readings one numbering changes no word.
part of commas

// The numbers of a listing's words.
pub spec fn Wording.words_of(self, listing: Int) -> List<Int> {
  opaque

  if @row_of.get(listing) is some(some(row)) {
    words_in(@reread.listings, row).map(word => @usual.spellings.count() + word)
  } else {
    words_in(@usual.listings, listing).map(word => Int(word))
  }
}

pub proof fn numbers_keep_spellings(wording: Wording, listing: Int) {
  claim wording.words_of(listing).size == wording.spelled(listing).size
  claim every at, word in wording.words_of(listing) {
    0 <= word < wording.word_count() and wording.spelling(word) == wording.spelled(listing)[at]
  }
}
