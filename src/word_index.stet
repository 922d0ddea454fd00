// Finds the listings that a description could match, without looking at the others.
//
// Words are in order of rarity, so two descriptions share nothing that comes before their rarest
// shared word. That bounds their score by how many words each has left from there on. A common
// word has few after it, so it can't begin a match, and is never indexed or looked up.
part proofs/word_index

import ./similarity { Threshold, are_similar, is_ascending, is_enough, shared }

// A use of a word in a listing of `size` words. `words_left` counts it and the commoner ones.
data Posting { listing: Size, size: Size, words_left: Size }

pub type WordIndex {
  pub readonly threshold: Threshold,
  pub readonly listings: List<List<Size>>,
  postings: Map<Size, List<Posting>>,
}
  claim every words in @listings { is_ascending(words) }
  claim every _, uses in @postings {
    every posting in uses { posting.listing < @listings.size }
  }
  claim every listing, words in @listings {
    every at in 0..words.size { is_posted(@postings, listing, words, at, @threshold) }
  }

pub fn WordIndex.new(threshold: Threshold) -> WordIndex {
  claim result.threshold == threshold and result.listings.is_empty()

  WordIndex { threshold, listings: [], postings: Map() }
}

// Whether a word could be the rarest that a match shares. The best case is a description that has
// just the words from there on.
fn can_begin_match(words_left: Size, size: Size, threshold: Threshold) -> Bool {
  is_enough(words_left, size, words_left, threshold)
}

pub fn WordIndex.add(edit self, words: [Size]) {
  proved require is_ascending(words)
  claim @listings == old @listings + [words] and @threshold == old @threshold

  listing = @listings.size
  for at, word in words {
    invariant every _, uses in @postings {
      every posting in uses { posting.listing <= listing }
    }

    invariant every earlier, its_words in @listings {
      every its_at in 0..its_words.size {
        is_posted(@postings, earlier, its_words, its_at, @threshold)
      }
    }

    invariant every done in 0..at { is_posted(@postings, listing, words, done, @threshold) }

    words_left = words.size - at
    if can_begin_match(words_left, words.size, @threshold) {
      @postings.get_or_insert(word, []).push(Posting { listing, size: words.size, words_left })
    }
  }

  @listings.push(words)
}

// Returns the positions of the listings that are worth scoring against these words.
pub fn WordIndex.candidates(self, words: [Size]) -> List<Size> {
  proved require is_ascending(words)
  claim is_ascending(result) and every listing in result { listing < @listings.size }

  // No match is skipped.
  claim every listing, its_words in @listings {
    if are_similar(its_words, words, @threshold) { result.has(listing) }
  }

  var found = List<Size>()
  for at, word in words {
    invariant every done in 0..at { is_looked_up(self, words, done, found) }

    words_left = words.size - at
    if not can_begin_match(words_left, words.size, @threshold) { continue }
    uses = @postings.get(word) else continue
    for seen, posting in uses {
      invariant every done in 0..at { is_looked_up(self, words, done, found) }
      invariant every earlier in uses[..seen] {
        if is_promising(earlier, words_left, words.size, @threshold) { found.has(earlier.listing) }
      }

      // This also rules out a pair whose lengths are too far apart.
      most_shared = min(words_left, posting.words_left)
      if is_enough(most_shared, posting.size, words.size, @threshold) {
        found.push(posting.listing)
      }
    }
  }

  prove every listing, its_words in @listings {
    if are_similar(its_words, words, @threshold) { found.has(listing) }
  } by {
    lookups_find_match(self, words, found, listing)
  }

  found.sort()
  found.dedup()
  found
}
