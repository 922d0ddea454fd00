// Finds the listings that a description could match, without looking at the others.
//
// A match nearly always takes two shared words or more, so consider the rarest two. Words are in
// order of rarity, so at most one shared word comes before either of those. That bounds the score
// by how many words each description has left from there on. A common word has few after it, so it
// can't be one of the two, and is never indexed or looked up.
part proofs/word_index

import ../similarity { Threshold, are_similar, is_ascending, is_enough, shared }

// A use of a word in a listing of `size` words.
data Posting { listing: Size, size: Size, reach: Size }

pub type WordIndex {
  pub readonly threshold: Threshold,
  pub readonly listings: List<List<Size>>,
  postings: Map<Size, List<Posting>>,
}
  claim every words in @listings { is_ascending(words) }
  claim every _, uses in @postings {
    every posting in uses { posting.listing < @listings.size }
  }
  claim every listing, words in @listings {
    every at in 0..words.size { is_posted(@postings, listing, words, at, @threshold) }
  }

pub fn WordIndex.new(threshold: Threshold) -> WordIndex {
  claim result.threshold == threshold and result.listings.is_empty()

  WordIndex { threshold, listings: [], postings: Map() }
}

// The most words that a description can share with another, if the one at this position is among
// the rarest two of them.
fn reach_from(at: Size, size: Size) -> Size { min(size - at + 1, size) }

// The best case is a description that has the shared words and no others.
fn is_worth_indexing(reach: Size, size: Size, threshold: Threshold) -> Bool {
  is_enough(reach, size, reach, threshold)
}

pub fn WordIndex.add(edit self, words: [Size]) {
  proved require is_ascending(words)
  claim @listings == old @listings + [words] and @threshold == old @threshold

  listing = @listings.size
  for at, word in words {
    invariant every done in 0..at { is_posted(@postings, listing, words, done, @threshold) }

    reach = reach_from(at, words.size)
    if is_worth_indexing(reach, words.size, @threshold) {
      @postings.get_or_insert(word, []).push(Posting { listing, size: words.size, reach })
    }
  }

  @listings.push(words)
}

// Returns the positions of the listings that are worth scoring against these words.
pub fn WordIndex.candidates(self, words: [Size]) -> List<Size> {
  proved require is_ascending(words)
  claim is_ascending(result) and every listing in result { listing < @listings.size }

  // No match is skipped.
  claim every listing, its_words in @listings {
    if are_similar(its_words, words, @threshold) { result.has(listing) }
  }

  var met = Set<Size>(), found = List<Size>()
  for at, word in words {
    reach = reach_from(at, words.size)
    if not is_worth_indexing(reach, words.size, @threshold) { continue }
    uses = @postings.get(word) else continue
    for seen, posting in uses {
      invariant every done in 0..at { is_looked_up(self, words, done, met, found) }
      invariant every earlier in uses[..seen] { is_noted(self, words, at, earlier, met, found) }

      // This also rules out a pair whose lengths are too far apart.
      if not is_enough(min(reach, posting.reach), posting.size, words.size, @threshold) { continue }

      was_met = not met.add(posting.listing)
      if was_met or is_enough(1, posting.size, words.size, @threshold) {
        found.push(posting.listing)
      }
    }
  }

  prove every listing, its_words in @listings {
    if are_similar(its_words, words, @threshold) { found.has(listing) }
  } by {
    lookups_find_match(self, words, met, found, listing)
  }

  found.sort()
  found.dedup()
  found
}
