// Why looking up only the rare words loses no match.
part of word_index

// `is_enough` and `can_begin_match`, in exact arithmetic.
spec fn would_match(shared_words: Int, a_size: Int, b_size: Int, threshold: Threshold) -> Bool {
  shared_words * 10_000 > threshold.units * (a_size + b_size - shared_words)
}

spec fn is_rare(words_left: Int, size: Int, threshold: Threshold) -> Bool {
  words_left * 10_000 > threshold.units * size
}

spec fn is_promising(posting: Posting, words_left: Int, size: Int, threshold: Threshold) -> Bool {
  would_match(min(words_left, posting.words_left), posting.size, size, threshold)
}

// If the listing's word at this position is one of its rare ones, it's in the index.
spec fn is_posted(
  postings: Map<Size, List<Posting>>,
  listing: Size,
  words: [Size],
  at: Int,
  threshold: Threshold,
) -> Bool {
  if 0 <= at < words.size and is_rare(words.size - at, words.size, threshold) {
    postings.get(words[at]) is some(uses) and any posting in uses {
      posting.listing == listing
        and posting.size == words.size
        and posting.words_left == words.size - at
    }
  } else {
    true
  }
}

// If the word at this position is a rare one, each promising listing that it leads to was found.
spec fn is_looked_up(index: WordIndex, words: [Size], at: Int, found: [Size]) -> Bool {
  if 0 <= at < words.size
      and is_rare(words.size - at, words.size, index.threshold)
      and index.postings.get(words[at]) is some(uses) {
    every posting in uses {
      if is_promising(posting, words.size - at, words.size, index.threshold) {
        found.has(posting.listing)
      }
    }
  } else {
    true
  }
}

// The positions in each list of the rarest word that they share, if there is one.
spec fn rarest_shared(a: [Size], b: [Size]) -> (Int, Int) {
  decreases a.size + b.size

  if a.size == 0 or b.size == 0 or a[0] == b[0] { return (0, 0) }
  if a[0] < b[0] {
    (a_at, b_at) = rarest_shared(a[1..], b)
    (a_at + 1, b_at)
  } else {
    (a_at, b_at) = rarest_shared(a, b[1..])
    (a_at, b_at + 1)
  }
}

// Two lists share no more words than either has left from their rarest shared one.
proof fn rarest_shared_bounds_score(a: [Size], b: [Size]) {
  require is_ascending(a), is_ascending(b)
  decreases a.size + b.size

  spec a_at = rarest_shared(a, b).0
  spec b_at = rarest_shared(a, b).1
  claim 0 <= a_at and 0 <= b_at
  claim 0 <= shared(a, b) <= min(a.size - a_at, b.size - b_at)
  claim if shared(a, b) > 0 { a[a_at] == b[b_at] }

  if a.size > 0 and b.size > 0 {
    prove shared(a, b) == Int(b.has(a[0])) + shared(a[1..], b)
    if a[0] < b[0] {
      rarest_shared_bounds_score(a[1..], b)
    } else if a[0] > b[0] {
      count_same(a, word => b.has(word), word => b[1..].has(word))
      rarest_shared_bounds_score(a, b[1..])
    } else {
      count_same(a[1..], word => b.has(word), word => b[1..].has(word))
      rarest_shared_bounds_score(a[1..], b[1..])
    }
  }
}

// A pair that matches passes every test that the index makes at its rarest shared word.
proof fn match_passes_bounds(
  count: Int,
  a_left: Int,
  a_size: Int,
  b_left: Int,
  b_size: Int,
  threshold: Threshold,
) {
  require 0 <= count <= a_left <= a_size, count <= b_left <= b_size
  require would_match(count, a_size, b_size, threshold)
  claim count > 0
  claim is_rare(a_left, a_size, threshold) and is_rare(b_left, b_size, threshold)
  claim would_match(min(a_left, b_left), a_size, b_size, threshold)
}

proof fn lookups_find_match(index: WordIndex, words: [Size], found: [Size], listing: Size) {
  require is_ascending(words), every at in 0..words.size { is_looked_up(index, words, at, found) }
  require listing < index.listings.size,
    are_similar(index.listings[listing], words, index.threshold)
  claim found.has(listing)

  spec its_words = index.listings[listing]
  spec its_at = rarest_shared(its_words, words).0
  spec at = rarest_shared(its_words, words).1
  rarest_shared_bounds_score(its_words, words)
  match_passes_bounds(
    shared(its_words, words),
    its_words.size - its_at,
    its_words.size,
    words.size - at,
    words.size,
    index.threshold,
  )
  prove is_posted(index.postings, listing, its_words, its_at, index.threshold)
  prove is_looked_up(index, words, at, found)
}
