// Why looking up only the rare words loses no match.
part of word_index

// These three are `is_enough`, `reach_from` and `is_worth_indexing`, in exact arithmetic.
spec fn would_match(shared_words: Int, a_size: Int, b_size: Int, threshold: Threshold) -> Bool {
  shared_words * 10_000 > threshold.units * (a_size + b_size - shared_words)
}

spec fn reach_of(at: Int, size: Int) -> Int { min(size - at + 1, size) }

spec fn is_rare(at: Int, size: Int, threshold: Threshold) -> Bool {
  0 <= at < size and reach_of(at, size) * 10_000 > threshold.units * size
}

spec fn is_promising(posting: Posting, at: Int, size: Int, threshold: Threshold) -> Bool {
  would_match(min(reach_of(at, size), posting.reach), posting.size, size, threshold)
}

// If the listing's word at this position is one of its rare ones, it's in the index.
spec fn is_posted(
  postings: Map<Size, List<Posting>>,
  listing: Size,
  words: [Size],
  at: Int,
  threshold: Threshold,
) -> Bool {
  not is_rare(at, words.size, threshold)
    or postings.get(words[at]) is some(uses) and any posting in uses {
      posting.listing == listing
        and posting.size == words.size
        and posting.reach == reach_of(at, words.size)
    }
}

// Whether the word at this position is looked up, and has a promising use in the listing.
spec fn leads_to(index: WordIndex, words: [Size], at: Int, listing: Size, its_size: Int) -> Bool {
  is_rare(at, words.size, index.threshold)
    and index.postings.get(words[at]) is some(uses)
    and any posting in uses {
      posting.listing == listing
        and posting.size == its_size
        and is_promising(posting, at, words.size, index.threshold)
    }
}

// A promising use's listing was met. It was also found, if one word is enough or this is its
// second.
spec fn is_noted(
  index: WordIndex,
  words: [Size],
  at: Int,
  posting: Posting,
  met: Set<Size>,
  found: [Size],
) -> Bool {
  if not is_promising(posting, at, words.size, index.threshold) { return true }
  is_second = any earlier in 0..at {
    leads_to(index, words, earlier, posting.listing, posting.size)
  }

  is_due = is_second or would_match(1, posting.size, words.size, index.threshold)
  met.has(posting.listing) and (found.has(posting.listing) or not is_due)
}

spec fn is_looked_up(
  index: WordIndex,
  words: [Size],
  at: Int,
  met: Set<Size>,
  found: [Size],
) -> Bool {
  if is_rare(at, words.size, index.threshold) and index.postings.get(words[at]) is some(uses) {
    every posting in uses { is_noted(index, words, at, posting, met, found) }
  } else {
    true
  }
}

// The positions in each list of the rarest word that they share, if there is one.
spec fn rarest_shared(a: [Size], b: [Size]) -> (Int, Int) {
  decreases a.size + b.size

  if a.size == 0 or b.size == 0 or a[0] == b[0] { return (0, 0) }
  if a[0] < b[0] {
    (a_at, b_at) = rarest_shared(a[1..], b)
    (a_at + 1, b_at)
  } else {
    (a_at, b_at) = rarest_shared(a, b[1..])
    (a_at, b_at + 1)
  }
}

// Two lists share no more words than either has left from their rarest shared one.
proof fn rarest_shared_bounds_score(a: [Size], b: [Size]) {
  require is_ascending(a), is_ascending(b)
  decreases a.size + b.size

  spec a_at = rarest_shared(a, b).0
  spec b_at = rarest_shared(a, b).1
  claim 0 <= a_at and 0 <= b_at
  claim 0 <= shared(a, b) <= min(a.size - a_at, b.size - b_at)
  claim if shared(a, b) > 0 {
    a[a_at] == b[b_at] and shared(a, b) == 1 + shared(a[a_at + 1..], b[b_at + 1..])
  }

  if a.size > 0 and b.size > 0 {
    prove shared(a, b) == Int(b.has(a[0])) + shared(a[1..], b)
    if a[0] < b[0] {
      rarest_shared_bounds_score(a[1..], b)
    } else if a[0] > b[0] {
      rarest_shared_bounds_score(a, b[1..])
    } else {
      rarest_shared_bounds_score(a[1..], b[1..])
    }
  }
}

// A shared word leads to a match, if the match shares no more words than that one can reach.
proof fn word_leads_to_match(index: WordIndex, words: [Size], at: Int, listing: Size, its_at: Int) {
  require listing < index.listings.size

  spec its_words = index.listings[listing]

  require 0 <= at < words.size, 0 <= its_at < its_words.size, words[at] == its_words[its_at]
  require are_similar(its_words, words, index.threshold)
  require shared(its_words, words)
    <= min(reach_of(at, words.size), reach_of(its_at, its_words.size))

  claim leads_to(index, words, at, listing, its_words.size)
}

proof fn lookups_find_match(
  index: WordIndex,
  words: [Size],
  met: Set<Size>,
  found: [Size],
  listing: Size,
) {
  require is_ascending(words),
    every at in 0..words.size { is_looked_up(index, words, at, met, found) }
  require listing < index.listings.size,
    are_similar(index.listings[listing], words, index.threshold)
  claim found.has(listing)

  spec its_words = index.listings[listing]
  spec its_first = rarest_shared(its_words, words).0
  spec first = rarest_shared(its_words, words).1
  rarest_shared_bounds_score(its_words, words)
  word_leads_to_match(index, words, first, listing, its_first)

  // The second rarest shared word is the rarest of those after the first.
  if shared(its_words, words) > 1 {
    spec its_rest = its_words[its_first + 1..]
    spec rest = words[first + 1..]
    spec its_second = its_first + 1 + rarest_shared(its_rest, rest).0
    spec second = first + 1 + rarest_shared(its_rest, rest).1
    rarest_shared_bounds_score(its_rest, rest)
    word_leads_to_match(index, words, second, listing, its_second)
    prove is_looked_up(index, words, second, met, found)
  }
}
