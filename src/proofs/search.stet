// Why the matches between the stand-ins tell all the others.
part of search

proof fn listed_is_counted(listed: [List<Match>], pair: Pair) {
  claim times_matched(listed, pair) >= 0
  claim is_listed(listed, pair.first, pair.second) == (times_matched(listed, pair) > 0)

  if listed.size > 0 { listed_is_counted(listed[..listed.size - 1], pair) }
}

proof fn only_stand_ins_are_listed(
  listed: [List<Match>],
  words: RankedWords,
  stand_ins: StandIns,
  threshold: Threshold,
) {
  require has_matches_before(listed, words, stand_ins, threshold, words.listings.count())
  claim every batch in listed {
    every pair in batch {
      stand_ins.is_own(pair.first) and stand_ins.is_own(pair.second)
    }
  }

  prove every batch in listed {
    every pair in batch {
      stand_ins.is_own(pair.first) and stand_ins.is_own(pair.second)
    }
  } by {
    listed_is_counted(listed, Pair { first: pair.first, second: pair.second })
  }
}

proof fn shared_is_mutual(a: [u32], b: [u32], a_at: Int, b_at: Int) {
  require ascends(a), ascends(b), 0 <= a_at <= a.size, 0 <= b_at <= b.size
  decreases a.size - a_at + b.size - b_at
  claim shared_from(a, b, a_at, b_at) == shared_from(b, a, b_at, a_at)

  if a_at < a.size and b_at < b.size {
    merge_steps(a, b, a_at, b_at)
    shared_is_mutual(a, b, a_at + Int(a[a_at] <= b[b_at]), b_at + Int(b[b_at] <= a[a_at]))
  }
}

// A score doesn't depend on which listing comes first, and the same words always match.
proof fn stand_ins_match_alike(
  matches: Matches,
  words: RankedWords,
  threshold: Threshold,
  a: Size,
  b: Size,
) {
  spec listings = words.listings

  require matches.stand_ins.have_words_of(listings),
    a < listings.count(),
    b < listings.count(),
    a != b
  require has_matches_before(matches.listed, words, matches.stand_ins, threshold, listings.count())

  claim matches.has(a, b) == is_match(listings, a, b, threshold)

  spec for_a = matches.stand_ins.of[a]
  spec for_b = matches.stand_ins.of[b]
  if for_a != for_b {
    shared_is_mutual(words_in(listings, a), words_in(listings, b), 0, 0)
    listed_is_counted(matches.listed, Pair { first: for_a, second: for_b })
    listed_is_counted(matches.listed, Pair { first: for_b, second: for_a })
  }
}

proof fn search_is_exact(matches: Matches, words: RankedWords, threshold: Threshold) {
  require matches.stand_ins.have_words_of(words.listings)
  require has_matches_before(
    matches.listed,
    words,
    matches.stand_ins,
    threshold,
    words.listings.count(),
  )
  claim are_exact(matches, words, threshold)

  prove every a in 0..matches.listing_count() {
    every b in 0..matches.listing_count() {
      if a != b {
        matches.has(a, b) == are_similar(words.spelled(a), words.spelled(b), threshold)
      }
    }
  } by {
    stand_ins_match_alike(matches, words, threshold, a, b)
    ranks_match_as_words_do(words, a, b, threshold)
  }
}
