// Why each listing keeps its words as they're counted, ranked and sorted in place.
part of rarity

spec fn spelling(word: u32, spellings: Rows<u8>) -> List<u8> {
  opaque

  if word < spellings.all().size { spellings.all()[word] } else { [] }
}

// Each word has a spelling of its own.
spec fn are_spelled(listings: Rows<u32>, spellings: Rows<u8>) -> Bool {
  opaque

  spellings.all().all_distinct(text => text) and every words in listings.all() {
    every word in words { word < spellings.all().size }
  }
}

proof fn spelling_keeps_shared(a: [u32], b: [u32], spellings: Rows<u8>) {
  require spellings.all().all_distinct(text => text), ascends(a)
  require every word in a + b { word < spellings.all().size }
  claim spell(a, spellings).all_distinct(text => text)
  claim shared(spell(a, spellings), spell(b, spellings)) == shared(a, b)

  prove every word in a {
    word < spellings.all().size and spelling(word, spellings) == spellings.all()[word]
  }
}

spec fn have_same_items<T: Exact>(a: [T], b: [T]) -> Bool {
  (every item in a { b.has(item) }) and every item in b { a.has(item) }
}

spec fn is_set(words: [u32]) -> Bool { words.all_distinct(word => word) }

spec fn is_set_of(set: [u32], words: [u32]) -> Bool {
  opaque

  claim if result { is_set(set) }

  is_set(set) and have_same_items(set, words)
}

spec fn are_sets_of(sets: [List<u32>], listings: [List<u32>]) -> Bool {
  sets.size == listings.size and every at, set in sets { is_set_of(set, listings[at]) }
}

// The words of the pieces after the last `end_of_listing`.
spec fn open_listing(pieces: [u32], words: Rows<u32>) -> List<u32> {
  opaque

  last = pieces.last() else return []
  if last == end_of_listing {
    []
  } else {
    open_listing(pieces[..pieces.size - 1], words) + words_in(words, last)
  }
}

// The words of each listing before that.
spec fn ended_listings(pieces: [u32], words: Rows<u32>) -> List<List<u32>> {
  opaque

  last = pieces.last() else return []
  before = pieces[..pieces.size - 1]
  ended = ended_listings(before, words)
  if last == end_of_listing { ended + [open_listing(before, words)] } else { ended }
}

proof fn piece_is_read(pieces: [u32], words: Rows<u32>, at: Int) {
  require 0 <= at < pieces.size

  spec ended = ended_listings(pieces[..at], words)
  spec open = open_listing(pieces[..at], words)
  claim if pieces[at] == end_of_listing {
    ended_listings(pieces[..at + 1], words) == ended + [open]
      and open_listing(pieces[..at + 1], words) == []
  } else {
    ended_listings(pieces[..at + 1], words) == ended
      and open_listing(pieces[..at + 1], words) == open + words_in(words, pieces[at])
  }
}

spec fn row_of(items: [u32], starts: [Size], row: Int) -> [u32] {
  if 0 <= row < starts.size - 1 and starts[row] <= starts[row + 1] <= items.size {
    items[starts[row]..starts[row + 1]]
  } else {
    []
  }
}

spec fn cut_at(items: [u32], starts: [Size]) -> List<List<u32>> {
  range_list(0, starts.size - 1).map(row => row_of(items, starts, row))
}

// What's written has a set for each listing so far, and the tallies know the open one's words.
spec fn is_counting(
  written: [u32],
  starts: [Size],
  tallies: [Tally],
  ended: [List<u32>],
  open: [u32],
) -> Bool {
  opaque

  start = starts.last() else return false
  start <= written.size
    and are_starts(starts, start)
    and are_sets_of(cut_at(written, starts), ended)
    and is_set_of(written[start..], open)
    and every word, tally in tallies {
      tally.last <= starts.size
        and (tally.last == starts.size) == any other in open { other == word }
    }
}

proof fn listing_ends(
  written: [u32],
  starts: [Size],
  tallies: [Tally],
  ended: [List<u32>],
  open: [u32],
) {
  require is_counting(written, starts, tallies, ended, open), written.size <= 1 << 48
  claim is_counting(written, starts + [Size(written.size)], tallies, ended + [open], [])
}

spec fn is_tallied(tallies: [Tally], before: [Tally], word: u32, listing: Int) -> Bool {
  word < tallies.size == before.size and every at, tally in tallies {
    tally.last == if at == word { listing } else { before[at].last }
  }
}

proof fn word_is_counted(
  written: [u32],
  starts: [Size],
  before: [Tally],
  tallies: [Tally],
  ended: [List<u32>],
  open: [u32],
  word: u32,
) {
  require is_counting(written, starts, before, ended, open),
    is_tallied(tallies, before, word, starts.size)

  spec after = if before[word].last == starts.size { written } else { written + [word] }
  claim is_counting(after, starts, tallies, ended, open + [word])
}

spec fn is_count_of(counted: Counted, pieces: [u32], words: Rows<u32>) -> Bool {
  opaque

  are_sets_of(counted.listings.all(), ended_listings(pieces, words))
}

proof fn counts_are_joined(counted: [Counted], passages: [Passage]) {
  require counted.size == passages.size
  require every at, part in counted { is_count_of(part, passages[at].pieces, passages[at].words) }
  claim are_sets_of(counted.flat_map(part => part.listings.all()), listings_in(passages))

  if counted.size > 0 {
    spec last = counted.size - 1
    counts_are_joined(counted[..last], passages[..last])
  }
}

// The ranked words and the ranks correspond one to one, and are spelled alike.
spec fn is_ranking(rank_of: [u32], ranked: [List<u8>], spellings: [List<u8>]) -> Bool {
  rank_of.size == spellings.size
    and is_one_to_one(rank_of)
    and (every word, rank in rank_of {
      rank == unranked or rank < ranked.size and ranked[rank] == spellings[word]
    })
    and every rank in 0..ranked.size {
      rank != unranked and any given in rank_of { given == rank }
    }
}

spec fn is_rank_of(rank: u32, word: u32, rank_of: [u32]) -> Bool {
  rank != unranked and word < rank_of.size and rank_of[word] == rank
}

spec fn is_ranked_set(ranks: [u32], set: [u32], rank_of: [u32]) -> Bool {
  opaque

  ascends(ranks)
    and (every rank in ranks {
      any word in set { is_rank_of(rank, word, rank_of) }
    })
    and every word in set {
      any rank in ranks { is_rank_of(rank, word, rank_of) }
    }
}

spec fn are_ranks_of(listings: [List<u32>], sets: [List<u32>], rank_of: [u32]) -> Bool {
  listings.size == sets.size and every at, ranks in listings {
    not is_set(sets[at]) or is_ranked_set(ranks, sets[at], rank_of)
  }
}

spec fn is_ranked_part(ranked: Rows<u32>, sets: Rows<u32>, rank_of: [u32]) -> Bool {
  opaque

  are_ranks_of(ranked.all(), sets.all(), rank_of)
}

spec fn is_sorting(sorted: [u32], words: [u32]) -> Bool {
  opaque

  not is_set(words) or sorted == words.sorted()
}

spec fn count_below(words: [u32], limit: u32) -> Int { words.count(word => word < limit) }

proof fn place_is_count_below(sorted: [u32], at: Int) {
  require ascends(sorted), 0 <= at < sorted.size
  claim count_below(sorted, sorted[at]) == at
}

proof fn places_sort(words: [u32], places: [u32]) {
  require places.size == words.size,
    every at, place in places { place == count_below(words, words[at]) }
  claim words.sorted().size == words.size and every place in places { place < words.size }
  claim if is_set(words) {
    every at, place in places { words.sorted()[place] == words[at] }
  }

  claim if is_set(words) {
    every at in 0..words.size {
      any place in places { place == at }
    }
  }

  if is_set(words) {
    prove every at, word in words.sorted() { count_below(words, word) == at } by {
      place_is_count_below(words.sorted(), at)
    }
  }
}

proof fn set_is_ranked(ranks: [u32], unsorted: [u32], set: [u32], rank_of: [u32]) {
  require is_one_to_one(rank_of), is_set(set), is_sorting(ranks, unsorted)
  require unsorted.size == set.size,
    every at, rank in unsorted { is_rank_of(rank, set[at], rank_of) }
  claim is_ranked_set(ranks, set, rank_of)
}

spec fn is_one_to_one(rank_of: [u32]) -> Bool {
  every later, rank in rank_of {
    rank == unranked or every earlier in 0..later { rank_of[earlier] != rank }
  }
}

proof fn part_is_ranked(ranked: Rows<u32>, sets: Rows<u32>, unsorted: [u32], rank_of: [u32]) {
  require is_one_to_one(rank_of), ranked.starts == sets.starts, unsorted.size == sets.items.size
  require every at, rank in unsorted { is_rank_of(rank, sets.items[at], rank_of) }
  require every row in 0..sets.starts.size - 1 {
    is_sorting(row_of(ranked.items, sets.starts, row), row_of(unsorted, sets.starts, row))
  }

  claim is_ranked_part(ranked, sets, rank_of)

  prove every row, ranks in ranked.all() {
    if is_set(sets.all()[row]) { is_ranked_set(ranks, sets.all()[row], rank_of) }
  } by {
    set_is_ranked(ranks, row_of(unsorted, sets.starts, row), sets.all()[row], rank_of)
  }
}

proof fn ranks_are_joined(parts: [Rows<u32>], counted: [Counted], rank_of: [u32]) {
  require parts.size == counted.size,
    every at, part in parts { is_ranked_part(part, counted[at].listings, rank_of) }
  claim are_ranks_of(
    parts.flat_map(part => part.all()),
    counted.flat_map(part => part.listings.all()),
    rank_of,
  )

  if parts.size > 0 {
    spec last = parts.size - 1
    ranks_are_joined(parts[..last], counted[..last], rank_of)
  }
}

proof fn listing_is_kept(
  words: [u32],
  set: [u32],
  ranks: [u32],
  spellings: Rows<u8>,
  ranking: Ranking,
) {
  require is_ranking(ranking.rank_of, ranking.spellings.all(), spellings.all())
  require is_set_of(set, words), is_ranked_set(ranks, set, ranking.rank_of)
  claim ascends(ranks)
    and every rank in ranks { rank < unranked and rank < ranking.spellings.all().size }
  claim have_same_items(spell(ranks, ranking.spellings), spell(words, spellings))

  unfold is_set_of(set, words)
  prove every rank in ranks {
    any word in words {
      spelling(rank, ranking.spellings) == spelling(word, spellings)
    }
  }
}

proof fn listings_are_kept(
  given: [List<u32>],
  sets: [List<u32>],
  listings: Rows<u32>,
  spellings: Rows<u8>,
  ranking: Ranking,
) {
  require spellings.all().all_distinct(text => text)
  require is_ranking(ranking.rank_of, ranking.spellings.all(), spellings.all())
  require are_sets_of(sets, given), are_ranks_of(listings.all(), sets, ranking.rank_of)
  claim are_ranked(listings) and are_spelled(listings, ranking.spellings)
  claim every listing, words in given {
    have_same_items(spell(words_in(listings, listing), ranking.spellings), spell(words, spellings))
  } by {
    listing_is_kept(words, sets[listing], words_in(listings, listing), spellings, ranking)
  }

  prove ranking.spellings.all().all_distinct(text => text)
}
