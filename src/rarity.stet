// Numbers the catalog's words from the rarest to the commonest, just as plain/rarity does.
part proofs/rarity

import parallel
import ./pieces { end_of_listing }
import ./rows { Rows, are_starts }
import ./search_rules { are_ranked, is_match, words_in }
import ./similarity { Threshold, are_similar, ascends, shared }

// Some descriptions in a row, each as the numbers of its pieces and then `end_of_listing`. A
// piece's row in `words` has its words, as their numbers in the whole catalog.
pub data Passage { pieces: List<u32>, words: Rows<u32> }

// Each listing's words, as their places in the order of rarity, with its rarest word first.
pub type RankedWords { pub readonly listings: Rows<u32>, pub readonly spellings: Rows<u8> }
  claim are_ranked(@listings)
  claim are_spelled(@listings, @spellings)

pub spec fn RankedWords.spelled(self, listing: Int) -> List<List<u8>> {
  spell(words_in(@listings, listing), @spellings)
}

pub spec fn spell(words: [u32], spellings: Rows<u8>) -> List<List<u8>> {
  words.map(word => spelling(word, spellings))
}

// Numbering the words changes no score.
pub proof fn ranks_match_as_words_do(
  words: RankedWords,
  first: Int,
  second: Int,
  threshold: Threshold,
) {
  claim words.spelled(first).all_distinct(word => word)
  claim is_match(words.listings, first, second, threshold)
    == are_similar(words.spelled(first), words.spelled(second), threshold)

  spec a = words_in(words.listings, first)
  spec b = words_in(words.listings, second)
  spelling_keeps_shared(a, b, words.spellings)
}

// Returns a listing's words in ascending order.
pub fn RankedWords.words_of(self, listing: Size) -> List<Text> {
  @listings.row(listing).map(word => @spellings.row(word).utf8_lossy()).sorted()
}

// Each listing's words, as its pieces give them, so some may be repeated.
pub spec fn listings_in(passages: [Passage]) -> List<List<u32>> {
  passages.flat_map(passage => ended_listings(passage.pieces, passage.words))
}

pub fn rank_words(take passages: List<Passage>, spellings: Rows<u8>) -> RankedWords {
  proved require spellings.all().all_distinct(text => text)

  // Each listing keeps just the words that it was given.
  claim result.listings.count() == listings_in(passages).size
  claim every listing, words in listings_in(passages) {
    have_same_items(result.spelled(listing), spell(words, spellings))
  }

  spec given = listings_in(passages)
  counted = count_passages(passages, spellings.count())
  spec sets = counted.flat_map(part => part.listings.all())
  ranking = Ranking.of(rarest_first(counted, spellings), spellings)
  listings = Rows.join(rank_parts(counted, ranking.rank_of))
  proof listings_are_kept(given, sets, listings, spellings, ranking)
  RankedWords { listings, spellings: ranking.spellings }
}

fn count_passages(take passages: List<Passage>, word_count: Size) -> List<Counted> {
  claim are_sets_of(result.flat_map(part => part.listings.all()), listings_in(passages))

  spec given = passages
  var counted = List.filled(passages.size, Counted {})
  parallel.each_index(passages.size, at => {
    counted[at] = count_words(passages[at].pieces.take(), passages[at].words, word_count)
  })

  proof counts_are_joined(counted, given)
  counted
}

const unranked = u32.max_value()

// The rank of each word that a listing has, and the spelling of each rank.
data Ranking { rank_of: List<u32>, spellings: Rows<u8> }

fn Ranking.of(order: [u32], spellings: Rows<u8>) -> Ranking {
  claim is_ranking(result.rank_of, result.spellings.all(), spellings.all())

  var rank_of = List.filled(spellings.count(), unranked), ranked = Rows.new<u8>()
  for rank, word in order {
    invariant ranked.all().size == rank and is_ranking(rank_of, ranked.all(), spellings.all())

    if rank_of[word] != unranked or rank == unranked { panic("each word has a rank of its own") }
    rank_of[word] = u32(rank)
    ranked.add(spellings.row(word))
  }

  Ranking { rank_of, spellings: ranked }
}

fn rank_parts(take counted: List<Counted>, rank_of: [u32]) -> List<Rows<u32>> {
  proved require is_one_to_one(rank_of)
  claim are_ranks_of(
    result.flat_map(part => part.all()),
    counted.flat_map(part => part.listings.all()),
    rank_of,
  )

  spec given = counted
  var parts = List<Rows<u32>>()
  for at, part in take counted {
    invariant parts.size == at
      and every done in 0..at { identical(parts[done], given[done].listings) }

    parts.push(part.listings)
  }

  parts.parallel_each((at, edit part) => {
    part = rank_each(replace(edit part, Rows.new()), rank_of)
  })

  proof ranks_are_joined(parts, given, rank_of)
  parts
}

// How many of a passage's listings have a word. `first` and `last` count them from 1.
data Tally { count: u32 = 0, first: u32 = 0, last: u32 = 0 }

data Counted { listings: Rows<u32> = Rows.new(), tallies: List<Tally> = [] }

// Turns the pieces into their words where they lie, leaving out any that a listing repeats.
fn count_words(take pieces: List<u32>, words: Rows<u32>, vocabulary_size: Size) -> Counted {
  claim is_count_of(result, pieces, words)

  spec given = pieces
  var items = pieces, starts: List<Size> = [0], tallies = List.filled(vocabulary_size, Tally {})
  starts.reserve_exact(items.count(piece => piece == end_of_listing))
  var read_at: Size = 0, write_at: Size = 0
  spec var done = 0
  while read_at < items.size {
    invariant write_at <= read_at <= items.size
      and 0 <= done <= given.size
      and items[read_at..] == given[done..]
    invariant is_counting(
      items[..write_at],
      starts,
      tallies,
      ended_listings(given[..done], words),
      open_listing(given[..done], words),
    )

    spec ended = ended_listings(given[..done], words)
    spec open = open_listing(given[..done], words)
    piece = items[read_at]
    proof piece_is_read(given, words, done)
    read_at += 1
    spec done += 1
    if piece == end_of_listing {
      proof listing_ends(items[..write_at], starts, tallies, ended, open)
      starts.push(write_at)
      continue
    }

    its_words = words.row(piece)
    if write_at + its_words.size > read_at {
      read_at = make_room(edit items, read_at, its_words.size)
    }

    listing = u32(starts.size)
    for at, word in its_words {
      invariant write_at + its_words.size - at <= read_at <= items.size
        and items[read_at..] == given[done..]
      invariant is_counting(items[..write_at], starts, tallies, ended, open + its_words[..at])

      spec before = items[..write_at]
      spec tallies_before = tallies
      is_new = add_use(edit tallies, word, listing)
      proof word_is_counted(
        before,
        starts,
        tallies_before,
        tallies,
        ended,
        open + its_words[..at],
        word,
      )
      if is_new {
        items[write_at] = word
        write_at += 1
      }
    }
  }

  spec written = items[..write_at]
  items.truncate(starts[starts.size - 1])
  listings = Rows.from_parts(items, starts)
  prove listings.all() == cut_at(written, listings.starts)
  Counted { listings, tallies }
}

// Returns false if the listing has had the word already.
inline fn add_use(edit tallies: [Tally], word: u32, listing: u32) -> Bool {
  claim is_tallied(tallies, old tallies, word, listing)
    and result == ((old tallies)[word].last != listing)

  edit tally = tallies[word]
  if tally.last == listing { return false }

  tally.first = if tally.count == 0 { listing } else { tally.first }
  (tally.count, tally.last) = (tally.count + 1, listing)
  true
}

// Moves the items from `at` on by at least `needed` places, and returns where they now start.
fn make_room(edit items: List<u32>, at: Size, needed: Size) -> Size {
  claim at + needed <= result <= items.size
  claim items[..at] == (old items)[..at] and items[result..] == (old items)[at..]

  unread = items.size - at
  gap = needed + unread / 8
  items.grow_by(gap, 0)
  items.copy_items(at, at + gap, unread)
  at + gap
}

data Word { number: u32, count: u32, first: u32 }

// Words that are equally rare go by their first listings, and then by their spellings. That decides
// which pairs are compared, and so the summary.
fn rarest_first(counted: [Counted], spellings: Rows<u8>) -> List<u32> {
  var words = List.filled_by(spellings.count(), at => Word { number: u32(at), count: 0, first: 0 })
  var listing_count: Size = 0
  for part in counted {
    for number, tally in part.tallies {
      edit word = words[number]
      word.first = if word.count == 0 { u32(listing_count + tally.first) } else { word.first }
      word.count += tally.count
    }

    listing_count += part.listings.count()
  }

  words.retain(word => word.count > 0)
  words.sort_by_int(word => Int(word.first))
  words.sort_by_int(word => Int(word.count))
  var start: Size = 0
  for end in 1..=words.size {
    if words.get(end) is some(next)
        and next.first == words[start].first
        and next.count == words[start].count {
      continue
    }

    if end - start > 1 {
      words[start..end].sort_by(word => spellings.row(word.number))
    }

    start = end
  }

  words.map(word => word.number)
}

const lanes = 16

simd fn rank_each(take listings: Rows<u32>, rank_of: [u32]) -> Rows<u32> {
  proved require is_one_to_one(rank_of)
  claim is_ranked_part(result, listings, rank_of)

  spec given = listings
  (words, starts) = listings.into_parts()
  var items = words
  for at in 0..items.size {
    items[at] = rank_of[items[at]]
    if items[at] == unranked { panic("a word that a listing has is ranked") }
  }

  spec unsorted = items
  for listing in 0..starts.size - 1 {
    invariant items.size == unsorted.size
      and every at in starts[listing]..items.size { items[at] == unsorted[at] }
    invariant every done in 0..listing {
      is_sorting(row_of(items, starts, done), row_of(unsorted, starts, done))
    }

    sort_row(edit items, starts[listing], starts[listing + 1])
  }

  ranked = Rows.from_parts(items, starts)
  proof part_is_ranked(ranked, given, unsorted, rank_of)
  ranked
}

inline fn sort_row(edit items: [u32], start: Size, end: Size) {
  proved require start <= end <= items.size
  claim is_sorting(items[start..end], (old items)[start..end])
  claim every at, item in items { start <= at < end or item == (old items)[at] }

  if end - start > lanes or start + lanes > items.size {
    items[start..end].sort()
  } else {
    sort_in_lanes(edit items[start..start + lanes], end - start)
  }
}

// A word's place is the number of words that are rarer. Counting those takes no branches.
inline fn sort_in_lanes(edit window: [u32], size: Size) {
  proved require size <= lanes, window.size == lanes
  claim is_sorting(window[..size], (old window)[..size])
  claim every lane in size..lanes { window[lane] == (old window)[lane] }

  spec words = window[..size]
  var ranks = [u32(0); lanes], places = [u32(0); lanes]
  for lane in 0..lanes { ranks[lane] = window[lane] }
  for at, word in window[..size] {
    invariant every lane in 0..lanes { places[lane] == count_below(words[..at], ranks[lane]) }

    for lane in 0..lanes {
      places[lane] += if word < ranks[lane] { 1 } else { 0 }
    }
  }

  proof places_sort(words, places[..size])
  for lane in 0..size {
    invariant if is_set(words) {
      every done in 0..lane { window[places[done]] == words.sorted()[places[done]] }
    }

    window[places[lane]] = ranks[lane]
  }
}
