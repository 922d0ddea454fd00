// Numbers the catalog's words from the rarest to the commonest, just as plain/rarity does.
import parallel
import ./pieces { end_of_listing }
import ./rows { Rows }

// Some descriptions in a row, each as the numbers of its pieces and then `end_of_listing`. A
// piece's row in `words` has its words, as their numbers in the whole catalog.
pub data Passage { pieces: List<u32>, words: Rows<u32> }

// Each listing's words, as their places in the order of rarity, with its rarest word first.
pub data RankedWords { listings: Rows<u32>, spellings: Rows<u8> }

// Returns a listing's words in ascending order.
pub fn RankedWords.words_of(self, listing: Size) -> List<Text> {
  @listings.row(listing).map(word => @spellings.row(word).utf8_lossy()).sorted()
}

pub fn rank_words(take passages: List<Passage>, spellings: Rows<u8>) -> RankedWords {
  var counted = List.filled(passages.size, Counted {})
  parallel.each_index(passages.size, at => {
    counted[at] = count_words(passages[at].pieces.take(), passages[at].words, spellings.count())
  })

  var rank_of = List.filled(spellings.count(), u32(0)), ranked = Rows.new<u8>()
  for rank, word in rarest_first(counted, spellings) {
    rank_of[word] = u32(rank)
    ranked.add(spellings.row(word))
  }

  counted.parallel_each((_, edit part) => {
    part.tallies = []
    part.listings = rank_each(replace(edit part.listings, Rows.new()), rank_of)
  })

  var parts = List<Rows<u32>>()
  for part in take counted { parts.push(part.listings) }
  RankedWords { listings: Rows.join(parts), spellings: ranked }
}

// How many of a passage's listings have a word. `first` and `last` count them from 1.
data Tally { count: u32 = 0, first: u32 = 0, last: u32 = 0 }

data Counted { listings: Rows<u32> = Rows.new(), tallies: List<Tally> = [] }

// Turns the pieces into their words where they lie, leaving out any that a listing repeats.
fn count_words(take pieces: List<u32>, words: Rows<u32>, vocabulary_size: Size) -> Counted {
  var items = pieces, starts: List<Size> = [0], tallies = List.filled(vocabulary_size, Tally {})
  starts.reserve_exact(items.count(piece => piece == end_of_listing))
  var read_at: Size = 0, write_at: Size = 0
  while read_at < items.size {
    piece = items[read_at]
    read_at += 1
    if piece == end_of_listing {
      starts.push(write_at)
      continue
    }

    its_words = words.row(piece)
    if write_at + its_words.size > read_at {
      read_at = make_room(edit items, read_at, its_words.size)
    }

    listing = u32(starts.size)
    for word in its_words {
      edit tally = tallies[word]
      if tally.last == listing { continue }

      tally.first = if tally.count == 0 { listing } else { tally.first }
      (tally.count, tally.last) = (tally.count + 1, listing)
      items[write_at] = word
      write_at += 1
    }
  }

  items.truncate(starts[starts.size - 1])
  Counted { listings: Rows.from_parts(items, starts), tallies }
}

// Moves the items from `at` on by at least `needed` places, and returns where they now start.
fn make_room(edit items: List<u32>, at: Size, needed: Size) -> Size {
  unread = items.size - at
  gap = needed + unread / 8
  items.grow_by(gap, 0)
  items.copy_items(at, at + gap, unread)
  at + gap
}

data Word { number: u32, count: u32, first: u32 }

// Words that are equally rare go by their first listings, and then by their spellings. That decides
// which pairs are compared, and so the summary.
fn rarest_first(counted: [Counted], spellings: Rows<u8>) -> List<u32> {
  var words = List.filled_by(spellings.count(), at => Word { number: u32(at), count: 0, first: 0 })
  var listing_count: Size = 0
  for part in counted {
    for number, tally in part.tallies {
      edit word = words[number]
      word.first = if word.count == 0 { u32(listing_count + tally.first) } else { word.first }
      word.count += tally.count
    }

    listing_count += part.listings.count()
  }

  words.retain(word => word.count > 0)
  words.sort_by_int(word => Int(word.first))
  words.sort_by_int(word => Int(word.count))
  var start: Size = 0
  for end in 1..=words.size {
    if words.get(end) is some(next)
        and next.first == words[start].first
        and next.count == words[start].count {
      continue
    }

    if end - start > 1 {
      words[start..end].sort_by(word => spellings.row(word.number))
    }

    start = end
  }

  words.map(word => word.number)
}

const lanes = 16

simd fn rank_each(take listings: Rows<u32>, rank_of: [u32]) -> Rows<u32> {
  (words, starts) = listings.into_parts()
  var items = words
  for edit word in items { word = rank_of[word] }

  var sorted = [u32(0); lanes]
  for listing in 0..starts.size - 1 {
    (start, end) = (starts[listing], starts[listing + 1])
    if end - start > lanes or start + lanes > items.size {
      items[start..end].sort()
      continue
    }

    // A word's place is the number of words that are rarer. Counting those takes no branches.
    edit window = items[start..start + lanes]
    var ranks = [u32(0); lanes], places = [u32(0); lanes]
    for lane in 0..lanes { ranks[lane] = window[lane] }
    for word in window[..end - start] {
      for lane in 0..lanes {
        places[lane] += if word < ranks[lane] { 1 } else { 0 }
      }
    }

    for lane in 0..lanes { sorted[lane] = places[lane] }
    for lane in 0..end - start { window[sorted[lane]] = ranks[lane] }
  }

  Rows.from_parts(items, starts)
}
