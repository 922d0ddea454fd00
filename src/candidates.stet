// Finds the pairs that are worth scoring. They're the same as plain/word_index's, which says why
// its bounds lose no match: those in which enough words follow the second rarest shared word.
//
// That index meets every pair that shares one rare word. This takes the listings that have a rare
// word together, and looks up their later words in a small table, so it only meets the pairs that
// share two. So that one word can be enough, every listing is taken to end with `no_word`.
import parallel
import ./rarity { RankedWords }
import ./rows { Dealer, Rows }
import ./similarity { Threshold, is_enough, spare_words }

// Listings are named by their positions in the catalog, and `first` is the earlier one.
pub data Pair { first: u32, second: u32 }

// The pairs whose second listing is from `from` up to `to`.
pub data Scope { from: Size, to: Size }

// One task found more pairs than it was allowed to hold.
pub data Crowded {}

// These only divide the work between cores, and don't change what's found.
const index_parts = 4
const postings_in_task = 32_768

const no_word = u32.max_value()

// Returns the candidates in no useful order, as a list from each task.
pub fn find_candidates(
  words: RankedWords,
  threshold: Threshold,
  scope: Scope,
  max_in_task: Size,
) -> List<List<Pair>> {
  index = parallel.filled_by(index_parts, part => {
    post(words, threshold, scope.to * part / index_parts, scope.to * (part + 1) / index_parts)
  })

  bounds = divide_words(index, words.spellings.count())
  parallel.filled_by(bounds.size - 1, task => {
    var finder = Finder { threshold, from: scope.from, max_found: max_in_task }
    for word in bounds[task + 1]..bounds[task] {
      finder.gather(words.listings, index, word)
      finder.pair_members(words.listings.items)
    }

    finder.found.shrink_to_fit()
    finder.found
  })
}

// The last position at which a listing can have the second word that it shares with a match. The
// first is before that.
fn last_second(size: Size, threshold: Threshold) -> Size { spare_words(size, threshold) + 1 }

// Lists for each word the listings in which it could be the rarest that's shared with a match.
fn post(words: RankedWords, threshold: Threshold, from: Size, to: Size) -> Rows<u32> {
  var sizes = List<Size>.filled(words.spellings.count(), 0)
  for listing in from..to {
    for word in rare_words(words.listings.row(listing), threshold) { sizes[word] += 1 }
  }

  var index = Dealer.new(sizes, u32(0))
  for listing in from..to {
    for word in rare_words(words.listings.row(listing), threshold) {
      index.deal(word, u32(listing))
    }
  }

  index.finish()
}

inline fn rare_words(ranks: [u32], threshold: Threshold) -> [u32] {
  ranks[..last_second(ranks.size, threshold)]
}

// Returns the bounds of each task's words. They descend, so that the slowest tasks start first.
fn divide_words(index: [Rows<u32>], vocabulary_size: Size) -> List<Size> {
  var bounds: List<Size> = [vocabulary_size], postings = 0
  for word in reverse 0..vocabulary_size {
    postings += index.sum(part => part.size_of(word))
    if postings >= postings_in_task or word == 0 {
      bounds.push(word)
      postings = 0
    }
  }

  bounds
}

// A listing that has the word in hand, at position `at`. Its words begin at `start`.
data Member { listing: u32, start: Size, size: Size, at: Size }

// A member's use of a later word. Those in one slot are chained, by their positions plus one.
data Use { word: u32, member: u32, reach: Size, previous: Size }

type Finder {
  threshold: Threshold,
  from: Size,
  max_found: Size,
  members: List<Member> = [],
  last_met: List<u32> = [],  // For each member, the last later one that was found to share a word.
  uses: List<Use> = [],
  slots: List<Size> = [],
  found: List<Pair> = [],
}

// Makes the listings that are posted under a word the members, in catalog order.
fn Finder.gather(edit self, listings: Rows<u32>, index: [Rows<u32>], word: Size) {
  @members.clear()
  if index.sum(part => part.size_of(word)) < 2 { return }

  for part in index {
    for posting in part.starts[word]..part.starts[word + 1] {
      if part.items.get(posting + 16) is some(far) { listings.starts.prefetch(far) }
      if part.items.get(posting + 8) is some(near) {
        listings.items.prefetch(listings.starts[near])
      }

      listing = part.items[posting]
      ranks = listings.row(listing)
      at = ranks.find(u32(word)) else panic("a listing has the words that it's posted under")
      @members.push(Member { listing, start: listings.starts[listing], size: ranks.size, at })
    }
  }
}

// Finds the candidates whose rarest shared word is the one in hand.
fn Finder.pair_members(edit self, ranks: [u32]) {
  if @members.size < 2 { return }

  use_count = @members.sum(member => last_second(member.size, @threshold) - member.at)
  if @members.size <= 3 or use_count > 8 * @members.size * @members.size {
    @pair_by_merging(ranks)
  } else {
    @pair_by_table(ranks, use_count)
  }
}

// This suits a few members, or very long ones, whose pairs of words are too many to look up.
fn Finder.pair_by_merging(edit self, ranks: [u32]) {
  for number, member in @members {
    if member.listing < @from { continue }
    for other in @members[..number] {
      if not share_rarer_word(ranks, other, member)
          and is_enough(second_reach(ranks, other, member), other.size, member.size, @threshold) {
        @found.push(Pair { first: other.listing, second: member.listing })
      }
    }

    if @found.size > @max_found { fail Crowded {} }
  }
}

// The most words that two members can share, given where their next shared word is.
fn second_reach(ranks: [u32], a: Member, b: Member) -> Size {
  var a_at = a.at + 1, b_at = b.at + 1
  while a_at < a.size and b_at < b.size and ranks[a.start + a_at] != ranks[b.start + b_at] {
    is_a_rarer = ranks[a.start + a_at] < ranks[b.start + b_at]
    a_at += Int(is_a_rarer)
    b_at += Int(not is_a_rarer)
  }

  min(a.size - a_at, b.size - b_at) + 1
}

fn Finder.pair_by_table(edit self, ranks: [u32], use_count: Size) {
  slot_bits = use_count.bit_width() + 2
  @slots.clear()
  @slots.grow_to(1 << slot_bits, 0)
  @last_met.clear()
  @last_met.grow_to(@members.size, 0)
  @uses.clear()
  for number, member in @members {
    for at in member.at + 1..=last_second(member.size, @threshold) {
      word = if at < member.size { ranks[member.start + at] } else { no_word }
      reach = member.size - at + 1
      slot = Int((u64(word) *% 0x9e37_79b9_7f4a_7c15) >> (64 - slot_bits))
      var link = if member.listing >= @from { @slots[slot] } else { 0 }
      while link > 0 {
        use = @uses[link - 1]
        link = use.previous
        if use.word != word or @last_met[use.member] == number { continue }

        @last_met[use.member] = u32(number)
        other = @members[use.member]
        if is_enough(min(reach, use.reach), other.size, member.size, @threshold)
            and not share_rarer_word(ranks, other, member) {
          @found.push(Pair { first: other.listing, second: member.listing })
        }
      }

      @uses.push(Use { word, member: u32(number), reach, previous: @slots[slot] })
      @slots[slot] = @uses.size
    }

    if @found.size > @max_found { fail Crowded {} }
  }
}

// If two members do, then their pair belongs to that word.
inline fn share_rarer_word(ranks: [u32], a: Member, b: Member) -> Bool {
  // Both have the word in hand, so this ends there at the latest.
  var a_at = a.start, b_at = b.start
  while ranks[a_at] != ranks[b_at] {
    is_a_rarer = ranks[a_at] < ranks[b_at]
    a_at += Int(is_a_rarer)
    b_at += Int(not is_a_rarer)
  }

  a_at < a.start + a.at
}
