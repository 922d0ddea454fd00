// Finds the pairs that are worth scoring. They're the same as plain/word_index's, which says why
// its bounds lose no match: those in which enough words follow the second rarest shared word.
//
// That index meets every pair that shares one rare word. This takes the listings that have a rare
// word together, and looks up their later words in a small table, so it only meets the pairs that
// share two. So that one word can be enough, every listing is taken to end with `no_word`.
part proofs/candidates

import parallel
import ./hash_index { hash_u32 }
import ./overlap {
  count_by_merging, merge_steps, next_shared, next_shared_is_first, next_shared_skips_none,
  shared_from, shared_is_bounded,
}
import ./rows { Dealer, Rows, are_starts, even_bounds }
import ./search_rules { are_ranked, is_match, words_in }
import ./similarity { Threshold, ascends, is_enough, shared, spare_words }
import ./stand_ins { StandIns }
import ./use_table { Use, UseTable }

// Listings are named by their positions in the catalog, and `first` is the earlier one.
pub data Pair { first: u32, second: u32 }

// The pairs of stand-ins whose second listing is from `from` up to `to`.
pub data Scope { from: Size, to: Size, stand_ins: read StandIns }

// One task found more pairs than it was allowed to hold.
pub data Crowded {}

// These only divide the work between cores, and don't change what's found.
const index_parts = 4
const postings_in_task = 32_768

// A word's members are paired by merging or by a table, which holds a use for each of their later
// rare words. Both find the same pairs, so these only matter for speed.
const few_members = 3          // So few pairs aren't worth setting up the table.
const many_uses_for_pair = 8   // Past this, filling the table takes longer than merging each pair.
const few_uses_for_member = 4  // Up to this, the table is too quick for a sample to pay for itself.

// These keep that sample small beside the work that it may save.
const max_samples = 16
const members_for_sample = 8

const no_word = u32.max_value()

pub spec fn Scope.has(self, pair: Pair) -> Bool {
  pair.first < pair.second
    and @from <= pair.second < @to
    and @stand_ins.is_own(pair.first)
    and @stand_ins.is_own(pair.second)
}

pub spec fn times_in(batches: [List<Pair>], pair: Pair) -> Int {
  batches.sum(pairs => pairs.count_of(pair))
}

// A pair that's due may be found once, and has to be if it's a match. No other pair may be found.
pub spec fn is_fair_count(
  times: Int,
  is_due: Bool,
  listings: Rows<u32>,
  pair: Pair,
  threshold: Threshold,
) -> Bool {
  Int(is_due and is_match(listings, pair.first, pair.second, threshold)) <= times <= Int(is_due)
}

// Returns the candidates in no useful order, as a list from each task.
pub fn find_candidates(
  listings: Rows<u32>,
  word_count: Size,
  threshold: Threshold,
  scope: Scope,
  max_in_task: Size,
) -> List<List<Pair>> {
  proved require are_ranked(listings)

  // The bounds skip no match, and no pair is found twice.
  claim if succeeds {
    every pair: Pair {
      is_fair_count(times_in(result, pair), scope.has(pair), listings, pair, threshold)
    }
  }

  index = Index.of(listings, word_count, threshold, scope.to)
  bounds = divide_words(index.parts, word_count)
  found = parallel.filled_by(bounds.size - 1, task => {
    search_words(listings, index, threshold, scope, bounds[task + 1], bounds[task], max_in_task)
  })

  prove every pair: Pair {
    is_fair_count(times_in(found, pair), scope.has(pair), listings, pair, threshold)
  } by {
    tasks_add_up(found, bounds, listings, threshold, scope, pair, found.size)
    if scope.has(pair) and is_match(listings, pair.first, pair.second, threshold) {
      match_is_posted(index, listings, threshold, scope.to, pair)
    }
  }

  found
}

// Finds the candidates whose rarest shared word is from `low` up to `high`.
fn search_words(
  listings: Rows<u32>,
  index: Index,
  threshold: Threshold,
  scope: Scope,
  low: Size,
  high: Size,
  max_found: Size,
) -> List<Pair> {
  proved require are_ranked(listings), index.covers(listings, threshold, scope.to), low <= high
  claim if succeeds {
    has_words_pairs(result, listings, threshold, scope, low, high)
  }

  var round = Round { threshold, from: scope.from, max_found }
  var scratch = Scratch {}
  var found = List<Pair>()
  for word in low..high {
    if index.size_of(word) < 2 {
      proof lone_word_is_done(found, index, listings, threshold, scope, low, word)
      continue
    }

    round.word = word
    gather(edit round.members, listings, scope.stand_ins, index, word)
    spec before = found
    round.pair_members(listings, edit scratch, edit found)
    proof word_is_done(found, before, round, index, listings, scope, low)
  }

  found.shrink_to_fit()
  found
}

// The last position at which a listing can have the second word that it shares with a match. The
// first is before that.
fn last_second(size: Size, threshold: Threshold) -> Size {
  claim result == rare_count(size, threshold)

  spare_words(size, threshold) + 1
}

// Lists for each word the listings in which it could be the rarest that's shared with a match. Each
// part has the listings between two of the bounds.
type Index { parts: List<Rows<u32>>, bounds: List<Size>, word_count: Size }
  claim @bounds.size == @parts.size + 1 and are_starts(@bounds, @bounds[@parts.size])
  claim every at, part in @parts { is_in_order(part, @word_count, @bounds[at], @bounds[at + 1]) }

fn Index.of(listings: Rows<u32>, word_count: Size, threshold: Threshold, to: Size) -> Index {
  proved require are_ranked(listings)
  claim result.word_count == word_count and result.covers(listings, threshold, to)

  bounds = even_bounds(to, index_parts)
  parts = parallel.filled_by(
    index_parts,
    at => post(listings, word_count, threshold, bounds[at], bounds[at + 1]),
  )

  Index { parts, bounds, word_count }
}

inline fn Index.size_of(self, word: Size) -> Int {
  claim result == posting_count(@parts, word)

  @parts.sum(part => part.size_of(word))
}

fn post(
  listings: Rows<u32>,
  word_count: Size,
  threshold: Threshold,
  from: Size,
  to: Size,
) -> Rows<u32> {
  proved require are_ranked(listings), from <= to
  claim is_in_order(result, word_count, from, to)
  claim has_rare_words(result, listings, threshold, from, to)

  var sizes = List<Size>.filled(word_count, 0)
  for listing in from..to {
    for word in rare_words(listings, listing, threshold) { sizes[word] += 1 }
  }

  var dealer = Dealer.new(sizes, u32(0))
  for listing in from..to {
    invariant dealer.dealt().size == word_count and ascend_within(dealer.dealt(), from, listing)
    invariant are_posted(dealer.dealt(), listings, threshold, from, listing)

    post_listing(edit dealer, u32(listing), rare_words(listings, listing, threshold))
  }

  dealer.finish()
}

inline fn post_listing(edit dealer: Dealer<u32>, listing: u32, words: [u32]) {
  proved require ascends(words)
  claim is_added(dealer.dealt(), (old dealer).dealt(), listing, words)

  for word in words { dealer.deal(word, listing) }
}

inline fn rare_words(listings: Rows<u32>, listing: Size, threshold: Threshold) -> [u32] {
  proved require are_ranked(listings)
  claim ascends(result)
  claim every word: u32 {
    is_rare(listings, listing, word, threshold) == result.has(word)
  }

  ranks = listings.row(listing)
  ranks[..last_second(ranks.size, threshold)]
}

// Returns the bounds of each task's words. They descend, so that the slowest tasks start first.
fn divide_words(parts: [Rows<u32>], word_count: Size) -> List<Size> {
  claim descend_from(result, word_count) and result[result.size - 1] == 0

  var bounds: List<Size> = [word_count], postings = 0
  for word in reverse 0..word_count {
    invariant descend_from(bounds, word_count) and bounds[bounds.size - 1] >= word

    postings += parts.sum(part => part.size_of(word))
    if postings >= postings_in_task or word == 0 {
      bounds.push(word)
      postings = 0
    }
  }

  bounds
}

// A listing that has the word in hand, at position `at`. Its words begin at `start`, and `rarer` is
// the one before `at`, if there is one.
data Member { listing: u32, rarer: u32, start: Size, size: Size, at: Size }

// The word in hand, and the listings that are posted under it.
data Round {
  threshold: Threshold,
  from: Size,
  max_found: Size,
  word: Size = 0,
  members: List<Member> = [],
}

// This is kept from one word to the next, so that its memory can be used again.
data Scratch {
  table: UseTable = UseTable.new(),
  last_met: List<u32> = [],  // For each member, the last later one that was found to share a word.
}

// Makes the stand-ins that are posted under a word the members, in catalog order.
fn gather(
  edit members: List<Member>,
  listings: Rows<u32>,
  stand_ins: StandIns,
  index: Index,
  word: Size,
) {
  claim are_members(members, listings, word)
  claim every member in members { member.listing < index.bounds[index.parts.size] }
  claim every member in members { stand_ins.is_own(member.listing) }
  claim every part in index.parts { has_row(members, stand_ins, part, word) }

  members.clear()
  for number, part in index.parts {
    invariant every member in members { member.listing < index.bounds[number] }
    invariant every done in 0..number { has_row(members, stand_ins, index.parts[done], word) }

    posted = part.row(word)
    prove ascends(posted)
      and every listing in posted { index.bounds[number] <= listing < index.bounds[number + 1] }

    prove posted == words_in(part, word)
    ahead = part.items[part.starts[word]..]
    for at, listing in posted {
      invariant every member in members {
        member.listing < index.bounds[number + 1]
          and (at == posted.size or member.listing < posted[at])
      }

      prefetch_listings(listings, ahead, at)
      if not stand_ins.is_repeat(listing) { members.push(Member.of(listings, listing, word)) }
    }
  }
}

inline fn prefetch_listings(listings: Rows<u32>, ahead: [u32], at: Size) {
  if ahead.get(at + 16) is some(far) { listings.starts.prefetch(far) }
  if ahead.get(at + 8) is some(near) { listings.items.prefetch(listings.starts[near]) }
}

inline fn Member.of(listings: Rows<u32>, listing: u32, word: Size) -> Member {
  claim result.listing == listing and result.is_for(listings, word)

  ranks = listings.row(listing)
  at = ranks.find(u32(word)) else panic("a listing has the words that it's posted under")
  rarer = if at > 0 { ranks[at - 1] } else { no_word }
  Member { listing, rarer, start: listings.starts[listing], size: ranks.size, at }
}

// Finds the candidates whose rarest shared word is the one in hand.
fn Round.pair_members(self, listings: Rows<u32>, edit scratch: Scratch, edit found: List<Pair>) {
  proved require @is_valid(listings)
  claim if succeeds { @has_paired(found, old found, listings, @members.size) }

  if @members.size < 2 { return }

  count = @members.size
  use_count = @members.sum(member => last_second(member.size, @threshold) - member.at)
  if count <= few_members
      or use_count > many_uses_for_pair * count * count
      or use_count > few_uses_for_member * count and @is_merging_quicker(listings) {
    @pair_by_merging(listings, edit found)
  } else {
    scratch.table.reset(use_count)
    @pair_by_table(listings, edit scratch.table, edit scratch.last_met, edit found)
  }
}

// Whether a sample of the members' pairs share so many rare words that merging is the quicker way.
// Over all its rounds, a pair is met in the table once for each two of those words, but merging
// only goes through its words once. That only matters for speed.
fn Round.is_merging_quicker(self, listings: Rows<u32>) -> Bool {
  proved require are_ranked(listings)

  var table_steps = 0, merging_steps = 0
  count = @members.size
  samples = min(count / members_for_sample, max_samples)
  for sample in 0..samples {
    at = count * sample / samples
    other = (at + 1 + hash_u32(u32.wrap(@word + sample)) % (count - 1)) % count
    a = rare_words(listings, @members[at].listing, @threshold)
    b = rare_words(listings, @members[other].listing, @threshold)
    rounds = count_by_merging(a, b)
    table_steps += rounds / 2
    merging_steps += (a.size + b.size) / rounds
  }

  merging_steps < table_steps
}

// This suits a few members, or ones that are very long or alike, whose pairs of words are too many
// to look up.
fn Round.pair_by_merging(self, listings: Rows<u32>, edit found: List<Pair>) {
  proved require @is_valid(listings)
  claim if succeeds { @has_paired(found, old found, listings, @members.size) }

  // The pairs come by their first listings, which scoring.stet's batches gain from.
  in_scope = @members.partition_point(member => member.listing < @from)
  for number, member in @members {
    for later in max(number + 1, in_scope)..@members.size {
      invariant @has_paired_up_to(found, old found, listings, number, later)

      other = @members[later]
      proof members_are_placed(self, listings, number, later)
      if not share_rarer_word(listings, member, other, proof_only(@word))
          and may_match(
            second_reach(listings, member, other, proof_only(@word)),
            listings,
            member,
            other,
            @threshold,
          ) {
        found.push(Pair { first: member.listing, second: other.listing })
      }
    }

    if found.size > @max_found { fail Crowded {} }
  }
}

// The most words that two members can share, given where their next shared word is.
fn second_reach(listings: Rows<u32>, a: Member, b: Member, word: ProofOnly<Size>) -> Size {
  proved require are_ranked(listings), a.is_for(listings, word), b.is_for(listings, word)
  proved require owner(listings, a.listing, b.listing) == word
  claim result >= in_both(listings, a.listing, b.listing)

  spec a_words = words_in(listings, a.listing)
  spec b_words = words_in(listings, b.listing)
  proof owner_is_first(listings, a, b, word)
  var a_at = a.at + 1, b_at = b.at + 1
  while a_at < a.size and b_at < b.size {
    invariant in_both(listings, a.listing, b.listing)
      == 1 + shared_from(a_words, b_words, a_at, b_at)

    (a_word, b_word) = (a.word(listings, a_at, word), b.word(listings, b_at, word))
    if a_word == b_word { break }
    proof merge_steps(a_words, b_words, a_at, b_at)
    a_at += Int(a_word < b_word)
    b_at += Int(a_word >= b_word)
  }

  proof shared_is_bounded(a_words, b_words, a_at, b_at)
  min(a.size - a_at, b.size - b_at) + 1
}

inline fn Member.word(self, listings: Rows<u32>, at: Int, in_hand: ProofOnly<Size>) -> u32 {
  proved require @is_for(listings, in_hand), 0 <= at < @size
  claim result == words_in(listings, @listing)[at]

  listings.items[@start + at]
}

inline fn may_match(
  reach: Size,
  listings: Rows<u32>,
  a: Member,
  b: Member,
  threshold: Threshold,
) -> Bool {
  proved require a.size == words_in(listings, a.listing).size,
    b.size == words_in(listings, b.listing).size
  claim if is_match(listings, a.listing, b.listing, threshold)
      and reach >= in_both(listings, a.listing, b.listing) {
    result
  }

  is_enough(reach, a.size, b.size, threshold)
}

fn Round.pair_by_table(
  self,
  listings: Rows<u32>,
  edit table: UseTable,
  edit last_met: List<u32>,
  edit found: List<Pair>,
) {
  proved require @is_valid(listings), table.uses.is_empty()
  claim if succeeds { @has_paired(found, old found, listings, @members.size) }

  last_met.clear()
  last_met.grow_to(@members.size, 0)
  for number in 0..@members.size {
    // The members so far have been paired with each other, and the table has their later words.
    invariant @has_paired(found, old found, listings, number)
      and @has_all_uses(table.uses, listings, number)
    invariant last_met.size == @members.size and every met in last_met { met == 0 or met < number }

    @look_up_member(listings, u32(number), edit table, edit last_met, edit found)
    if found.size > @max_found { fail Crowded {} }
  }
}

// Pairs a member with the earlier ones, by each of its later words, and adds those to the table.
inline fn Round.look_up_member(
  self,
  listings: Rows<u32>,
  number: u32,
  edit table: UseTable,
  edit last_met: [u32],
  edit found: List<Pair>,
) {
  proved require @is_valid(listings), number < @members.size
  proved require last_met.size == @members.size, every met in last_met { met == 0 or met < number }
  proved require @has_only_uses(table.uses, listings, number, 0),
    @has_all_uses(table.uses, listings, number)
  claim @has_met(
    found,
    old found,
    listings,
    number,
    _ => number < @members.size and @members[number].listing >= @from,
  )
  claim every met in last_met { met <= number }
  claim @has_only_uses(table.uses, listings, number + 1, 0)
  claim @has_all_uses(table.uses, listings, number + 1)

  member = @members[number]
  proof second_is_looked_up(self, listings, number)
  end = max(last_second(member.size, @threshold), member.at) + 1
  for at in member.at + 1..end {
    invariant @has_met(found, old found, listings, number, met => last_met.get(met) == number)
    invariant @has_all_uses(table.uses, listings, number)
    invariant @has_uses_of(table.uses, listings, number, at)
    invariant if member.listing >= @from {
      @has_met_matches(last_met, listings, number, at)
    } else {
      found == old found
    }

    word = if at < member.size { member.word(listings, at, proof_only(@word)) } else { no_word }
    use = Use { word, member: number, reach: member.size - at + 1 }
    if member.listing >= @from {
      spec met_before = last_met
      proof uses_reach_far_enough(self, listings, table.uses, last_met, use, at)
      @meet(listings, table, use, edit last_met, edit found)
      proof matches_are_met(self, listings, table.uses, met_before, last_met, use, at)
    }

    table.add(use)
  }
}

// Pairs a use's member with those that have its word in the table, unless they've met already.
inline fn Round.meet(
  self,
  listings: Rows<u32>,
  table: UseTable,
  use: Use,
  edit last_met: [u32],
  edit found: List<Pair>,
) {
  proved require @is_valid(listings), use.member < @members.size, last_met.size == @members.size
  proved require @reach_far_enough(table.uses, last_met, listings, use)
  claim are_met(table.uses, last_met, use, 0)
  claim only_meets(last_met, old last_met, use.member)
  claim @has_met(
    found,
    old found,
    listings,
    use.member,
    met => last_met.get(met) != (old last_met).get(met),
  )

  member = @members[use.member]
  var link = table.first_link(use.word)
  while link > 0 {
    invariant table.is_link(link, use.word) and are_met(table.uses, last_met, use, link)
    invariant only_meets(last_met, old last_met, use.member)
    invariant @has_met(
      found,
      old found,
      listings,
      use.member,
      met => last_met.get(met) != (old last_met).get(met),
    )

    earlier = table.uses[link - 1]
    link = table.next_link(link, proof_only(use.word))
    if earlier.word != use.word or last_met[earlier.member] == use.member { continue }

    last_met[earlier.member] = use.member
    other = @members[earlier.member]
    proof members_are_placed(self, listings, earlier.member, use.member)
    if may_match(min(use.reach, earlier.reach), listings, other, member, @threshold)
        and not share_rarer_word(listings, other, member, proof_only(@word)) {
      found.push(Pair { first: other.listing, second: member.listing })
    }
  }
}

// If two members do, then their pair belongs to that word.
inline fn share_rarer_word(
  listings: Rows<u32>,
  a: Member,
  b: Member,
  word: ProofOnly<Size>,
) -> Bool {
  proved require are_ranked(listings), a.is_for(listings, word), b.is_for(listings, word)
  claim result == (owner(listings, a.listing, b.listing) != word)

  spec a_words = words_in(listings, a.listing)
  spec b_words = words_in(listings, b.listing)

  proof next_shared_is_first(a_words, b_words, 0, 0, a.at, b.at)

  // Going back from the word in hand, this stops at the pair's previous round. In a shared text,
  // that's usually the very next word, which is quicker to get from the members.
  if a.rarer == b.rarer and a.rarer != no_word {
    proof next_shared_is_first(a_words, b_words, 0, 0, a.at - 1, b.at - 1)
    return true
  }

  var a_end = a.at, b_end = b.at
  while a_end > 0 and b_end > 0 {
    invariant every in_a in 0..a.at {
      every in_b in 0..b.at {
        a_words[in_a] != b_words[in_b] or in_a < a_end and in_b < b_end
      }
    }

    (a_word, b_word) = (a.word(listings, a_end - 1, word), b.word(listings, b_end - 1, word))
    if a_word == b_word {
      proof next_shared_is_first(a_words, b_words, 0, 0, a_end - 1, b_end - 1)
      return true
    }

    a_end -= Int(a_word > b_word)
    b_end -= Int(a_word <= b_word)
  }

  false
}
