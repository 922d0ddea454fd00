// Why each match is found just once: in the round of the rarest word that its listings share.
part of candidates

// The rarest word that two listings share, or -1. Their pair belongs to it.
spec fn owner(listings: Rows<u32>, first: Int, second: Int) -> Int {
  opaque

  words = words_in(listings, first)
  at = next_shared(words, words_in(listings, second), 0, 0).0
  if at < words.size { words[at] } else { -1 }
}

// The positions of the second rarest, or else of `no_word`.
spec fn second_shared(listings: Rows<u32>, first: Int, second: Int) -> (Int, Int) {
  opaque

  (a, b) = (words_in(listings, first), words_in(listings, second))
  next_shared(a, b, next_shared(a, b, 0, 0).0 + 1, next_shared(a, b, 0, 0).1 + 1)
}

spec fn in_both(listings: Rows<u32>, first: Int, second: Int) -> Int {
  opaque

  shared(words_in(listings, first), words_in(listings, second))
}

spec fn word_at(listings: Rows<u32>, listing: Int, at: Int) -> u32 {
  opaque

  words_in(listings, listing).get(at) else no_word
}

// This is `last_second`, in exact arithmetic.
spec fn rare_count(size: Int, threshold: Threshold) -> Int {
  opaque

  claim size < 0 or 0 <= result <= size

  size - threshold.units * size / 10_000
}

spec fn is_rare(listings: Rows<u32>, listing: Int, word: u32, threshold: Threshold) -> Bool {
  opaque

  words = words_in(listings, listing)
  words[..rare_count(words.size, threshold)].has(word)
}

// The heart of the bounds: a match shares too many words for its two rarest to come late.
proof fn match_meets_early(listings: Rows<u32>, first: Int, second: Int, threshold: Threshold) {
  require are_ranked(listings), is_match(listings, first, second, threshold)

  spec a = words_in(listings, first)
  spec b = words_in(listings, second)
  spec rarest = next_shared(a, b, 0, 0)
  spec next = second_shared(listings, first, second)
  claim rarest.0 < next.0 <= rare_count(a.size, threshold)
  claim rarest.1 < next.1 <= rare_count(b.size, threshold)
  claim word_at(listings, first, next.0) == word_at(listings, second, next.1)
  claim in_both(listings, first, second) <= min(a.size - next.0, b.size - next.1) + 1

  // Nothing is shared before the rarest, or between it and the next.
  next_shared_skips_none(a, b, 0, 0)
  merge_steps(a, b, rarest.0, rarest.1)
  shared_is_bounded(a, b, next.0, next.1)
}

spec fn ascend_within(rows: [List<u32>], from: Int, to: Int) -> Bool {
  every row in rows {
    ascends(row) and every listing in row { from <= listing < to }
  }
}

spec fn is_in_order(part: Rows<u32>, word_count: Int, from: Int, to: Int) -> Bool {
  opaque

  part.all().size == word_count and ascend_within(part.all(), from, to)
}

spec fn are_posted(
  rows: [List<u32>],
  listings: Rows<u32>,
  threshold: Threshold,
  from: Int,
  to: Int,
) -> Bool {
  every listing in from..to {
    every word: u32 {
      if is_rare(listings, listing, word, threshold) {
        word < rows.size and any posted in rows[word] { posted == listing }
      }
    }
  }
}

spec fn has_rare_words(
  part: Rows<u32>,
  listings: Rows<u32>,
  threshold: Threshold,
  from: Int,
  to: Int,
) -> Bool {
  opaque

  are_posted(part.all(), listings, threshold, from, to)
}

spec fn is_added(rows: [List<u32>], before: [List<u32>], listing: u32, words: [u32]) -> Bool {
  rows.size == before.size
    and (every word in words { word < rows.size })
    and every at, row in rows {
      row == if any word in words { word == at } { before[at] + [listing] } else { before[at] }
    }
}

spec fn Index.covers(self, listings: Rows<u32>, threshold: Threshold, to: Int) -> Bool {
  @bounds[@parts.size] == to and every at, part in @parts {
    has_rare_words(part, listings, threshold, @bounds[at], @bounds[at + 1])
  }
}

spec fn Index.has(self, word: Int, listing: u32) -> Bool {
  any part in @parts { words_in(part, word).has(listing) }
}

proof fn rare_word_is_posted(
  index: Index,
  listings: Rows<u32>,
  threshold: Threshold,
  to: Int,
  listing: u32,
  word: u32,
) {
  require index.covers(listings, threshold, to),
    listing < to,
    is_rare(listings, listing, word, threshold)
  claim word < index.word_count and index.has(word, listing)

  spec at = (index.bounds.find_where(bound => bound > listing) else 0) - 1
  unfold has_rare_words(
    index.parts[at],
    listings,
    threshold,
    index.bounds[at],
    index.bounds[at + 1],
  )
}

proof fn match_is_posted(
  index: Index,
  listings: Rows<u32>,
  threshold: Threshold,
  to: Int,
  pair: Pair,
) {
  require are_ranked(listings), index.covers(listings, threshold, to)
  require pair.first < pair.second < to, is_match(listings, pair.first, pair.second, threshold)

  spec word = owner(listings, pair.first, pair.second)
  claim 0 <= word < index.word_count
    and index.has(word, pair.first)
    and index.has(word, pair.second)

  spec a = words_in(listings, pair.first)
  spec b = words_in(listings, pair.second)
  spec rarest = next_shared(a, b, 0, 0)
  match_meets_early(listings, pair.first, pair.second, threshold)
  rare_word_is_posted(index, listings, threshold, to, pair.first, a[rarest.0])
  rare_word_is_posted(index, listings, threshold, to, pair.second, b[rarest.1])
}

// Whether these are the candidates that belong to the words from `low` up to `high`.
spec fn has_words_pairs(
  found: [Pair],
  listings: Rows<u32>,
  threshold: Threshold,
  scope: Scope,
  low: Int,
  high: Int,
) -> Bool {
  opaque

  every pair: Pair {
    is_fair_count(
      found.count_of(pair),
      scope.has(pair) and low <= owner(listings, pair.first, pair.second) < high,
      listings,
      pair,
      threshold,
    )
  }
}

spec fn descend_from(bounds: [Size], top: Int) -> Bool {
  bounds.size > 0
    and bounds[0] == top
    and every at in 1..bounds.size { bounds[at] <= bounds[at - 1] }
}

proof fn tasks_add_up(
  found: [List<Pair>],
  bounds: [Size],
  listings: Rows<u32>,
  threshold: Threshold,
  scope: Scope,
  pair: Pair,
  count: Int,
) {
  require 0 <= count <= found.size, bounds.size == found.size + 1, descend_from(bounds, bounds[0])
  require every task, pairs in found {
    has_words_pairs(pairs, listings, threshold, scope, bounds[task + 1], bounds[task])
  }

  decreases count

  spec is_due =
    scope.has(pair) and bounds[count] <= owner(listings, pair.first, pair.second) < bounds[0]
  claim bounds[count] <= bounds[0]
  claim is_fair_count(times_in(found[..count], pair), is_due, listings, pair, threshold)

  if count > 0 {
    tasks_add_up(found, bounds, listings, threshold, scope, pair, count - 1)
    unfold has_words_pairs(
      found[count - 1],
      listings,
      threshold,
      scope,
      bounds[count],
      bounds[count - 1],
    )
  }
}

spec fn Member.has_word(self, listings: Rows<u32>, word: Int) -> Bool {
  @at < @size == words_in(listings, @listing).size and words_in(listings, @listing)[@at] == word
}

spec fn Member.is_for(self, listings: Rows<u32>, word: Int) -> Bool {
  opaque

  @has_word(listings, word)
    and @rarer == word_at(listings, @listing, @at - 1)
    and @start + @size <= listings.items.size
    and words_in(listings, @listing) == listings.items[@start..@start + @size]
}

spec fn are_members(members: [Member], listings: Rows<u32>, word: Int) -> Bool {
  every later, member in members {
    member.is_for(listings, word)
      and every earlier in 0..later { members[earlier].listing < member.listing }
  }
}

spec fn has_row(members: [Member], stand_ins: StandIns, part: Rows<u32>, word: Int) -> Bool {
  every listing in words_in(part, word) {
    not stand_ins.is_own(listing) or any member in members { member.listing == listing }
  }
}

spec fn Round.is_valid(self, listings: Rows<u32>) -> Bool {
  are_ranked(listings) and are_members(@members, listings, @word)
}

// A listing's position among the members, or -1.
spec fn Round.place(self, listing: u32) -> Int {
  opaque

  claim -1 <= result < @members.size and (result < 0 or @members[result].listing == listing)

  @members.find_where(member => member.listing == listing) else -1
}

proof fn members_are_placed(round: Round, listings: Rows<u32>, a: Size, b: Size) {
  require round.is_valid(listings), a < round.members.size, b < round.members.size
  claim round.place(round.members[a].listing) == a
    and round.members[a].has_word(listings, round.word)
  claim round.place(round.members[b].listing) == b
    and round.members[b].has_word(listings, round.word)
}

spec fn Round.owns(self, listings: Rows<u32>, pair: Pair) -> Bool {
  0 <= @place(pair.first) < @place(pair.second)
    and owner(listings, pair.first, pair.second) == @word
}

// Whether `found` has gained the candidates among the first `count` members.
spec fn Round.has_paired(
  self,
  found: [Pair],
  before: [Pair],
  listings: Rows<u32>,
  count: Int,
) -> Bool {
  every pair: Pair {
    is_fair_count(
      found.count_of(pair) - before.count_of(pair),
      @owns(listings, pair) and @place(pair.second) < count and pair.second >= @from,
      listings,
      pair,
      @threshold,
    )
  }
}

// Whether it has gained them as far as the pair of members `first` and `second`, in that order.
spec fn Round.has_paired_up_to(
  self,
  found: [Pair],
  before: [Pair],
  listings: Rows<u32>,
  first: Int,
  second: Int,
) -> Bool {
  every pair: Pair {
    is_fair_count(
      found.count_of(pair) - before.count_of(pair),
      @owns(listings, pair)
        and pair.second >= @from
        and (@place(pair.first) < first
          or @place(pair.first) == first and @place(pair.second) < second),
      listings,
      pair,
      @threshold,
    )
  }
}

// Whether it has gained one member's candidates, among the earlier ones that it has met.
spec fn Round.has_met(
  self,
  found: [Pair],
  before: [Pair],
  listings: Rows<u32>,
  number: Int,
  is_met: fn(Int) -> Bool,
) -> Bool {
  every pair: Pair {
    is_fair_count(
      found.count_of(pair) - before.count_of(pair),
      @owns(listings, pair) and @place(pair.second) == number and is_met(@place(pair.first)),
      listings,
      pair,
      @threshold,
    )
  }
}

proof fn word_is_done(
  found: [Pair],
  before: [Pair],
  round: Round,
  index: Index,
  listings: Rows<u32>,
  scope: Scope,
  low: Int,
) {
  spec threshold = round.threshold

  require round.is_valid(listings), round.from == scope.from, low <= round.word
  require index.covers(listings, threshold, scope.to)
  require every member in round.members {
    member.listing < scope.to and scope.stand_ins.is_own(member.listing)
  }

  require every part in index.parts { has_row(round.members, scope.stand_ins, part, round.word) }
  require has_words_pairs(before, listings, threshold, scope, low, round.word)
  require round.has_paired(found, before, listings, round.members.size)

  claim has_words_pairs(found, listings, threshold, scope, low, round.word + 1)

  prove every pair: Pair {
    is_fair_count(
      found.count_of(pair),
      scope.has(pair) and low <= owner(listings, pair.first, pair.second) < round.word + 1,
      listings,
      pair,
      threshold,
    )
  } by {
    if scope.has(pair)
        and is_match(listings, pair.first, pair.second, threshold)
        and owner(listings, pair.first, pair.second) == round.word {
      match_is_posted(index, listings, threshold, scope.to, pair)
    }
  }
}

spec fn posting_count(parts: [Rows<u32>], word: Int) -> Int {
  parts.sum(part => words_in(part, word).size)
}

proof fn postings_are_counted(parts: [Rows<u32>], word: Int, a: u32, b: u32) {
  require a != b
  claim posting_count(parts, word)
    >= Int(any part in parts { words_in(part, word).has(a) })
      + Int(any part in parts { words_in(part, word).has(b) })

  if parts.size > 0 { postings_are_counted(parts[..parts.size - 1], word, a, b) }
}

// No match belongs to a word that has fewer than two listings.
proof fn lone_word_is_done(
  found: [Pair],
  index: Index,
  listings: Rows<u32>,
  threshold: Threshold,
  scope: Scope,
  low: Int,
  word: Int,
) {
  require are_ranked(listings),
    index.covers(listings, threshold, scope.to),
    posting_count(index.parts, word) < 2
  require has_words_pairs(found, listings, threshold, scope, low, word)
  claim has_words_pairs(found, listings, threshold, scope, low, word + 1)

  prove every pair: Pair {
    if scope.has(pair) and is_match(listings, pair.first, pair.second, threshold) {
      owner(listings, pair.first, pair.second) != word
    }
  } by {
    match_is_posted(index, listings, threshold, scope.to, pair)
    postings_are_counted(index.parts, word, pair.first, pair.second)
  }
}

proof fn owner_is_first(listings: Rows<u32>, a: Member, b: Member, word: Int) {
  require are_ranked(listings), a.is_for(listings, word), b.is_for(listings, word)
  require owner(listings, a.listing, b.listing) == word

  spec a_words = words_in(listings, a.listing)
  spec b_words = words_in(listings, b.listing)
  claim ascends(a_words)
    and ascends(b_words)
    and a.has_word(listings, word)
    and b.has_word(listings, word)
  claim next_shared(a_words, b_words, 0, 0).0 == a.at
    and next_shared(a_words, b_words, 0, 0).1 == b.at
  claim in_both(listings, a.listing, b.listing)
    == 1 + shared_from(a_words, b_words, a.at + 1, b.at + 1)

  next_shared_skips_none(a_words, b_words, 0, 0)
  merge_steps(a_words, b_words, a.at, b.at)
}

// Whether two members are a match that this round has to find.
spec fn Round.wants(self, listings: Rows<u32>, earlier: Int, later: Int) -> Bool {
  0 <= earlier < later < @members.size
    and is_match(listings, @members[earlier].listing, @members[later].listing, @threshold)
    and owner(listings, @members[earlier].listing, @members[later].listing) == @word
}

spec fn Round.is_use_at(self, listings: Rows<u32>, use: Use, at: Int) -> Bool {
  use.member < @members.size
    and 0 <= at <= @members[use.member].size
    and use.reach == @members[use.member].size - at + 1
    and use.word == word_at(listings, @members[use.member].listing, at)
}

spec fn Round.position_of(self, use: Use) -> Int {
  if use.member < @members.size { @members[use.member].size + 1 - use.reach } else { 0 }
}

// Each use is a real one, by an earlier member or by this one before position `end`.
spec fn Round.has_only_uses(self, uses: [Use], listings: Rows<u32>, number: Int, end: Int) -> Bool {
  opaque

  every use in uses {
    @is_use_at(listings, use, @position_of(use))
      and (use.member < number or use.member == number and @position_of(use) < end)
  }
}

spec fn Round.has_uses_of(self, uses: [Use], listings: Rows<u32>, number: Int, end: Int) -> Bool {
  opaque

  0 <= number < @members.size and every at in @members[number].at + 1..end {
    any use in uses {
      use.member == number and use.word == word_at(listings, @members[number].listing, at)
    }
  }
}

spec fn Round.has_all_uses(self, uses: [Use], listings: Rows<u32>, count: Int) -> Bool {
  count <= @members.size and every number in 0..count {
    @has_uses_of(
      uses,
      listings,
      number,
      max(rare_count(@members[number].size, @threshold), @members[number].at) + 1,
    )
  }
}

// A member has met each match whose second shared word it has before position `end`.
spec fn Round.has_met_matches(
  self,
  last_met: [u32],
  listings: Rows<u32>,
  number: Int,
  end: Int,
) -> Bool {
  opaque

  every earlier, met in last_met {
    not @wants(listings, earlier, number)
      or met == number
      or second_shared(listings, @members[earlier].listing, @members[number].listing).1 >= end
  }
}

// If a match is first met by this use, the two uses' reaches leave room for it.
spec fn Round.reach_far_enough(
  self,
  uses: [Use],
  last_met: [u32],
  listings: Rows<u32>,
  use: Use,
) -> Bool {
  every earlier in uses {
    earlier.word != use.word
      or earlier.member < use.member
        and (not @wants(listings, earlier.member, use.member)
          or last_met.get(earlier.member) == use.member
          or min(use.reach, earlier.reach)
            >= in_both(listings, @members[earlier.member].listing, @members[use.member].listing))
  }
}

proof fn uses_reach_far_enough(
  round: Round,
  listings: Rows<u32>,
  uses: [Use],
  last_met: [u32],
  use: Use,
  at: Int,
) {
  require round.is_valid(listings),
    round.is_use_at(listings, use, at),
    last_met.size == round.members.size
  require round.has_only_uses(uses, listings, use.member, at)
  require round.has_met_matches(last_met, listings, use.member, at)
  claim round.reach_far_enough(uses, last_met, listings, use)

  spec second = round.members[use.member].listing

  prove every earlier in uses {
    if earlier.word == use.word
        and round.wants(listings, earlier.member, use.member)
        and last_met[earlier.member] != use.member {
      min(use.reach, earlier.reach)
        >= in_both(listings, round.members[earlier.member].listing, second)
    }
  } by {
    spec first = round.members[earlier.member].listing
    match_meets_early(listings, first, second, round.threshold)
  }
}

spec fn are_met(uses: [Use], last_met: [u32], use: Use, from: Size) -> Bool {
  every at in from..uses.size {
    uses[at].word != use.word or last_met.get(uses[at].member) == use.member
  }
}

spec fn only_meets(last_met: [u32], before: [u32], number: u32) -> Bool {
  last_met.size == before.size and every at, met in last_met { met == number or met == before[at] }
}

proof fn matches_are_met(
  round: Round,
  listings: Rows<u32>,
  uses: [Use],
  before: [u32],
  last_met: [u32],
  use: Use,
  at: Int,
) {
  require round.is_valid(listings), round.is_use_at(listings, use, at)
  require round.has_all_uses(uses, listings, use.member),
    round.has_met_matches(before, listings, use.member, at)
  require are_met(uses, last_met, use, 0), only_meets(last_met, before, use.member)
  claim round.has_met_matches(last_met, listings, use.member, at + 1)

  spec member = round.members[use.member]
  prove every earlier, met in last_met {
    if round.wants(listings, earlier, use.member)
        and second_shared(listings, round.members[earlier].listing, member.listing).1 == at {
      met == use.member
    }
  } by {
    spec other = round.members[earlier]
    match_meets_early(listings, other.listing, member.listing, round.threshold)
  }
}

// A match's second shared word is among those that its later member looks up.
proof fn second_is_looked_up(round: Round, listings: Rows<u32>, number: Size) {
  require round.is_valid(listings), number < round.members.size

  spec member = round.members[number]
  claim every earlier, other in round.members {
    if round.wants(listings, earlier, number) {
      member.at
        < second_shared(listings, other.listing, member.listing).1
        <= rare_count(member.size, round.threshold)
    }
  } by {
    match_meets_early(listings, other.listing, member.listing, round.threshold)
  }
}
