import ./samples { bits_in }

test "each pair gets a question with its own overlap" (sets: List<u32>, picks: List<(u8, u8)>) {
  // Some sets are repeated, and some differ only in their last word.
  all_sets = [u32(1)] + sets + sets + sets.map(bits => bits ^ (1 << 31))
  listings = Rows.of(all_sets.map(bits => bits_in(bits)))
  spellings = Rows.of(List.filled_by(32, word => copy "w{word}".bytes))
  pairs =
    picks.map(((a, b)) => Pair { first: u32(a % all_sets.size), second: u32(b % all_sets.size) })
  batch = Batch.of(listings, spellings, pairs)
  for at, pair in pairs {
    (a, b) = (all_sets[pair.first], all_sets[pair.second])
    expect batch.overlaps[batch.question_of[at]]
      == Overlap { a_size: a.count_ones(), b_size: b.count_ones(), in_both: (a & b).count_ones() }
  }
}
