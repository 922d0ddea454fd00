// Why no pair is lost or repeated on its way through the parts, rows and batches.
part of scoring

spec fn times_in_parts(parts: [Rows<Pair>], pair: Pair) -> Int {
  parts.sum(part => times_in(part.all(), pair))
}

spec fn times_in_batches(batches: [List<[Pair]>], pair: Pair) -> Int {
  batches.sum(slices => times_in(slices, pair))
}

spec fn times_in_verdicts(verdicts: [Verdict], pair: Pair) -> Int {
  verdicts.sum(verdict => times_among(verdict.matches, pair))
}

// How often a pair is in the lists that go to one part.
spec fn times_in_share(candidates: [List<Pair>], part: Int, pair: Pair) -> Int {
  last = candidates.last() else return 0
  earlier = candidates[..candidates.size - 1]
  times_in_share(earlier, part, pair)
    + if earlier.size % part_count == part { last.count_of(pair) } else { 0 }
}

spec fn times_in_shares(candidates: [List<Pair>], count: Int, pair: Pair) -> Int {
  if count <= 0 {
    0
  } else {
    times_in_shares(candidates, count - 1, pair) + times_in_share(candidates, count - 1, pair)
  }
}

proof fn shares_add_up(candidates: [List<Pair>], pair: Pair) {
  claim times_in_shares(candidates, part_count, pair) == times_in(candidates, pair)

  if candidates.size > 0 { shares_add_up(candidates[..candidates.size - 1], pair) }
}

spec fn times_before_row(parts: [Rows<Pair>], row: Int, pair: Pair) -> Int {
  parts.sum(part => if 0 <= row <= part.all().size { times_in(part.all()[..row], pair) } else { 0 })
}

spec fn times_in_row(parts: [Rows<Pair>], row: Int, pair: Pair) -> Int {
  parts.sum(part => if 0 <= row < part.all().size { part.all()[row].count_of(pair) } else { 0 })
}

proof fn rows_add_up(parts: [Rows<Pair>], row: Size, pair: Pair) {
  require every part in parts { row < part.all().size }
  claim times_before_row(parts, row + 1, pair)
    == times_before_row(parts, row, pair) + times_in_row(parts, row, pair)

  if parts.last() is some(last) { rows_add_up(parts[..parts.size - 1], row, pair) }
}

proof fn verdicts_add_up(verdicts: [Verdict], batches: [List<[Pair]>], pair: Pair, is_kept: Bool) {
  require verdicts.size == batches.size
  require every at, verdict in verdicts {
    times_among(verdict.matches, pair) == if is_kept { times_in(batches[at], pair) } else { 0 }
  }

  claim times_in_verdicts(verdicts, pair)
    == if is_kept { times_in_batches(batches, pair) } else { 0 }

  if verdicts.size > 0 {
    verdicts_add_up(verdicts[..verdicts.size - 1], batches[..batches.size - 1], pair, is_kept)
  }
}
