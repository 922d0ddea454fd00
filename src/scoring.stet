// Has Python score the candidates. That takes most of a run's time, so they go in batches, to
// several processes at once.
part proofs/scoring

import parallel
import tasks
import ./batch { Batch, Overlap }
import ./candidates { Pair, times_in }
import ./memory
import ./python
import ./rows { Dealer, Rows }
import ./search_rules { are_ranked, is_match }
import ./similarity { Match, Threshold }

// Python's score for this pair isn't the one that the bounds rest on, so matches could be lost.
pub data ScorerChanged { first: Size, second: Size }

// A batch of about this size stays in the processor's cache.
pub const pairs_in_batch = 4096

// Python has to build each set that's in a batch. So where many listings are all paired with each
// other, a batch has this many of them with a few others, and not a few with all the others.
const followers_in_row = 64

// This only divides the work between cores.
const part_count = 4

spec fn times_among(matches: [Match], pair: Pair) -> Int {
  matches.count(found => found.first == pair.first and found.second == pair.second)
}

pub spec fn times_matched(batches: [List<Match>], pair: Pair) -> Int {
  batches.sum(matches => times_among(matches, pair))
}

// Returns the candidates that score above the threshold, as a list from each batch. `listings` has
// each listing's words, as positions in `spellings`.
pub fn score_candidates(
  listings: Rows<u32>,
  spellings: Rows<u8>,
  take candidates: List<List<Pair>>,
  threshold: Threshold,
) -> List<List<Match>> {
  proved require are_ranked(listings)
  claim if succeeds {
    every pair: Pair {
      times_matched(result, pair)
        == if is_match(listings, pair.first, pair.second, threshold) {
          times_in(candidates, pair)
        } else {
          0
        }
    }
  }

  parts = cluster(listings.count(), candidates)
  memory.release_freed()
  verdicts = score_batches(listings, spellings, parts, threshold)
  check_verdicts(verdicts)

  var matches = List<List<Match>>()
  spec all = verdicts
  for at, verdict in take verdicts {
    invariant every pair: Pair {
      times_matched(matches, pair) == times_in_verdicts(all[..at], pair)
    }

    matches.push(verdict.matches)
  }

  matches
}

// The earliest wrong score is reported, so that the message doesn't depend on the batches.
fn check_verdicts(verdicts: [Verdict]) {
  if verdicts.filter_map(verdict => verdict.unexpected).min() is some((second, first)) {
    fail ScorerChanged { first, second }
  }
}

// Fails unless Python gives these pairs the scores that the bounds rest on.
pub fn check_pairs(listings: Rows<u32>, spellings: Rows<u8>, pairs: [Pair], threshold: Threshold) {
  proved require are_ranked(listings)

  check_verdicts(
    tasks.map(pairs.chunks(pairs_in_batch).list(), max_tasks: python.calls_at_once(), batch => {
      score_batch(listings, spellings, batch, threshold)
    })
  )
}

// Deals out the pairs to rows of about a batch, so that those of one product mostly stay together.
// Each part has some of the pairs of every row.
fn cluster(listing_count: Size, take candidates: List<List<Pair>>) -> List<Rows<Pair>> {
  claim every pair: Pair { times_in_parts(result, pair) == times_in(candidates, pair) }
  claim result.size > 0 and every part in result { part.count() == result[0].count() }

  row_count = candidates.sum(pairs => pairs.size) / pairs_in_batch + 1
  row_of = choose_rows(listing_count, candidates, row_count)
  parts = parallel.filled_by(part_count, part => deal_part(candidates, part, row_of, row_count))
  prove every pair: Pair { times_in_parts(parts, pair) == times_in(candidates, pair) } by {
    prove every at, part in parts {
      times_in(part.all(), pair) == times_in_share(candidates, at, pair)
    }

    shares_add_up(candidates, pair)
  }

  parts
}

// Returns the row for the pairs that end in each listing. That only matters for speed.
fn choose_rows(listing_count: Size, candidates: [List<Pair>], row_count: Size) -> List<u32> {
  // A listing follows its earliest candidate, and whichever listing that one follows.
  var leaders = List.filled_by(listing_count, listing => u32(listing))
  for pairs in candidates {
    for pair in pairs { leaders[pair.second] = min(leaders[pair.second], pair.first) }
  }

  var row_of = leaders, followers = List.filled(listing_count, u32(0)), next_row: u32 = 0
  for listing in 0..listing_count {
    leader = row_of[listing]
    if leader == listing {
      row_of[listing] = next_row
    } else {
      row_of[listing] = u32((row_of[leader] + followers[leader] / followers_in_row) % row_count)
      followers[leader] += 1
    }

    next_row = if next_row + 1 == row_count { 0 } else { next_row + 1 }
  }

  row_of
}

fn deal_part(candidates: [List<Pair>], part: Size, row_of: [u32], row_count: Size) -> Rows<Pair> {
  claim result.count() == row_count
  claim every pair: Pair {
    times_in(result.all(), pair) == times_in_share(candidates, part, pair)
  }

  var sizes = List<Size>.filled(row_count, 0)
  for at in part..candidates.size by part_count {
    for pair in candidates[at] { sizes[row_of[pair.second]] += 1 }
  }

  var dealer = Dealer.new(sizes, Pair { first: 0, second: 0 })
  for at, pairs in candidates {
    invariant every pair: Pair {
      times_in(dealer.dealt(), pair) == times_in_share(candidates[..at], part, pair)
    }

    if at % part_count == part { deal_pairs(edit dealer, pairs, row_of) }
  }

  dealer.finish()
}

fn deal_pairs(edit dealer: Dealer<Pair>, pairs: [Pair], row_of: [u32]) {
  spec before = (old dealer).dealt()
  claim dealer.dealt().size == before.size
  claim every pair: Pair {
    times_in(dealer.dealt(), pair) == times_in(before, pair) + pairs.count_of(pair)
  }

  for next in pairs { dealer.deal(row_of[next.second], next) }
}

fn score_batches(
  listings: Rows<u32>,
  spellings: Rows<u8>,
  take parts: List<Rows<Pair>>,
  threshold: Threshold,
) -> List<Verdict> {
  proved require are_ranked(listings)
  proved require parts.size > 0, every part in parts { part.count() == parts[0].count() }
  claim if succeeds {
    every pair: Pair {
      times_in_verdicts(result, pair)
        == if is_match(listings, pair.first, pair.second, threshold) {
          times_in_parts(parts, pair)
        } else {
          0
        }
    }
  }

  batches = cut_batches(parts, parts[0].count())
  verdicts = tasks.map(batches, max_tasks: python.calls_at_once(), slices => {
    score_batch(listings, spellings, joined(slices), threshold)
  })

  prove every pair: Pair {
    times_in_verdicts(verdicts, pair)
      == if is_match(listings, pair.first, pair.second, threshold) {
        times_in_batches(batches, pair)
      } else {
        0
      }
  } by {
    verdicts_add_up(verdicts, batches, pair, is_match(listings, pair.first, pair.second, threshold))
  }

  verdicts
}

// A row is a batch, unless so many listings are alike that it's far too large.
fn cut_batches(parts: [Rows<Pair>], row_count: Size) -> List<List<[Pair]>> {
  proved require every part in parts { part.count() == row_count }
  claim every pair: Pair {
    times_in_batches(result, pair) == times_in_parts(parts, pair)
  }

  var batches = List<List<[Pair]>>()
  for row in 0..row_count {
    invariant every pair: Pair {
      times_in_batches(batches, pair) == times_before_row(parts, row, pair)
    }

    var room = 0
    for at, part in parts {
      invariant every pair: Pair {
        times_in_batches(batches, pair)
          == times_before_row(parts, row, pair) + times_in_row(parts[..at], row, pair)
      }

      spec before = batches
      pairs = part.row(row)
      var from: Size = 0
      while from < pairs.size {
        invariant from <= pairs.size and every pair: Pair {
          times_in_batches(batches, pair)
            == times_in_batches(before, pair) + pairs[..from].count_of(pair)
        }

        slice = pairs[from..min(from + 2 * pairs_in_batch, pairs.size)]
        prove pairs[..from + slice.size] == pairs[..from] + slice
        if slice.size > room {
          batches.push([])
          room = 2 * pairs_in_batch
        }

        batches[batches.size - 1].push(slice)
        room -= slice.size
        from += slice.size
      }
    }

    prove every pair: Pair {
      times_in_batches(batches, pair) == times_before_row(parts, row + 1, pair)
    } by {
      rows_add_up(parts, row, pair)
    }
  }

  batches
}

fn joined(slices: [[Pair]]) -> List<Pair> {
  claim every pair: Pair { result.count_of(pair) == times_in(slices, pair) }

  var pairs = List<Pair>()
  for slice in slices { pairs.extend(slice) }

  pairs
}

// `unexpected` is the earliest pair whose score was wrong, with its second listing first.
data Verdict { matches: List<Match> = [], unexpected: (u32, u32)? = none }

fn score_batch(
  listings: Rows<u32>,
  spellings: Rows<u8>,
  pairs: [Pair],
  threshold: Threshold,
) -> Verdict {
  proved require are_ranked(listings)
  claim if succeeds {
    every pair: Pair {
      times_among(result.matches, pair)
        == if is_match(listings, pair.first, pair.second, threshold) {
          pairs.count_of(pair)
        } else {
          0
        }
    }
  }

  Batch { message, question_of, overlaps } = take Batch.of(listings, spellings, pairs)
  scores = python.score(message)
  if scores.size != overlaps.size { panic("Python scores each pair") }

  var verdict = Verdict {}
  for at, pair in pairs {
    invariant every other: Pair {
      times_among(verdict.matches, other)
        == if is_match(listings, other.first, other.second, threshold) {
          pairs[..at].count_of(other)
        } else {
          0
        }
    }

    (score, overlap) = (scores[question_of[at]], overlaps[question_of[at]])
    is_above = similarity.is_enough(overlap.in_both, overlap.a_size, overlap.b_size, threshold)
    prove is_above == is_match(listings, pair.first, pair.second, threshold)
    if not is_expected(score, is_above, overlap, threshold) {
      order = (pair.second, pair.first)
      verdict.unexpected = min(verdict.unexpected else order, order)
    }

    if is_above {
      verdict.matches.push(Match { first: pair.first, second: pair.second, score })
    }
  }

  verdict.matches.shrink_to_fit()
  verdict
}

// The bounds are only safe for one way of scoring, and anyone can edit the Python. So each of its
// scores is held to that way, and the old search's verdict on it to exact arithmetic.
fn is_expected(score: F64, is_above: Bool, overlap: Overlap, threshold: Threshold) -> Bool {
  Overlap { a_size, b_size, in_both } = overlap
  share = if in_both == 0 { 0.0 } else { F64(in_both) / F64(a_size + b_size - in_both) }
  score == share and is_above == (score > similarity.as_float(threshold))
}
