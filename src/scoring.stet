// Has Python score the candidates. That takes most of a run's time, so they go in batches, to
// several processes at once.
import parallel
import tasks
import ./batch { Batch, Overlap }
import ./candidates { Pair }
import ./memory
import ./python { Python }
import ./rows { Dealer, Rows }
import ./search_rules { are_ranked }
import ./similarity { Match, Threshold }

// Python's score for this pair isn't the one that the bounds rest on, so matches could be lost.
pub data ScorerChanged { first: Size, second: Size }

// A batch of about this size stays in the processor's cache.
const pairs_in_batch = 4096

// This only divides the work between cores.
const part_count = 4

// Returns the candidates that score above the threshold, as a list from each batch. `listings` has
// each listing's words, as positions in `spellings`.
pub fn score_candidates(
  listings: Rows<u32>,
  spellings: Rows<u8>,
  take candidates: List<List<Pair>>,
  threshold: Threshold,
) -> List<List<Match>> {
  proved require are_ranked(listings)

  parts = cluster(listings.count(), candidates)
  memory.release_freed()
  verdicts = score_batches(listings, spellings, parts, threshold)

  // The earliest is reported, so that the message doesn't depend on the batches.
  if verdicts.filter_map(verdict => verdict.unexpected).min() is some((second, first)) {
    fail ScorerChanged { first, second }
  }

  var matches = List<List<Match>>()
  for verdict in take verdicts { matches.push(verdict.matches) }
  matches
}

// Fails unless Python gives every pair in the catalog the score that the bounds rest on.
pub fn check_every_pair(listings: Rows<u32>, spellings: Rows<u8>, threshold: Threshold) {
  proved require are_ranked(listings)

  var pairs = List<Pair>()
  for second in 0..listings.count() {
    for first in 0..second { pairs.push(Pair { first: u32(first), second: u32(second) }) }
    if pairs.size >= pairs_in_batch * python.calls_at_once() or second == listings.count() - 1 {
      _ = score_candidates(listings, spellings, [pairs.take()], threshold)
    }
  }
}

// Deals out the pairs to rows of about a batch, so that those of one product mostly stay together.
// Each part has some of the pairs of every row.
fn cluster(listing_count: Size, take candidates: List<List<Pair>>) -> List<Rows<Pair>> {
  // A listing follows its earliest candidate, and whichever listing that one follows.
  var leaders = List.filled_by(listing_count, listing => u32(listing))
  for pairs in candidates {
    for pair in pairs { leaders[pair.second] = min(leaders[pair.second], pair.first) }
  }

  row_count = candidates.sum(pairs => pairs.size) / pairs_in_batch + 1
  var row_of = leaders, next_row: u32 = 0
  for listing in 0..listing_count {
    leader = row_of[listing]
    row_of[listing] = if leader == listing { next_row } else { row_of[leader] }
    next_row = if next_row + 1 == row_count { 0 } else { next_row + 1 }
  }

  parallel.filled_by(part_count, part => {
    var sizes = List<Size>.filled(row_count, 0)
    for at in part..candidates.size by part_count {
      for pair in candidates[at] { sizes[row_of[pair.second]] += 1 }
    }

    var dealer = Dealer.new(sizes, Pair { first: 0, second: 0 })
    for at in part..candidates.size by part_count {
      for pair in candidates[at] { dealer.deal(row_of[pair.second], pair) }
    }

    dealer.finish()
  })
}

fn score_batches(
  listings: Rows<u32>,
  spellings: Rows<u8>,
  take parts: List<Rows<Pair>>,
  threshold: Threshold,
) -> List<Verdict> {
  proved require are_ranked(listings)

  // A row is a batch, unless so many listings are alike that it's far too large.
  var batches = List<List<[Pair]>>()
  for row in 0..parts[0].count() {
    var room = 0
    for part in parts {
      for pairs in part.row(row).chunks(2 * pairs_in_batch) {
        if pairs.size > room {
          batches.push([])
          room = 2 * pairs_in_batch
        }

        batches[batches.size - 1].push(pairs)
        room -= pairs.size
      }
    }
  }

  tasks.map(batches, max_tasks: python.calls_at_once(), slices => {
    score_batch(listings, spellings, slices.flat_map(pairs => copy pairs), threshold)
  })
}

// `unexpected` is the earliest pair whose score was wrong, with its second listing first.
data Verdict { matches: List<Match> = [], unexpected: (u32, u32)? = none }

fn score_batch(
  listings: Rows<u32>,
  spellings: Rows<u8>,
  pairs: [Pair],
  threshold: Threshold,
) -> Verdict {
  proved require are_ranked(listings)

  Batch { message, question_of, overlaps } = take Batch.of(listings, spellings, pairs)
  :ok(scores) = Python.score(message) else panic("Python answers")
  if scores.size != overlaps.size { panic("Python scores each pair") }

  var verdict = Verdict {}
  for at, pair in pairs {
    score = scores[question_of[at]]
    is_match = score > similarity.as_float(threshold)
    if not is_expected(score, is_match, overlaps[question_of[at]], threshold) {
      order = (pair.second, pair.first)
      verdict.unexpected = min(verdict.unexpected else order, order)
    }

    if is_match {
      verdict.matches.push(Match { first: pair.first, second: pair.second, score })
    }
  }

  verdict.matches.shrink_to_fit()
  verdict
}

// The bounds are only safe for one way of scoring, and anyone can edit the Python. So each of its
// scores is held to that way, and its verdict to exact arithmetic.
fn is_expected(score: F64, is_match: Bool, overlap: Overlap, threshold: Threshold) -> Bool {
  Overlap { a_size, b_size, in_both } = overlap
  share = if in_both == 0 { 0.0 } else { F64(in_both) / F64(a_size + b_size - in_both) }
  score == share and is_match == similarity.is_enough(in_both, a_size, b_size, threshold)
}
