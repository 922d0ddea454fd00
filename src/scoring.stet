// Has Python score the candidates. That takes most of a run's time, so they go in batches, to
// several processes at once.
import tasks
import ./batch { Batch, Overlap }
import ./candidates { Pair }
import ./python { Python }
import ./rows { Rows }
import ./similarity { Match, Threshold }

// Python's score for this pair isn't the one that the bounds rest on, so matches could be lost.
pub data ScorerChanged { first: Size, second: Size }

// A batch of about this size stays in the processor's cache.
const pairs_in_batch = 4096

// Returns the candidates that score above the threshold, in no useful order. `listings` has each
// listing's words, as positions in `spellings`.
pub fn score_candidates(
  listings: Rows<u32>,
  spellings: Rows<u8>,
  take candidates: List<List<Pair>>,
  threshold: Threshold,
) -> List<Match> {
  clusters = cluster(listings.count(), candidates)
  var batches = List<[Pair]>()
  for at in 0..clusters.count() {
    batches.append(clusters.row(at).chunks(4 * pairs_in_batch).list())
  }

  verdicts = tasks.map(batches, max_tasks: python.calls_at_once(), pairs => {
    score_batch(listings, spellings, pairs, threshold)
  })

  // The earliest is reported, so that the message doesn't depend on the batches.
  if verdicts.filter_map(verdict => verdict.unexpected).min() is some((second, first)) {
    fail ScorerChanged { first, second }
  }

  var matches = List<Match>()
  for verdict in take verdicts { matches.append(verdict.matches) }
  matches
}

// Deals out the pairs to batches, so that those of one product mostly stay together.
fn cluster(listing_count: Size, take candidates: List<List<Pair>>) -> Rows<Pair> {
  // A listing follows its earliest candidate, and whichever listing that one follows.
  var leaders = List.filled_by(listing_count, listing => u32(listing))
  for pairs in candidates {
    for pair in pairs { leaders[pair.second] = min(leaders[pair.second], pair.first) }
  }

  batch_count = candidates.sum(pairs => pairs.size) / pairs_in_batch + 1
  var batch_of = leaders
  for listing in 0..listing_count {
    leader = batch_of[listing]
    batch_of[listing] = if leader == listing {
      u32(listing % batch_count)
    } else {
      batch_of[leader]
    }
  }

  Rows.gather(batch_count, Pair { first: 0, second: 0 }, add => {
    for pairs in candidates {
      for pair in pairs { add(batch_of[pair.second], pair) }
    }
  })
}

// `unexpected` is the earliest pair whose score was wrong, with its second listing first.
data Verdict { matches: List<Match> = [], unexpected: (u32, u32)? = none }

fn score_batch(
  listings: Rows<u32>,
  spellings: Rows<u8>,
  pairs: [Pair],
  threshold: Threshold,
) -> Verdict {
  Batch { message, question_of, overlaps } = take Batch.of(listings, spellings, pairs)
  :ok(scores) = Python.score(message) else panic("Python answers")
  if scores.size != overlaps.size { panic("Python scores each pair") }

  var verdict = Verdict {}
  for at, pair in pairs {
    score = scores[question_of[at]]
    is_match = score > similarity.as_float(threshold)
    if not is_expected(score, is_match, overlaps[question_of[at]], threshold) {
      order = (pair.second, pair.first)
      verdict.unexpected = min(verdict.unexpected else order, order)
    }

    if is_match {
      verdict.matches.push(Match { first: pair.first, second: pair.second, score })
    }
  }

  verdict
}

// The bounds are only safe for one way of scoring, and anyone can edit the Python. So each of its
// scores is held to that way, and its verdict to exact arithmetic.
fn is_expected(score: F64, is_match: Bool, overlap: Overlap, threshold: Threshold) -> Bool {
  Overlap { a_size, b_size, in_both } = overlap
  score == F64(in_both) / F64(a_size + b_size - in_both)
    and is_match == similarity.is_enough(in_both, a_size, b_size, threshold)
}
