// The new search. Python normalizes and scores as before, but only the candidates.
import ./candidates { Crowded, Pair, Scope, find_candidates }
import ./catalog { Catalog }
import ./normalizing
import ./rarity { RankedWords }
import ./scoring { score_candidates }
import ./similarity { Match, Threshold }

// A low threshold can leave far more candidates than matches. Past this many in one task, they're
// found and scored for a part of the catalog at a time, to save memory.
const max_candidates_in_task = 1 << 20

pub data Search {
  words: RankedWords,          // What the normalizer made of each description.
  matches: List<List<Match>>,  // In batches, and in no useful order.
  comparisons: Size,           // How many pairs were scored.
}

// Call this inside `python.with_workers`.
pub fn find_matches(
  catalog: Catalog,
  threshold: Threshold,
  max_in_task: Size = max_candidates_in_task,
) -> Search {
  words = normalizing.normalize(catalog)
  var matches = List<List<Match>>(), comparisons = 0
  for_each_wave(words, threshold, max_in_task, found => {
    comparisons += found.sum(pairs => pairs.size)
    matches.append(score_candidates(words.listings, words.spellings, found, threshold))
  })

  Search { words, matches, comparisons }
}

// Passes on all the candidates, in as few waves as fit in memory. Usually there's just one.
fn for_each_wave<E>(
  words: RankedWords,
  threshold: Threshold,
  max_in_task: Size,
  handle: fn(take List<List<Pair>>) fails E,
) {
  count = words.listings.count()
  var from: Size = 0, width = count
  while from < count {
    scope = Scope { from, to: min(from + width, count) }
    limit = if scope.to - from > 1 { max_in_task } else { Size.largest() }
    found = find_candidates(words, threshold, scope, limit) catch Crowded {} {
      width = (scope.to - from) / 2
      continue
    }

    handle(found)
    (from, width) = (scope.to, width + width / 2 + 1)
  }
}
