// The new search. Python normalizes and scores as before, but only the candidates.
import io
import ./candidates { Crowded, Pair, Scope, find_candidates }
import ./catalog { Catalog }
import ./known_code { is_scorer_known }
import ./memory
import ./normalizing
import ./rarity { RankedWords }
import ./scoring { check_every_pair, score_candidates }
import ./similarity { Match, Threshold, are_similar }

// A low threshold can leave far more candidates than matches. Past this many in one task, they're
// found and scored for a part of the catalog at a time, to save memory.
const max_candidates_in_task = 1 << 20

pub data Search {
  words: RankedWords,          // What the normalizer made of each description.
  matches: List<List<Match>>,  // In batches, and in no useful order.
  comparisons: Size,           // How many pairs were scored.
}

// Call this inside `python.with_workers`.
pub fn find_matches(
  catalog: Catalog,
  threshold: Threshold,
  max_in_task: Size = max_candidates_in_task,
) -> Search {
  // The matches are just the pairs above the threshold, each once.
  tested claim if succeeds { has_just_similar_pairs(result, threshold) }

  words = normalizing.normalize(catalog)
  memory.release_freed()
  var matches = List<List<Match>>(), comparisons = 0
  for_each_wave(words, threshold, max_in_task, found => {
    comparisons += found.sum(pairs => pairs.size)
    matches.append(score_candidates(words.listings, words.spellings, found, threshold))
  })

  // An edited scorer might match a pair that the bounds have skipped.
  if not is_scorer_known() {
    io.print_error("duplicates: the Python scorer has been edited, so every pair has to be scored")
    check_every_pair(words.listings, words.spellings, threshold)
    comparisons = catalog.count() * (catalog.count() - 1) / 2
  }

  Search { words, matches, comparisons }
}

spec fn has_just_similar_pairs(found: Search, threshold: Threshold) -> Bool {
  listings = found.words.listings.lists()
  pairs = found.matches.flatten().map(pair => (Int(pair.first), Int(pair.second)))
  expected = range_list(0, listings.size).flat_map(first => {
    range_list(first + 1, listings.size)
      .filter(second => are_similar(listings[first], listings[second], threshold))
      .map(second => (first, second))
  })

  pairs.sorted() == expected
}

// Passes on all the candidates, in as few waves as fit in memory. Usually there's just one.
fn for_each_wave<E>(
  words: RankedWords,
  threshold: Threshold,
  max_in_task: Size,
  handle: fn(take List<List<Pair>>) fails E,
) {
  count = words.listings.count()
  var from: Size = 0, width = count
  while from < count {
    scope = Scope { from, to: min(from + width, count) }
    limit = if scope.to - from > 1 { max_in_task } else { Size.largest() }
    found = find_candidates(
      words.listings,
      words.spellings.count(),
      threshold,
      scope,
      limit,
    ) catch Crowded {} {
      width = (scope.to - from) / 2
      continue
    }

    handle(found)
    (from, width) = (scope.to, width + width / 2 + 1)
  }
}
