// The new search. Python normalizes and scores as before, but only the candidates.
import ./candidates { Crowded, Pair, RankedWords, Scope, find_candidates }
import ./old_module { Match, Normalized }
import ./plain/rarity
import ./plain/search as plain_search { Search }
import ./rows { Rows }
import ./scoring { score_candidates }
import ./similarity { Threshold }

// A low threshold can leave far more candidates than matches. Past this many in one task, they're
// found and scored for a part of the catalog at a time, to save memory.
const max_candidates_in_task = 1 << 20

pub fn find_matches(
  descriptions: [Text],
  threshold: Threshold,
  max_in_task: Size = max_candidates_in_task,
) -> Search {
  words = Normalized.of(descriptions).words()
  ranked = rarity.rank_words(words)
  listings = Rows.of(ranked.map(ranks => ranks.map(rank => u32(rank))))
  vocabulary_size = (listings.items.max() else 0) + 1
  var uses = Map<Text, Int>()
  for listing in words {
    for word in listing { uses.increment(word) }
  }

  var spellings = Rows<u8> {}
  for entry in uses.entry_list().sorted_by(entry => entry.value) { spellings.add(entry.key) }

  var matches = List<Match>(), comparisons = 0
  for_each_wave(RankedWords { listings, vocabulary_size }, threshold, max_in_task, found => {
    comparisons += found.sum(pairs => pairs.size)
    matches.append(score_candidates(listings, spellings, found, threshold))
  })

  matches.sort_by(pair => (pair.first, pair.second))
  Search { words, matches, comparisons }
}

// Passes on all the candidates, in as few waves as fit in memory. Usually there's just one.
fn for_each_wave<E>(
  words: RankedWords,
  threshold: Threshold,
  max_in_task: Size,
  handle: fn(take List<List<Pair>>) fails E,
) {
  count = words.listings.count()
  var from: Size = 0, width = count
  while from < count {
    scope = Scope { from, to: min(from + width, count) }
    limit = if scope.to - from > 1 { max_in_task } else { Size.largest() }
    found = find_candidates(words, threshold, scope, limit) catch Crowded {} {
      width = (scope.to - from) / 2
      continue
    }

    handle(found)
    (from, width) = (scope.to, width + width / 2 + 1)
  }
}
