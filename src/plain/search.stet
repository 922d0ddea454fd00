// The new search. Python normalizes and scores as before, but only the index's candidates.
import ./old_module { Normalized, Words }
import ./rarity
import ../similarity { Match, Threshold, are_similar, is_ascending, shared }
import ./word_index { WordIndex }

pub data Search {
  words: List<Words>,    // What the normalizer made of each description.
  matches: List<Match>,  // In the old search's order.
  comparisons: Size,     // How many pairs were scored.
}

// Python's score for this pair isn't the one that the bounds rest on, so matches could be lost.
pub data ScorerChanged { first: Size, second: Size }

spec fn has_pair(matches: [Match], first: Int, second: Int) -> Bool {
  any pair in matches { pair.first == first and pair.second == second }
}

pub fn find_matches(descriptions: [Text], threshold: Threshold) -> Search {
  claim if succeeds { result.words.size == descriptions.size }

  // No match is lost.
  claim if succeeds {
    every second in 0..descriptions.size {
      every first in 0..second {
        if are_similar(result.words[first], result.words[second], threshold) {
          has_pair(result.matches, first, second)
        }
      }
    }
  }

  // None is added, or given twice.
  claim if succeeds {
    every pair in result.matches {
      pair.first < pair.second < descriptions.size
        and are_similar(result.words[pair.first], result.words[pair.second], threshold)
    }
  }

  claim if succeeds {
    result.matches.all_distinct(pair => (pair.first, pair.second))
  }

  normalized = Normalized.of(descriptions)
  words = normalized.words()
  if words.size != descriptions.size { panic("the glue normalizes each description") }

  ranked = rarity.rank_words(words)
  var index = WordIndex.new(threshold), matches = List<Match>(), comparisons = 0
  for second, ranks in ranked {
    invariant index.threshold == threshold and index.listings == ranked[..second]
    invariant every later in 0..second {
      every first in 0..later {
        if are_similar(ranked[first], ranked[later], threshold) { has_pair(matches, first, later) }
      }
    }

    invariant every pair in matches {
      pair.first < pair.second < second
        and are_similar(ranked[pair.first], ranked[pair.second], threshold)
    }

    candidates = index.candidates(ranks)
    comparisons += candidates.size
    matches.append(score_candidates(normalized, ranked, second, candidates, threshold))
    index.add(ranks)
  }

  matches.sort_by(pair => (pair.first, pair.second))
  Search { words, matches, comparisons }
}

// Has Python score a listing against its candidates, and returns those above the threshold.
fn score_candidates(
  normalized: Normalized,
  ranked: [List<Size>],
  second: Size,
  candidates: [Size],
  threshold: Threshold,
) -> List<Match> {
  proved require every ranks in ranked { is_ascending(ranks) }
  proved require second < ranked.size,
    is_ascending(candidates),
    every first in candidates { first < second }
  claim if succeeds {
    every first in candidates {
      if are_similar(ranked[first], ranked[second], threshold) { has_pair(result, first, second) }
    }
  }

  claim if succeeds {
    every pair in result {
      pair.first < pair.second == second
        and are_similar(ranked[pair.first], ranked[second], threshold)
    }
  }

  claim if succeeds { result.all_distinct(pair => pair.first) }

  var matches = List<Match>()
  if candidates.is_empty() { return matches }

  scores = normalized.scores(second, candidates)
  for at, first in candidates {
    invariant every pair in matches { candidates[..at].has(pair.first) }

    score = scores[at]
    is_match = score > similarity.as_float(threshold)
    if not is_expected(score, is_match, ranked[first], ranked[second], threshold) {
      fail ScorerChanged { first, second }
    }

    if is_match {
      matches.push(Match { first: u32(first), second: u32(second), score })
    }
  }

  matches
}

// The bounds are only safe for one way of scoring, and anyone can edit the Python. So each of its
// scores is held to that way, and its verdict to exact arithmetic.
fn is_expected(score: F64, is_match: Bool, a: [Size], b: [Size], threshold: Threshold) -> Bool {
  proved require is_ascending(a), is_ascending(b)
  claim if result { is_match == are_similar(a, b, threshold) }

  in_both = similarity.count_shared(a, b)
  score == F64(in_both) / F64(a.size + b.size - in_both)
    and is_match == similarity.is_enough(in_both, a.size, b.size, threshold)
}
