// The new search. Python normalizes and scores as before, but only the candidates. What more is
// done after an edit to the old module is in edits.stet.
part proofs/search

import ./candidates { Crowded, Pair, Scope, find_candidates }
import ./edits
import ./input { Input }
import ./known_code { is_scorer_known }
import ./matches { Matches, is_listed }
import ./memory
import ./normalizing
import ./overlap { merge_steps, shared_from }
import ./rarity { RankedWords, ranks_match_as_words_do }
import ./scoring { check_pairs, score_candidates, times_matched }
import ./search_rules { is_match, words_in }
import ./similarity { Match, Threshold, are_similar, ascends }
import ./stand_ins { StandIns }
import ./variants { Variants, are_variants, find_variants }

// A low threshold can leave far more candidates than matches. Past this many in one task, they're
// found and scored for a part of the catalog at a time, to save memory.
const max_candidates_in_task = 1 << 20

pub data Search {
  words: RankedWords,  // What the normalizer made of each description.
  variants: Variants,
  matches: Matches,
  comparisons: Size,  // How many pairs were scored.
}

// Whether there are words for each of `size` listings, and the matches are exact.
pub spec fn Search.is_exact(self, size: Int, threshold: Threshold) -> Bool {
  @words.listings.count() == size
    and @matches.listing_count() == size
    and are_exact(@matches, @words, threshold)
}

// The matches are just the pairs above the threshold, and those between stand-ins are listed, each
// once.
pub spec fn are_exact(matches: Matches, words: RankedWords, threshold: Threshold) -> Bool {
  opaque

  (every a in 0..matches.listing_count() {
    every b in 0..matches.listing_count() {
      if a != b {
        matches.has(a, b) == are_similar(words.spelled(a), words.spelled(b), threshold)
      }
    }
  })
    and every pair: Pair {
      times_matched(matches.listed, pair) == Int(
        pair.first < pair.second
          and matches.stand_ins.is_own(pair.first)
          and matches.stand_ins.is_own(pair.second)
          and are_similar(words.spelled(pair.first), words.spelled(pair.second), threshold)
      )
    }
}

// Call this inside `python.with_workers`. Unless it `lists_all` the matches, listings that have the
// same words and values share stand-ins, as long as they're sure to share a group.
pub fn find_matches(
  input: Input,
  threshold: Threshold,
  lists_all: Bool,
  max_in_task: Size = max_candidates_in_task,
) -> Search {
  require input.names_only_listings()

  claim if succeeds { result.is_exact(input.catalog.count(), threshold) }
  claim if succeeds { result.matches.stand_ins.keep_apart(input.marks) }
  claim if succeeds {
    result.matches.stand_ins.have_words_of(result.words.listings)
  }

  claim if succeeds and lists_all { result.matches.stand_ins.are_all_own() }

  claim if succeeds {
    are_variants(result.variants, input.glossary, input.catalog, result.words)
      and result.variants.state_same_as(result.matches.stand_ins.of)
  }

  // The words are those that were found for this catalog.
  claim if succeeds {
    any normalizing.normalize(given) returned words {
      identical(given, input.catalog) and identical(words, result.words)
    }
  }

  Input { catalog, confirmed, marks, glossary } = input
  words = normalizing.normalize(catalog)
  variants = find_variants(glossary, catalog, words)
  memory.release_freed()
  (matches, comparisons) = if not is_scorer_known() {
    edits.match_with_edited_scorer(catalog, words, threshold, max_in_task)
  } else if lists_all {
    match_stand_ins(words, StandIns.own(catalog.count()), threshold, max_in_task)
  } else {
    stand_ins = StandIns.choose(words.listings, confirmed, marks, variants)
    match_stand_ins(words, stand_ins, threshold, max_in_task)
  }

  Search { words, variants, matches, comparisons }
}

// Returns the matches, and how many pairs were scored to find them.
pub fn match_stand_ins(
  words: RankedWords,
  take stand_ins: StandIns,
  threshold: Threshold,
  max_in_task: Size,
) -> (Matches, Size) {
  proved require stand_ins.have_words_of(words.listings)
  claim if succeeds {
    identical(result.0.stand_ins, stand_ins) and are_exact(result.0, words, threshold)
  }

  // Python has its say on each repeat, too. It can only agree that it matches, or stop the search.
  repeats = stand_ins.repeats()
  check_pairs(words.listings, words.spellings, repeats, threshold)
  (listed, candidate_count) = score_in_waves(words, stand_ins, threshold, max_in_task)
  proof only_stand_ins_are_listed(listed, words, stand_ins, threshold)
  matches = Matches.of(stand_ins, listed)
  proof search_is_exact(matches, words, threshold)
  (matches, repeats.size + candidate_count)
}

// Finds and scores the candidates, in as few waves as fit in memory. Usually there's just one.
// Returns the matches, and the number of candidates.
fn score_in_waves(
  words: RankedWords,
  stand_ins: StandIns,
  threshold: Threshold,
  max_in_task: Size,
) -> (List<List<Match>>, Size) {
  claim if succeeds {
    has_matches_before(result.0, words, stand_ins, threshold, words.listings.count())
  }

  count = words.listings.count()
  var matches = List<List<Match>>(), comparisons: Size = 0, from: Size = 0, width = count
  while from < count {
    scope = Scope { from, to: min(from + width, count), stand_ins }
    limit = if scope.to - from > 1 { max_in_task } else { Size.largest() }
    found = find_candidates(
      words.listings,
      words.spellings.count(),
      threshold,
      scope,
      limit,
    ) catch Crowded {} {
      width = (scope.to - from) / 2
      continue
    }

    comparisons += found.sum(pairs => pairs.size)
    matches.append(score_candidates(words.listings, words.spellings, found, threshold))
    (from, width) = (scope.to, width + width / 2 + 1)
  }

  (matches, comparisons)
}

spec fn has_matches_before(
  matches: [List<Match>],
  words: RankedWords,
  stand_ins: StandIns,
  threshold: Threshold,
  end: Int,
) -> Bool {
  every pair: Pair {
    times_matched(matches, pair) == Int(
      pair.first < pair.second < end
        and stand_ins.is_own(pair.first)
        and stand_ins.is_own(pair.second)
        and is_match(words.listings, pair.first, pair.second, threshold)
    )
  }
}
