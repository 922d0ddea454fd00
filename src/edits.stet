// The checks that hold an edited old module to its own search. known_code.stet notices an edit, and
// quirks.stet collects what the module is seen to do. The usual module needs none of these.
//
// `check_words` follows an edit to the normalizer.
// - If several processes shared the catalog, a sample has to get the same words again.
// - If the module remembers anything, the whole catalog has to, in one fresh process. That also
//   goes for a small catalog whose normalizer wasn't edited.
//
// `match_with_edited_scorer` follows an edit to the scorer.
// - Every pair has to score its share of words, and Python watches for errors and quirks.
// - If the module has any quirk, the old search has to find the same matches, in one fresh process.
//
// In every run, jobs.py checks the types of the words, and scoring.stet checks each score.
import io
import ./candidates { Pair }
import ./catalog { Catalog }
import ./matches { Matches }
import ./python { Python, Refusal }
import ./quirks { Quirks }
import ./rarity { RankedWords }
import ./rows { Rows }
import ./scoring { ScorerChanged, score_candidates }
import ./search { are_exact, match_stand_ins }
import ./search_rules { are_ranked }
import ./similarity { Match, Threshold }
import ./spot_check { find_other_words, sample_of }
import ./stand_ins { StandIns }
import ./worker { Job }

// The old search normalizes the whole catalog in order, in one process. Fails if an edited
// normalizer is found to give other words that way, as one that numbers the words it meets would.
// The catalog `is_shared` if several processes may have normalized it.
pub fn check_words(catalog: Catalog, ranked: RankedWords, is_shared: Bool) {
  differs = if Quirks.has(:remembers) {
    all = every_listing(catalog)
    find_other_words(ranked, all, python.normalize_afresh(catalog.descriptions(all)))
  } else if is_shared {
    // Processes differ in more than what they remember, since each has its own hashes.
    sample = sample_of(catalog.count())
    find_other_words(ranked, sample, python.normalize(catalog.descriptions(sample)))
  } else {
    none
  }

  if differs is some(listing) {
    id = catalog.listing(listing).id
    fail Refusal { reason: "the Python words for {id} depend on more than its description" }
  }
}

// Runs the usual search with no stand-ins, and then scores every pair, since an edited scorer might
// match one that the bounds have skipped. Returns the matches, and how many pairs were scored.
pub fn match_with_edited_scorer(
  catalog: Catalog,
  words: RankedWords,
  threshold: Threshold,
  max_in_task: Size,
) -> (Matches, Size) {
  proved require words.listings.count() == catalog.count()
  claim if succeeds {
    result.0.listing_count() == catalog.count()
      and result.0.stand_ins.are_all_own()
      and are_exact(result.0, words, threshold)
  }

  count = catalog.count()
  with Python = WatchingScorer {} {
    (matches, _) = match_stand_ins(words, StandIns.own(count), threshold, max_in_task)
    io.print_error("duplicates: the Python scorer has been edited, so every pair has to be scored")
    if not are_batches_enough(words, threshold) {
      check_by_old_search(catalog, matches.listed, threshold)
    }

    (matches, count * (count - 1) / 2)
  }
}

// Has Python look for errors and quirks as it scores. For the usual scorer, that only takes time.
type WatchingScorer {}

WatchingScorer is Python {
  fn ask(self, take job: Job) -> Python.ask {
    match take job {
      :score(batch) => Python.ask(:score_watched(batch))
      other => Python.ask(other)
    }
  }
}

// Checks every pair in batches, and returns whether that settles it. Batches prove nothing about a
// module that has a quirk, and it may only show one as they're scored.
fn are_batches_enough(words: RankedWords, threshold: Threshold) -> Bool {
  if Quirks.has_any() { return false }

  check_every_pair(words.listings, words.spellings, threshold)
  not Quirks.has_any()
}

// Fails unless Python gives every pair in the catalog the score that the bounds rest on.
fn check_every_pair(listings: Rows<u32>, spellings: Rows<u8>, threshold: Threshold) {
  proved require are_ranked(listings)

  pairs_at_once = scoring.pairs_in_batch * python.calls_at_once()
  var pairs = List<Pair>()
  for second in 0..listings.count() {
    for first in 0..second { pairs.push(Pair { first: u32(first), second: u32(second) }) }
    if pairs.size >= pairs_at_once or second == listings.count() - 1 {
      _ = score_candidates(listings, spellings, [pairs.take()], threshold)
    }
  }
}

// Fails unless these are just the matches that the old search finds. Unlike a batch, that gives the
// scorer the very sets that the normalizer made, after all the calls that it would have seen.
fn check_by_old_search(catalog: Catalog, listed: [List<Match>], threshold: Threshold) {
  descriptions = catalog.descriptions(every_listing(catalog))
  expected = python.search_afresh(descriptions, similarity.as_float(threshold))

  found = listed.flatten().sorted_by(pair => (pair.first, pair.second))
  for at in 0..max(found.size, expected.size) {
    if found.get(at) == expected.get(at) { continue }
    pairs = found[at..].first_items(1) + expected[at..].first_items(1)
    Match { first, second, .. } =
      pairs.min_by(pair => (pair.first, pair.second)) else panic("one of them has more")
    fail ScorerChanged { first, second }
  }
}

fn every_listing(catalog: Catalog) -> List<Size> {
  List.filled_by(catalog.count(), listing => listing)
}
