import random
import ./plain/word_index { WordIndex }
import ./samples { bits_in }

fn plain_candidates(listings: [List<u32>], threshold: Threshold) -> List<(Size, Size)> {
  var index = WordIndex.new(threshold), pairs = List<(Size, Size)>()
  for second, ranks in listings {
    words: List<Size> = ranks.map(rank => Size(rank))
    for first in index.candidates(words) { pairs.push((first, second)) }
    index.add(words)
  }

  pairs.sorted()
}

fn fast_candidates(
  listings: [List<u32>],
  threshold: Threshold,
  from: Size,
  to: Size,
  max_in_task: Size = Size.largest(),
) -> List<(Size, Size)> {
  word_count = (listings.flatten().max() else 0) + 1
  stand_ins = StandIns.own(listings.size)
  scope = Scope { from, to, stand_ins }
  pairs = find_candidates(Rows.of(listings), word_count, threshold, scope, max_in_task).flatten()
  pairs.map(pair => (Size(pair.first), Size(pair.second))).sorted()
}

fn expect_same_as_plain(listings: [List<u32>], threshold: Threshold) {
  expect fast_candidates(listings, threshold, 0, listings.size)
    == plain_candidates(listings, threshold)
}

test "the candidates are the plain index's" (sets: List<u16>, threshold: Threshold) {
  expect_same_as_plain(sets.map(bits => bits_in(bits)), threshold)
}

test "the candidates are the plain index's for every set of seven words" {
  expect_same_as_plain(
    List.filled_by(128, bits => bits_in(bits)),
    each(0, 0.1, 0.2, 0.25, 0.3333, 0.3334, 0.4, 0.5, 0.5999, 0.6, 0.75, 0.8, 0.9999),
  )
}

// Makes products of up to `max_words` words, each listed a few times with words left out.
fn edited_listings(products: Size, max_words: Size, vocabulary_size: Size) -> List<List<u32>> {
  var rng = random.new(products), listings = List<List<u32>>()
  for _ in 0..products {
    var words = List.filled_by(1 + rng.below(max_words), _ => u32(rng.below(vocabulary_size)))
    words.sort()
    words.dedup()
    for _ in 0..=rng.below(6) { listings.push(words.filter(_ => rng.below(8) > 0)) }
  }

  rng.shuffle(edit listings)
  listings
}

test "the candidates are the plain index's for long descriptions" {
  expect_same_as_plain(edited_listings(20, 200, 2000), each(0.1, 0.6, 0.9))
}

test "the candidates are the plain index's for a catalog that takes several tasks" {
  expect_same_as_plain(edited_listings(5000, 18, 20_000), 0.6)
}

test "a scope has just the pairs that end in it" (sets: List<u16>, a: u8, b: u8) {
  listings = sets.map(bits => bits_in(bits))
  to = a % (listings.size + 1)
  from = b % (to + 1)
  expect fast_candidates(listings, 0.3, from, to)
    == plain_candidates(listings, 0.3).filter(((_, second)) => from <= second < to)
}

test "a task gives up when it holds too many pairs" {
  listings = List.filled(5, bits_in(0b111))
  expect fast_candidates(listings, 0.6, 0, 5, 10).size == 10
  expect fast_candidates(listings, 0.6, 0, 5, 9) fails Crowded {}
}

test "merging finds the plain index's candidates for a few very long descriptions" {
  expect_same_as_plain(edited_listings(3, 3000, 5000), each(0.2, 0.6, 0.8))
}

test "the candidates are the plain index's for listings that share a text, in any scope" {
  var rng = random.new(each(1, 2, 3))
  listings = List.filled_by(60, _ => {
    odds = [3, 20, 1000][rng.below(3)]
    List.filled_by(110, word => u32(word)).filter(word => (rng.below(odds) > 0) == (word >= 10))
  })

  threshold: Threshold = each(0.3, 0.6, 0.8)
  from = rng.below(60)
  expect_same_as_plain(listings, threshold)
  expect fast_candidates(listings, threshold, from, 60)
    == plain_candidates(listings, threshold).filter(((_, second)) => second >= from)
}
