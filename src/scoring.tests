// These tests call the real Python.
import ./samples { bits_in, catalog_of }

const spellings = Rows.of<u8>(["a", "b", "c", "d", "é"].map(word => copy word.bytes))
const listings = Rows.of<u32>([[0, 1, 2, 3], [0, 1, 2, 4], [3, 4], [3, 4]])

fn pair(first: u32, second: u32) -> Pair { Pair { first, second } }

fn matches_among(take candidates: List<List<Pair>>) -> List<Match> {
  python.with_workers(0, () => score_candidates(listings, spellings, candidates, 0.3)).flatten()
}

test "the candidates above the threshold are matches" {
  expect matches_among([[pair(0, 1), pair(0, 2)], [pair(2, 3)]])
    == [Match { first: 0, second: 1, score: 0.6 }, Match { first: 2, second: 3, score: 1.0 }]
  expect matches_among([]) == []
}

test "Python is asked once about the same two sets of words" {
  Python.score.answer_next(:ok([0.2]))
  expect matches_among([[pair(0, 2), pair(0, 3)]]) == []
}

test "a scorer that the bounds don't fit stops the search" {
  Python.score.answer_next(:ok([each(0.0, 0.75, 1.0)]))  // The real score is 0.6.
  expect matches_among([[pair(0, 1)]]) fails ScorerChanged { first: 0, second: 1 }
}

test "a pair that doesn't match is checked too, and the earliest wrong one is reported" {
  Python.score.answer_next(:ok([0.1, 0.1, 0.6]))  // The first two are really 0.2.
  expect matches_among([[pair(0, 3), pair(1, 2), pair(0, 1)]]) fails ScorerChanged {
    first: 1,
    second: 2,
  }
}

test "many batches at once each get their own scores" {
  count = 200
  words = Rows.of<u8>(List.filled_by(8, word => copy "w{word}".bytes))
  sets = List.filled_by(count, at => bits_in(at + 1))

  var pairs = List<Pair>(), expected = List<Match>()
  for first in 0..count {
    for second in first + 1..count {
      in_both = ((first + 1) & (second + 1)).count_ones()
      score = F64(in_both) / F64(((first + 1) | (second + 1)).count_ones())
      pairs.push(pair(u32(first), u32(second)))
      if score > 0.5 {
        expected.push(Match { first: u32(first), second: u32(second), score })
      }
    }
  }

  found = python.with_workers(2, () => score_candidates(Rows.of(sets), words, [pairs], 0.5))
  expect found.flatten().sorted_by(pair => (pair.first, pair.second)) == expected
}

test "checking every pair finds a wrong score among those that share nothing" {
  Python.score.answer_next(:ok([0.0, 0.0, 0.1]))
  apart = Rows.of<u32>([[0], [1], []])
  expect python.with_workers(0, () => check_every_pair(apart, spellings, 0.3)) fails ScorerChanged {
    first: 1,
    second: 2,
  }
}

fn found(first: u32, second: u32, score: F64) -> Match { Match { first, second, score } }

test "the old search has to find the same matches and scores, and the earliest other is reported" {
  catalog = catalog_of(["red mug", "pot", "mug (red)", "red tea mug"])
  (a, b, c) = (found(0, 2, 1.0), found(0, 3, 2.0 / 3.0), found(2, 3, 2.0 / 3.0))
  python.with_workers(0, () => check_by_old_search(catalog, [[c], [a, b]], 0.6))

  cases: List<(List<Match>, Size, Size)> = [
    ([a, b], 2, 3),
    ([b, c], 0, 2),
    ([a, b, c, found(1, 2, 0.7)], 1, 2),
    ([a, found(0, 3, 0.7), c], 0, 3),
  ]

  for (listed, first, second) in cases {
    expect python.with_workers(
      0,
      () => check_by_old_search(catalog, [listed], 0.6),
    ) fails ScorerChanged { first: first, second: second }
  }
}
