// These tests call the real Python.
import ./python { Python }
import ./samples { bits_in }

const spellings = Rows.of<u8>(["a", "b", "c", "d", "é"].map(word => copy word.bytes))
const listings = Rows.of<u32>([[0, 1, 2, 3], [0, 1, 2, 4], [3, 4], [3, 4]])

fn pair(first: u32, second: u32) -> Pair { Pair { first, second } }

fn matches_among(take candidates: List<List<Pair>>) -> List<Match> {
  python.with_workers(0, () => score_candidates(listings, spellings, candidates, 0.3)).flatten()
}

test "the candidates above the threshold are matches" {
  expect matches_among([[pair(0, 1), pair(0, 2)], [pair(2, 3)]])
    == [Match { first: 0, second: 1, score: 0.6 }, Match { first: 2, second: 3, score: 1.0 }]
  expect matches_among([]) == []
}

test "Python is asked once about the same two sets of words" {
  Python.ask.answer_next(:ok(:scores([0.2])))
  expect matches_among([[pair(0, 2), pair(0, 3)]]) == []
}

test "a scorer that the bounds don't fit stops the search" {
  Python.ask.answer_next(:ok(:scores([each(0.0, 0.75, 1.0)])))  // The real score is 0.6.
  expect matches_among([[pair(0, 1)]]) fails ScorerChanged { first: 0, second: 1 }
}

test "a pair that doesn't match is checked too, and the earliest wrong one is reported" {
  Python.ask.answer_next(:ok(:scores([0.1, 0.1, 0.6])))  // The first two are really 0.2.
  expect matches_among([[pair(0, 3), pair(1, 2), pair(0, 1)]]) fails ScorerChanged {
    first: 1,
    second: 2,
  }
}

test "many batches at once each get their own scores" {
  count = 200
  words = Rows.of<u8>(List.filled_by(8, word => copy "w{word}".bytes))
  sets = List.filled_by(count, at => bits_in(at + 1))

  var pairs = List<Pair>(), expected = List<Match>()
  for first in 0..count {
    for second in first + 1..count {
      in_both = ((first + 1) & (second + 1)).count_ones()
      score = F64(in_both) / F64(((first + 1) | (second + 1)).count_ones())
      pairs.push(pair(u32(first), u32(second)))
      if score > 0.5 {
        expected.push(Match { first: u32(first), second: u32(second), score })
      }
    }
  }

  found = python.with_workers(2, () => score_candidates(Rows.of(sets), words, [pairs], 0.5))
  expect found.flatten().sorted_by(pair => (pair.first, pair.second)) == expected
}
