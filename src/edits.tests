// These tests call the real Python. The scripts test/edits_are_*.py try real edits.
import ./samples { catalog_of }

fn found(first: u32, second: u32, score: F64) -> Match { Match { first, second, score } }

test "checking every pair finds a wrong score among those that share nothing" {
  Python.ask.answer_next(:ok(:scores([0.0, 0.0, 0.1])))
  spellings = Rows.of<u8>(["a", "b"].map(word => copy word.bytes))
  apart = Rows.of<u32>([[0], [1], []])
  expect python.with_workers(0, () => check_every_pair(apart, spellings, 0.3)) fails ScorerChanged {
    first: 1,
    second: 2,
  }
}

test "the old search has to find the same matches and scores, and the earliest other is reported" {
  catalog = catalog_of(["red mug", "pot", "mug (red)", "red tea mug"])
  (a, b, c) = (found(0, 2, 1.0), found(0, 3, 2.0 / 3.0), found(2, 3, 2.0 / 3.0))
  python.with_workers(0, () => check_by_old_search(catalog, [[c], [a, b]], 0.6))

  cases: List<(List<Match>, Size, Size)> = [
    ([a, b], 2, 3),
    ([b, c], 0, 2),
    ([a, b, c, found(1, 2, 0.7)], 1, 2),
    ([a, found(0, 3, 0.7), c], 0, 3),
  ]

  for (listed, first, second) in cases {
    expect python.with_workers(
      0,
      () => check_by_old_search(catalog, [listed], 0.6),
    ) fails ScorerChanged { first: first, second: second }
  }
}
