// These tests call the real Python, in its sandbox.

test "descriptions come back as their words" {
  normalized = Normalized.of(["The Café mug, 500 ML", "", "ｚ 𐐨 я z"])
  expect normalized.words() == [["500ml", "cafe", "mug"], [], ["z", "я", "𐐨"]]
}

// Python and Stet have to agree on the order of any words, or `Words` would refuse them.
test "any description can be normalized" (descriptions: List<Text>) {
  expect Normalized.of(descriptions).words().size == descriptions.size
}

test "a listing is scored against others" {
  normalized = Normalized.of(["red tea mug", "kettle", "blue tea mug", "Mug, tea (red)"])
  expect normalized.scores(3, [2, 1, 0]) == [0.5, 0.0, 1.0]
}

test "the old search can be called" {
  expect OldModule.compare_every_pair(["red tea mug", "kettle", "blue tea mug"], 0.4)
    == [Match { first: 0, second: 2, score: 0.5 }]
}
