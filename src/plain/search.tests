// These tests call the real Python, for the new search and for the old one.
import random
import ./old_module { OldModule }

fn expect_same_as_old_search(descriptions: [Text], threshold: Threshold) {
  as_python_reads_it = threshold.text().to_float() else panic("a threshold is a number")
  expect find_matches(descriptions, threshold).matches
    == OldModule.compare_every_pair(descriptions, as_python_reads_it)
}

test "only the promising pairs are scored" {
  search = find_matches(["red tea mug", "tea kettle", "Mug, tea (red)", "green tea pot", ""], 0.6)
  expect search.matches == [Match { first: 0, second: 2, score: 1.0 }]
  expect search.comparisons == 1
}

// With so few words, descriptions often overlap, and are often equally rare.
type Word = red | blue | tea | mug | pot | lid | large | the

test "the new search finds what the old one does" (
  listings: List<List<Word>>,
  threshold: Threshold,
) {
  descriptions = listings.map(words => words.map(word => word.name).join(" "))
  expect_same_as_old_search(descriptions, threshold)
}

test "any text has the old search's pairs" (descriptions: List<Text>, threshold: Threshold) {
  expect_same_as_old_search(descriptions + descriptions, threshold)
}

test "the old search's pairs are found among all sets of six words, even at the threshold" {
  descriptions = List.filled_by(64, bits => {
    List.filled_by(6, bit => if ((bits >> bit) & 1) == 1 { "w{bit} " } else { "" }).join("")
  })

  expect_same_as_old_search(
    descriptions,
    each(0, 0.2, 0.25, 0.3333, 0.3334, 0.4, 0.5, 0.6, 0.6666, 0.75, 0.8, 0.9999),
  )
}

test "the old search's pairs are found in long descriptions that are edits of each other" {
  var rng = random.new(each(1, 2, 3)), descriptions = List<Text>()
  for _ in 0..25 {
    words = List.filled_by(1 + rng.below(40), _ => "w{rng.below(1 + rng.below(200))}")
    for _ in 0..6 {
      descriptions.push(words.filter(_ => rng.below(8) > 0).join(" ") + " w{rng.below(200)}")
    }
  }

  rng.shuffle(edit descriptions)
  expect_same_as_old_search(descriptions, each(0.1, 0.3, 0.7, 0.9))
}

test "a scorer that the bounds don't fit stops the search" {
  Normalized.scores.answer_next([each(0.0, 0.75, 1.0)])  // The real score is 0.6.
  expect find_matches(["a b c d", "a b c e", "d e", "d e"], 0.3) fails ScorerChanged {
    first: 0,
    second: 1,
  }
}
