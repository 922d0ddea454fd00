// These tests call the real Python, and hold the search to the plain one.
import random
import ./plain/search as plain
import ./python { Python }
import ./samples { catalog_of }
import ./staff_pairs { Mark }

// With so few words, descriptions often overlap, and are often equally rare.
type Word = red | blue | tea | mug | pot | lid | large | the

test "the search finds what the plain one does, in any number of waves" (
  listings: List<List<Word>>,
  threshold: Threshold,
  max_in_task: u8,
) {
  descriptions = listings.map(words => words.map(word => word.name).join(" "))
  expect_same_as_plain(descriptions, threshold, max_in_task)
}

fn search(input: Input, threshold: Threshold, lists_all: Bool, max_in_task: Size) -> Search {
  python.with_workers(0, () => find_matches(input, threshold, lists_all, max_in_task))
}

fn expect_same_as_plain(descriptions: [Text], threshold: Threshold, max_in_task: Size) {
  catalog = catalog_of(descriptions)
  found = search(Input { catalog }, threshold, lists_all: true, max_in_task: max_in_task)
  expected = plain.find_matches(descriptions, threshold)
  expect found.matches.listed.flatten().sorted_by(pair => (pair.first, pair.second))
    == expected.matches
  expect found.comparisons == expected.comparisons
  for listing, words in expected.words { expect found.words.words_of(listing) == words }

  // With stand-ins, it finds just the matches between those.
  marks = List.filled_by(descriptions.size / 2, at => Mark { first: at, second: 2 * at + 1 })
  Matches { stand_ins, listed } =
    search(Input { catalog, marks }, threshold, lists_all: false, max_in_task: max_in_task).matches
  expect listed.flatten().sorted_by(pair => (pair.first, pair.second))
    == expected.matches.filter(pair => {
      not stand_ins.is_repeat(pair.first) and not stand_ins.is_repeat(pair.second)
    })
}

test "the search finds what the plain one does in a catalog that's normalized by pieces" {
  var rng = random.new(each(1, 2)), descriptions = List<Text>()
  for _ in 0..70 {
    words =
      List.filled_by(1 + rng.below(18), _ => "{["w", "É", "", "a-"][rng.below(4)]}{rng.below(60)}")
    for _ in 0..4 {
      text = words.filter(_ => rng.below(8) > 0).join([" ", ", ", " ml "][rng.below(3)])
      descriptions.push(if rng.below(3) == 0 { text.upper_ascii() } else { text })
    }
  }

  rng.shuffle(edit descriptions)
  expect_same_as_plain(descriptions, each(0.3, 0.6), max_candidates_in_task)
}

test "a batch of listings that share a text has far more pairs than sets of words" {
  set_time_limit(120s)
  text = List.filled_by(50, at => "care{at}").join(" ")
  catalog = catalog_of(List.filled_by(600, at => "item{at} {text}"))
  found = python.with_workers(0, () => find_matches(Input { catalog }, 0.6, lists_all: true))
  expect found.comparisons == 600 * 599 / 2

  // A pair takes 10 bytes of a message, and a set 260. Python's time to build one goes by its size.
  sent = Python.ask.calls.sum(call => if call.args.job is :score(batch) { batch.size } else { 0 })
  expect 0 < sent < 20 * found.comparisons
}
