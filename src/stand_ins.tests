import ./plain/grouping { form_groups }
import ./samples { model_labels, no_values, variants_of }
import ./similarity { Match }

const size = 9

type Position = Int where 0 <= it < size
type Kind = Int where 0 <= it < 4

fn marks_on(pairs: [(Position, Position)]) -> List<Mark> {
  pairs.filter(((a, b)) => a != b).map(((a, b)) => Mark { first: a, second: b })
}

fn confirmations_of(pairs: [(Position, Position)]) -> List<Confirmation> {
  pairs.map(((first, second)) => Confirmation { first, second })
}

test "the first listing with some words stands in for the rest" {
  listings = Rows.of<u32>([[1, 2], [], [1], [1, 2], [], [1], [1, 2]])
  expect StandIns.choose(listings, [], [], Variants.not_given()).of == [0, 1, 2, 0, 4, 2, 0]
}

test "a marked listing takes the first stand-in that it may" {
  listings = Rows.of<u32>(List.filled(6, [7]))
  marks = marks_on([(4, 0), (0, 1), (2, 3), (3, 4), (5, 1)])
  expect StandIns.choose(listings, [], marks, Variants.not_given()).of == [0, 1, 0, 1, 4, 0]
}

test "the stand-ins are the first listings of the groups that the perfect matches form" (
  has_other_words: [Bool; size],
  different: List<(Position, Position)>,
) {
  var matches = List<Match>()
  for first in 0..size {
    for second in first + 1..size {
      if has_other_words[first] == has_other_words[second] {
        matches.push(Match { first: u32(first), second: u32(second), score: 1.0 })
      }
    }
  }

  marks = marks_on(different)
  listings = Rows.of<u32>(has_other_words.map(is_other => if is_other { [3] } else { [3, 5] }))
  stand_ins = StandIns.choose(listings, [], marks, Variants.not_given())
  for group in form_groups(size, matches, marks, no_values(size)) {
    for member in group { expect stand_ins.of[member] == group[0] }
  }
}

test "dividing at the marks gives the stand-ins that a trial would" (
  kinds: [Kind; size],
  different: List<(Position, Position)>,
) {
  firsts = find_firsts(Rows.of<u32>(kinds.map(kind => [u32(kind)])))
  (marks, variants) = (marks_on(different), Variants.not_given())
  var divided = copy firsts
  divide_at_marks(edit divided, marks)
  expect divided == divide_by_labels(firsts, join_on_trial(firsts, [], marks, variants), variants)
}

test "listings with the same words are divided by what they're confirmed to be" {
  descriptions: List<Text> = ["tbd", "tbd", "tbd", "tbd", "red mug", "blue mug", "blue pot"]
  (words, variants) = variants_of(descriptions, "color,red,\ncolor,blue,\n")
  confirmed = confirmations_of([(0, 4), (5, 1), (3, 6)])
  expect StandIns.choose(words.listings, confirmed, [], variants).of == [0, 1, 0, 1, 4, 5, 6]
  expect StandIns.choose(words.listings, confirmed, marks_on([(2, 6)]), Variants.not_given()).of
    == [0, 0, 0, 3, 4, 5, 6]
}

test "listings with the same words have different stand-ins if their commas change their values" {
  descriptions: List<Text> = ["2 1,5 l", "1 2,5 l", "1,5 l 2", "1 2 5 l", "2,5 l 1", "2 1,5 l"]
  (words, variants) = variants_of(descriptions, "size,#l,\n")
  expect StandIns.choose(words.listings, [], [], variants).of == [0, 1, 0, 3, 1, 0]

  // These don't conflict, so they all share a group.
  (_, fewer) = variants_of(descriptions, "size,2.5l,\n")
  expect StandIns.choose(words.listings, [], [], fewer).of == [0, 1, 0, 0, 1, 0]
}

test "a stand-in is the first with its words in a group, after confirmed pairs and perfect matches" (
  kinds: [Kind; size],
  same: List<(Position, Position)>,
  different: List<(Position, Position)>,
) {
  var matches = List<Match>()
  for first in 0..size {
    for second in first + 1..size {
      if kinds[first] == kinds[second] {
        matches.push(Match { first: u32(first), second: u32(second), score: 1.0 })
      }
    }
  }

  (confirmed, marks) = (confirmations_of(same), marks_on(different))
  listings = Rows.of<u32>(kinds.map(kind => [u32(kind)]))
  labels = model_labels(size, matches, confirmed, marks, Variants.not_given())
  for listing, stand_in in StandIns.choose(listings, confirmed, marks, Variants.not_given()).of {
    expect List
        .filled_by(size, at => at)
        .find_where(at => kinds[at] == kinds[listing] and labels[at] == labels[listing])
      == Int(stand_in)
  }
}
