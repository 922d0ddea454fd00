import random
import ./groups { form_groups }

fn expect_same_as_plain(size: Size, matches: [Match], marks: [Mark]) {
  in_order = matches.sorted_by(pair => (pair.first, pair.second))
  expect group_listings(size, matches.chunks(3).map(batch => copy batch), marks).lists()
    == form_groups(size, in_order, marks).map(group => group.map(listing => u32(listing)))
}

type Position = Int where 0 <= it < 9
type Tenths = Int where 7 <= it <= 10

test "the groups are those of groups.stet" (
  links: List<(Position, Position, Tenths)>,
  different: List<(Position, Position)>,
) {
  matches = links.map(((a, b, tenths)) => {
    Match { first: u32(a), second: u32(b), score: F64(tenths) / 10.0 }
  })

  marks = different.filter(((a, b)) => a != b).map(((a, b)) => Mark { first: a, second: b })
  expect_same_as_plain(9, matches, marks)
}

test "they agree when there are many sets, with marks inside some and across others" (seed: u8) {
  var rng = random.new(seed), matches = List<Match>(), marks = List<Mark>()
  for _ in 0..150 {
    first = rng.below(120)
    second = first + 40 * (1 + rng.below(2))
    matches.push(Match {
      first: u32(first),
      second: u32(second),
      score: F64(7 + rng.below(3)) / 10.0,
    })

    if rng.below(5) == 0 {
      marks.push(Mark { first, second: first + 20 * (1 + rng.below(4)) })
    }
  }

  expect_same_as_plain(200, matches, marks)
}

test "no listings make no groups" { expect_same_as_plain(0, [], []) }
