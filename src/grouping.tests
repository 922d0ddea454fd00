import random
import ./groups { form_groups }
import ./samples { no_values }
import ./stand_ins { StandIns }

fn expect_same_as_plain(size: Size, matches: [Match], marks: [Mark]) {
  in_order = matches.sorted_by(pair => (pair.first, pair.second))
  listed = matches.chunks(3).map(batch => copy batch)
  expect group_listings(Matches.of(StandIns.own(size), listed), marks).lists()
    == form_groups(size, in_order, marks, no_values(size))
      .map(group => group.map(listing => u32(listing)))
}

type Position = Int where 0 <= it < 9
type Tenths = Int where 7 <= it <= 10

test "the groups are those of groups.stet" (
  links: List<(Position, Position, Tenths)>,
  different: List<(Position, Position)>,
) {
  matches = links.map(((a, b, tenths)) => {
    Match { first: u32(a), second: u32(b), score: F64(tenths) / 10.0 }
  })

  marks = different.filter(((a, b)) => a != b).map(((a, b)) => Mark { first: a, second: b })
  expect_same_as_plain(9, matches, marks)
}

test "they agree when there are many sets, with marks inside some and across others" (seed: u8) {
  var rng = random.new(seed), matches = List<Match>(), marks = List<Mark>()
  for _ in 0..150 {
    first = rng.below(120)
    second = first + 40 * (1 + rng.below(2))
    matches.push(Match {
      first: u32(first),
      second: u32(second),
      score: F64(7 + rng.below(3)) / 10.0,
    })

    if rng.below(5) == 0 {
      marks.push(Mark { first, second: first + 20 * (1 + rng.below(4)) })
    }
  }

  expect_same_as_plain(200, matches, marks)
}

test "no listings make no groups" { expect_same_as_plain(0, [], []) }

// Returns every match of these sets of words, each of which is a number's bits.
fn all_matches(sets: [u8]) -> List<Match> {
  var matches = List<Match>()
  for first, a in sets {
    for second, b in sets {
      if first < second and 3 * (a & b).count_ones() > (a | b).count_ones() {
        score = F64((a & b).count_ones()) / F64((a | b).count_ones())
        matches.push(Match { first: u32(first), second: u32(second), score })
      }
    }
  }

  matches
}

test "the stand-ins' matches give the same groups and counts as all the matches" (seed: u64) {
  var rng = random.new(seed), marks = List<Mark>()
  kinds = List.filled_by(1 + rng.below(6), _ => u8(rng.below(16)))
  sets = List.filled_by(24, _ => kinds[rng.below(kinds.size)])
  for _ in 0..rng.below(40) {
    (first, second) = (rng.below(sets.size), rng.below(sets.size))
    if first != second { marks.push(Mark { first, second }) }
  }

  words =
    sets.map(bits => List.filled_by(4, bit => u32(bit)).filter(bit => ((bits >> bit) & 1) == 1))
  stand_ins = StandIns.choose(Rows.of(words), marks)
  all = all_matches(sets)
  listed = all.filter(pair => [pair.first, pair.second].all(at => stand_ins.of[at] == at))
  matches = Matches.of(stand_ins, [listed])

  expected = form_groups(sets.size, all, marks, no_values(sets.size))
  expect group_listings(matches, marks).lists() == expected.map(group => group.map(at => u32(at)))

  group_of = List.filled_by(
    sets.size,
    at => u32(expected.find_where(group => group.has(at)) else panic("it has a group")),
  )
  expect matches.count(group_of)
    == (all.size, all.count(pair => group_of[pair.first] != group_of[pair.second]))
}
