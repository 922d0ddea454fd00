import random
import ./plain/grouping { form_groups }
import ./samples { bits_in, model_labels, variants_of }
import ./similarity { Match }
import ./stand_ins { StandIns }

const variant_words: List<Text> = ["red", "blue", "small", "large"]

// Each listing has the words that a number's lowest bits choose.
fn variants_in(sets: [u8]) -> Variants {
  descriptions = sets.map(bits => bits_in(bits).map(bit => variant_words[bit]).join(" "))
  variants_of(descriptions, "color,red,\ncolor,blue,\nsize,small,\nsize,large,\n").1
}

fn plain_groups(
  size: Size,
  matches: [Match],
  marks: [Mark],
  variants: Variants,
) -> List<List<u32>> {
  stated = List.filled_by(size, listing => variants.of(listing).list())
  form_groups(size, matches, marks, stated).map(group => group.map(listing => u32(listing)))
}

fn groups_by(labels: [Size]) -> List<List<u32>> {
  List.filled_by(labels.size, listing => u32(listing)).group_by(listing => labels[listing]).values()
}

// Tries it with and without the variants and the confirmed pairs. Each listing has the words that
// both halves of its byte do.
fn expect_same_as_plain(bytes: [u8], matches: [Match], confirmed: [Confirmation], marks: [Mark]) {
  in_order = matches.sorted_by(pair => (pair.first, pair.second))
  found = Matches.of(StandIns.own(bytes.size), matches.chunks(3).map(batch => copy batch))
  for variants in [Variants.not_given(), variants_in(bytes.map(byte => byte & (byte >> 4)))] {
    expect group_listings(found, [], marks, variants).lists()
      == plain_groups(bytes.size, in_order, marks, variants)
    expect group_listings(found, confirmed, marks, variants).lists()
      == groups_by(model_labels(bytes.size, matches, confirmed, marks, variants))
  }
}

type Position = Int where 0 <= it < 9
type Tenths = Int where 7 <= it <= 10

test "the groups are those of the plain version" (
  links: List<(Position, Position, Tenths)>,
  same: List<(Position, Position)>,
  different: List<(Position, Position)>,
  bytes: [u8; 9],
) {
  matches = links.map(((a, b, tenths)) => {
    Match { first: u32(a), second: u32(b), score: F64(tenths) / 10.0 }
  })

  marks = different.filter(((a, b)) => a != b).map(((a, b)) => Mark { first: a, second: b })
  confirmed = same.map(((first, second)) => Confirmation { first, second })
  expect_same_as_plain(bytes, matches, confirmed, marks)
}

test "many linked sets give the plain groups, with marks inside some and across others" (seed: u8) {
  var rng = random.new(seed), matches = List<Match>(), marks = List<Mark>()
  for _ in 0..150 {
    first = rng.below(120)
    second = first + 40 * (1 + rng.below(2))
    matches.push(Match {
      first: u32(first),
      second: u32(second),
      score: F64(7 + rng.below(3)) / 10.0,
    })

    if rng.below(5) == 0 {
      marks.push(Mark { first, second: first + 20 * (1 + rng.below(4)) })
    }
  }

  confirmed =
    List.filled_by(30, _ => Confirmation { first: rng.below(200), second: rng.below(200) })
  expect_same_as_plain(List.filled_by(200, _ => u8(rng.below(256))), matches, confirmed, marks)
}

test "no listings make no groups" { expect_same_as_plain([], [], [], []) }

test "a confirmed pair comes before a perfect match, and before a later pair" {
  matches = Matches.of(StandIns.own(4), [[Match { first: 0, second: 1, score: 1.0 }]])
  confirmed = [Confirmation { first: 3, second: 1 }, Confirmation { first: 1, second: 2 }]
  marks = [Mark { first: 0, second: 3 }, Mark { first: 2, second: 3 }]
  expect group_listings(matches, confirmed, marks, Variants.not_given()).lists()
    == [[0], [1, 3], [2]]
}

// Returns every match of these sets of words, each of which is a number's bits.
fn all_matches(sets: [u8]) -> List<Match> {
  var matches = List<Match>()
  for first, a in sets {
    for second, b in sets {
      if first < second and 3 * (a & b).count_ones() > (a | b).count_ones() {
        score = F64((a & b).count_ones()) / F64((a | b).count_ones())
        matches.push(Match { first: u32(first), second: u32(second), score })
      }
    }
  }

  matches
}

test "the stand-ins' matches give the same groups and counts as all the matches" (seed: u64) {
  var rng = random.new(seed), marks = List<Mark>()
  kinds = List.filled_by(1 + rng.below(6), _ => u8(rng.below(16)))
  sets = List.filled_by(24, _ => kinds[rng.below(kinds.size)])
  for _ in 0..rng.below(40) {
    (first, second) = (rng.below(sets.size), rng.below(sets.size))
    if first != second { marks.push(Mark { first, second }) }
  }

  confirmed = List.filled_by(each(0, 1 + rng.below(12)), _ => {
    Confirmation { first: rng.below(sets.size), second: rng.below(sets.size) }
  })

  (words, all) = (Rows.of(sets.map(bits => bits_in(bits))), all_matches(sets))
  for variants in [Variants.not_given(), variants_in(sets)] {
    stand_ins = StandIns.choose(words, confirmed, marks, variants)
    listed = all.filter(pair => [pair.first, pair.second].all(at => stand_ins.of[at] == at))
    matches = Matches.of(stand_ins, [listed])
    expected = if confirmed.is_empty() {
      plain_groups(sets.size, all, marks, variants)
    } else {
      groups_by(model_labels(sets.size, all, confirmed, marks, variants))
    }

    expect group_listings(matches, confirmed, marks, variants).lists() == expected

    group_of = List.filled_by(
      sets.size,
      at => u32(expected.find_where(group => group.has(u32(at))) else panic("it has a group")),
    )
    expect matches.count(group_of)
      == (all.size, all.count(pair => group_of[pair.first] != group_of[pair.second]))
    expect matches.count_across_marks(group_of, marks) == all.count(pair => {
      sides = [group_of[pair.first], group_of[pair.second]].sorted()
      marks.any(mark => [group_of[mark.first], group_of[mark.second]].sorted() == sides)
    })
  }
}
