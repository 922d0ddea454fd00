import ../samples { bits_in, no_values }
import ../values { are_in_conflict }

fn pair(first: Size, second: Size, score: F64) -> Match {
  Match { first: u32(first), second: u32(second), score }
}

test "a chain of matches is one group, and a listing with no match is its own" {
  expect form_groups(5, [pair(0, 4, 0.7), pair(2, 4, 0.9)], [], no_values(5))
    == [[0, 2, 4], [1], [3]]
  expect form_groups(0, [], [], no_values(0)) == []
}

test "a mark overrules even a perfect score, whichever way round it is" {
  mark = each(Mark { first: 0, second: 1 }, Mark { first: 1, second: 0 })
  expect form_groups(2, [pair(0, 1, 1.0)], [mark], no_values(2)) == [[0], [1]]
}

test "a listing between two that are different joins the better match, or else the earlier" {
  marks = [Mark { first: 0, second: 2 }]
  expect form_groups(3, [pair(0, 1, 0.7), pair(1, 2, 0.8)], marks, no_values(3)) == [[0], [1, 2]]
  expect form_groups(3, [pair(0, 1, 0.8), pair(1, 2, 0.8)], marks, no_values(3)) == [[0, 1], [2]]
}

// The two lowest bits are the colors that a listing states, and the next two are its sizes.
fn values_in(bits: Int) -> List<Value> {
  bits_in(bits & 0b1111).map(bit => Value { attribute: bit / 2, name: bit % 2 })
}

test "a conflict holds through listings that state nothing, or something else" {
  chain = [pair(0, 1, 0.9), pair(1, 2, 0.7), pair(2, 3, 0.8)]
  stated = [0b0001, each(0, 0b0100), each(0, 0b0100), 0b0010].map(bits => values_in(bits))
  expect form_groups(4, chain, [], stated) == [[0, 1], [2, 3]]
}

const size = 7

type Position = Int where 0 <= it < size
type Tenths = Int where 7 <= it <= 10

// Takes the matches from best to worst, and undoes each join that breaks a mark or makes a
// conflict.
fn plain_groups(matches: [Match], marks: [Mark], stated: [List<Value>]) -> List<List<Size>> {
  var groups: List<List<Size>> = List.filled_by(size, listing => [listing])
  for tenths in reverse 7..=10 {
    for next in matches.filter(other => other.score == F64(tenths) / 10.0) {
      touched = groups.filter(group => group.has(next.first) or group.has(next.second))
      joined = touched.flatten().sorted()
      if marks.any(mark => joined.has(mark.first) and joined.has(mark.second)) { continue }
      if joined.any(a => joined.any(b => are_in_conflict(stated[a], stated[b]))) { continue }
      groups.retain(group => not touched.has(group))
      groups.push(joined)
    }
  }

  groups.sorted()
}

test "the groups are those of a plain model" (
  links: List<(Position, Position, Tenths)>,
  different: List<(Position, Position)>,
  bits: [u8; size],
) {
  matches = links.map(((a, b, tenths)) => pair(a, b, F64(tenths) / 10.0))
  marks = different.filter(((a, b)) => a != b).map(((a, b)) => Mark { first: a, second: b })
  for stated in [no_values(size), bits.map(its_bits => values_in(its_bits & (its_bits >> 4)))] {
    expect form_groups(size, matches, marks, stated) == plain_groups(matches, marks, stated)
  }
}
