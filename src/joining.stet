// What the grouping works from: the matches and the confirmed pairs, as one kind of thing.
import ./similarity { Match }
import ./staff_pairs { Confirmation, are_within }

// Two listings whose groups are joined, unless a mark or a conflict forbids it. The highest `score`
// goes first. A match is a join as it stands, so the matches needn't be copied. A confirmed pair's
// join has a made-up score above 1, and is never counted or printed.
pub type Join = Match

// Whether each pair has a join, between the stand-ins of its listings.
pub spec fn are_joined_by(confirmed: [Confirmation], joins: [Join], stand_in_of: [u32]) -> Bool {
  are_within(confirmed, stand_in_of.size)
    and joins.size == confirmed.size
    and every at, pair in confirmed {
      joins[at].first == stand_in_of[pair.first] and joins[at].second == stand_in_of[pair.second]
    }
}

// Returns the pairs as joins between their stand-ins, in the file's order and ahead of every match.
pub fn as_joins(confirmed: [Confirmation], stand_in_of: [u32]) -> List<Join> {
  proved require are_within(confirmed, stand_in_of.size)
  claim are_joined_by(confirmed, result, stand_in_of)

  List.filled_by(confirmed.size, at => {
    Join {
      first: stand_in_of[confirmed[at].first],
      second: stand_in_of[confirmed[at].second],
      score: 1.0 + F64(confirmed.size - at),
    }
  })
}
