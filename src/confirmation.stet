// The pairs of listings that staff have confirmed as the same product.
import ./similarity { Match }

pub data Confirmation { first: Size, second: Size }

pub spec fn are_within(confirmed: [Confirmation], size: Int) -> Bool {
  every pair in confirmed { pair.first < size and pair.second < size }
}

// Whether each pair has a join, between the stand-ins of its listings.
pub spec fn are_joined_by(confirmed: [Confirmation], joins: [Match], stand_in_of: [u32]) -> Bool {
  are_within(confirmed, stand_in_of.size)
    and joins.size == confirmed.size
    and every at, pair in confirmed {
      joins[at].first == stand_in_of[pair.first] and joins[at].second == stand_in_of[pair.second]
    }
}

// Returns the pairs as the grouping takes them: between stand-ins, and with scores that put them in
// the file's order, ahead of every match. These aren't matches, so they're never counted or
// printed.
pub fn as_joins(confirmed: [Confirmation], stand_in_of: [u32]) -> List<Match> {
  proved require are_within(confirmed, stand_in_of.size)
  claim are_joined_by(confirmed, result, stand_in_of)

  List.filled_by(confirmed.size, at => {
    Match {
      first: stand_in_of[confirmed[at].first],
      second: stand_in_of[confirmed[at].second],
      score: 1.0 + F64(confirmed.size - at),
    }
  })
}
