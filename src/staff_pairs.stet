// The pairs of listings that staff have decided about. The two kinds are read in the same way, but
// they're different types, so that one can't be passed for the other.
import ./plain/catalog as plain { Problem }
import ./similarity { Match }

// Staff have said that these two listings are different products.
pub data Mark { first: Size, second: Size } where first != second

// Staff have said that these two listings are the same product.
pub data Confirmation { first: Size, second: Size }

// What it takes to read a file of pairs.
pub trait StaffPair: Owned {
  spec listings(self) -> (Size, Size)

  of(first: Size, second: Size) -> Self
    require first != second
    claim result.listings() == (first, second)

  // What's wrong with a row that has this id twice.
  problem_with(id: Str) -> Problem
}

pub Mark is StaffPair {
  spec fn listings(self) -> (Size, Size) { (@first, @second) }
  fn of(first: Size, second: Size) -> Mark { Mark { first, second } }
  fn problem_with(id: Str) -> Problem { :marked_against_itself(id) }
}

pub Confirmation is StaffPair {
  spec fn listings(self) -> (Size, Size) { (@first, @second) }
  fn of(first: Size, second: Size) -> Confirmation { Confirmation { first, second } }
  fn problem_with(id: Str) -> Problem { :paired_with_itself(id) }
}

pub spec fn are_within(confirmed: [Confirmation], size: Int) -> Bool {
  every pair in confirmed { pair.first < size and pair.second < size }
}

// Whether each pair has a join, between the stand-ins of its listings.
pub spec fn are_joined_by(confirmed: [Confirmation], joins: [Match], stand_in_of: [u32]) -> Bool {
  are_within(confirmed, stand_in_of.size)
    and joins.size == confirmed.size
    and every at, pair in confirmed {
      joins[at].first == stand_in_of[pair.first] and joins[at].second == stand_in_of[pair.second]
    }
}

// Returns the pairs as the grouping takes them: between stand-ins, and with scores that put them in
// the file's order, ahead of every match. These aren't matches, so they're never counted or
// printed.
pub fn as_joins(confirmed: [Confirmation], stand_in_of: [u32]) -> List<Match> {
  proved require are_within(confirmed, stand_in_of.size)
  claim are_joined_by(confirmed, result, stand_in_of)

  List.filled_by(confirmed.size, at => {
    Match {
      first: stand_in_of[confirmed[at].first],
      second: stand_in_of[confirmed[at].second],
      score: 1.0 + F64(confirmed.size - at),
    }
  })
}
