// The pairs of listings that staff have decided about. The two kinds are read in the same way, but
// they're different types, so that one can't be passed for the other.
import ./plain/catalog as plain { Problem }

// Staff have said that these two listings are different products.
pub data Mark { first: Size, second: Size } where first != second

// Staff have said that these two listings are the same product.
pub data Confirmation { first: Size, second: Size }

// What it takes to read a file of pairs.
pub trait StaffPair: Owned {
  spec listings(self) -> (Size, Size)

  of(first: Size, second: Size) -> Self
    require first != second
    claim result.listings() == (first, second)

  // What's wrong with a row that has this id twice.
  problem_with(id: Str) -> Problem
}

pub Mark is StaffPair {
  spec fn listings(self) -> (Size, Size) { (@first, @second) }
  fn of(first: Size, second: Size) -> Mark { Mark { first, second } }
  fn problem_with(id: Str) -> Problem { :marked_against_itself(id) }
}

pub Confirmation is StaffPair {
  spec fn listings(self) -> (Size, Size) { (@first, @second) }
  fn of(first: Size, second: Size) -> Confirmation { Confirmation { first, second } }
  fn problem_with(id: Str) -> Problem { :paired_with_itself(id) }
}

pub spec fn are_within(confirmed: [Confirmation], size: Int) -> Bool {
  every pair in confirmed { pair.first < size and pair.second < size }
}
