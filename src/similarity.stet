// The arithmetic of the old module's score, which the search's bounds rest on. The score of two
// descriptions is the number of words that are in both, divided by the number that are in either.

// Nothing scores above 1, so a threshold of 1 could only be a mistake.
pub type Threshold = Decimal(4) where 0 <= it < 1, "must be at least 0 and less than 1"

// Listings are named by their positions in the catalog, and `first` is the earlier one.
pub data Match { first: u32, second: u32, score: F64 }

const units_in_one = 10_000

// The number of words that are in both of two descriptions, neither of which repeats a word.
pub spec fn shared<T: Exact>(a: [T], b: [T]) -> Int { a.count(word => b.has(word)) }

// Whether two descriptions score above the threshold.
pub spec fn are_similar<T: Exact>(a: [T], b: [T], threshold: Threshold) -> Bool {
  shared(a, b) * 10_000 > threshold.units * (a.size + b.size - shared(a, b))
}

pub spec fn is_ascending(words: [Size]) -> Bool {
  every later in 0..words.size {
    every earlier in 0..later { words[earlier] < words[later] }
  }
}

// The same, for the narrower numbers that the fast code uses.
pub spec fn ascends(numbers: [u32]) -> Bool {
  every later in 0..numbers.size {
    every earlier in 0..later { numbers[earlier] < numbers[later] }
  }
}

// Whether descriptions of these sizes would score above the threshold if they shared this many
// words.
pub fn is_enough(shared_words: Size, a_size: Size, b_size: Size, threshold: Threshold) -> Bool {
  shared_words * units_in_one > threshold.units * (a_size + b_size - shared_words)
}

// The most words that a description can have which its match lacks. It's -1 if it can't match.
pub fn spare_words(size: Size, threshold: Threshold) -> Int {
  size - threshold.units * size / units_in_one - 1
}

// Returns the float that Python would read from the threshold's digits.
pub fn as_float(threshold: Threshold) -> F64 { F64(threshold.units) / F64(units_in_one) }

pub fn count_shared(a: [Size], b: [Size]) -> Size {
  proved require is_ascending(a), is_ascending(b)
  claim result == shared(a, b)

  var count = 0, b_at = 0
  for a_at, word in a {
    invariant a_at == a.size or every passed in 0..b_at { b[passed] < a[a_at] }

    while b_at < b.size and b[b_at] < word {
      invariant 0 <= b_at <= b.size and every passed in 0..b_at { b[passed] < word }

      b_at += 1
    }

    if b_at < b.size and b[b_at] == word { count += 1 }
  }

  count
}

test "shared words are counted" {
  expect count_shared([1, 3, 4, 9], [0, 3, 5, 9, 12]) == 2
  expect count_shared([], [1]) == 0
}

test "a score that equals the threshold isn't enough" {
  expect not is_enough(3, 4, 4, 0.6)
  expect is_enough(3, 4, 4, 0.5999)
  expect not is_enough(0, 0, 0, 0)
}
