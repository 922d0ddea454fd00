// What merging two ascending lists of words shows about how many they share.
import ./similarity { ascends, shared }

pub fn count_by_merging(a: [u32], b: [u32]) -> Size {
  proved require ascends(a), ascends(b)
  claim result == shared(a, b)

  var count: Size = 0, a_at: Size = 0, b_at: Size = 0
  while a_at < a.size and b_at < b.size {
    invariant a_at <= a.size
      and b_at <= b.size
      and count + shared_from(a, b, a_at, b_at) == shared(a, b)

    proof merge_steps(a, b, a_at, b_at)
    (a_word, b_word) = (a[a_at], b[b_at])
    count += Int(a_word == b_word)
    a_at += Int(a_word <= b_word)
    b_at += Int(b_word <= a_word)
  }

  count
}

// How many words are shared from these positions on.
pub spec fn shared_from(a: [u32], b: [u32], a_at: Int, b_at: Int) -> Int {
  opaque

  if 0 <= a_at <= a.size and 0 <= b_at <= b.size { shared(a[a_at..], b[b_at..]) } else { 0 }
}

pub proof fn merge_steps(a: [u32], b: [u32], a_at: Int, b_at: Int) {
  require ascends(a), ascends(b), 0 <= a_at < a.size, 0 <= b_at < b.size
  claim shared_from(a, b, a_at, b_at)
    == if a[a_at] < b[b_at] {
      shared_from(a, b, a_at + 1, b_at)
    } else if a[a_at] > b[b_at] {
      shared_from(a, b, a_at, b_at + 1)
    } else {
      1 + shared_from(a, b, a_at + 1, b_at + 1)
    }
}

// Two lists share no more words than either has left.
pub proof fn shared_is_bounded(a: [u32], b: [u32], a_at: Int, b_at: Int) {
  require ascends(a), ascends(b), 0 <= a_at <= a.size, 0 <= b_at <= b.size
  decreases a.size - a_at + b.size - b_at
  claim 0 <= shared_from(a, b, a_at, b_at) <= min(a.size - a_at, b.size - b_at)

  if a_at < a.size and b_at < b.size {
    merge_steps(a, b, a_at, b_at)
    shared_is_bounded(a, b, a_at + Int(a[a_at] <= b[b_at]), b_at + Int(b[b_at] <= a[a_at]))
  }
}

// The positions of the next shared word, or the two ends if there's none.
pub spec fn next_shared(a: [u32], b: [u32], a_at: Int, b_at: Int) -> (Int, Int) {
  decreases a.size - a_at + b.size - b_at
  claim 0 <= result.0 <= a.size and 0 <= result.1 <= b.size
  claim min(a_at, a.size) <= result.0 and min(b_at, b.size) <= result.1
  claim if result.0 < a.size {
    result.1 < b.size and a[result.0] == b[result.1]
  } else {
    result.1 == b.size
  }

  if not (0 <= a_at < a.size and 0 <= b_at < b.size) { return (a.size, b.size) }
  if a[a_at] == b[b_at] { return (a_at, b_at) }
  if a[a_at] < b[b_at] {
    next_shared(a, b, a_at + 1, b_at)
  } else {
    next_shared(a, b, a_at, b_at + 1)
  }
}

pub proof fn next_shared_skips_none(a: [u32], b: [u32], a_at: Int, b_at: Int) {
  require ascends(a), ascends(b), 0 <= a_at <= a.size, 0 <= b_at <= b.size
  decreases a.size - a_at + b.size - b_at

  spec next = next_shared(a, b, a_at, b_at)
  claim shared_from(a, b, a_at, b_at) == shared_from(a, b, next.0, next.1)

  if a_at < a.size and b_at < b.size and a[a_at] != b[b_at] {
    merge_steps(a, b, a_at, b_at)
    next_shared_skips_none(a, b, a_at + Int(a[a_at] < b[b_at]), b_at + Int(b[b_at] < a[a_at]))
  }
}

// No shared word comes before the next one.
pub proof fn next_shared_is_first(a: [u32], b: [u32], a_at: Int, b_at: Int, in_a: Int, in_b: Int) {
  require ascends(a), ascends(b), 0 <= a_at <= in_a < a.size, 0 <= b_at <= in_b < b.size
  require a[in_a] == b[in_b]
  decreases a.size - a_at + b.size - b_at
  claim next_shared(a, b, a_at, b_at).0 <= in_a

  if a[a_at] != b[b_at] {
    next_shared_is_first(
      a,
      b,
      a_at + Int(a[a_at] < b[b_at]),
      b_at + Int(b[b_at] < a[a_at]),
      in_a,
      in_b,
    )
  }
}
