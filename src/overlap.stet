// What merging two ascending lists of words shows about how many they share. It's only for proofs.
import ./similarity { ascends, shared }

// How many words are shared from these positions on.
pub spec fn shared_from(a: [u32], b: [u32], a_at: Int, b_at: Int) -> Int {
  opaque

  if 0 <= a_at <= a.size and 0 <= b_at <= b.size { shared(a[a_at..], b[b_at..]) } else { 0 }
}

pub proof fn merge_steps(a: [u32], b: [u32], a_at: Int, b_at: Int) {
  require ascends(a), ascends(b), 0 <= a_at < a.size, 0 <= b_at < b.size
  claim shared_from(a, b, a_at, b_at)
    == if a[a_at] < b[b_at] {
      shared_from(a, b, a_at + 1, b_at)
    } else if a[a_at] > b[b_at] {
      shared_from(a, b, a_at, b_at + 1)
    } else {
      1 + shared_from(a, b, a_at + 1, b_at + 1)
    }
}

// Two lists share no more words than either has left.
pub proof fn shared_is_bounded(a: [u32], b: [u32], a_at: Int, b_at: Int) {
  require ascends(a), ascends(b), 0 <= a_at <= a.size, 0 <= b_at <= b.size
  decreases a.size - a_at + b.size - b_at
  claim 0 <= shared_from(a, b, a_at, b_at) <= min(a.size - a_at, b.size - b_at)

  if a_at < a.size and b_at < b.size {
    merge_steps(a, b, a_at, b_at)
    shared_is_bounded(a, b, a_at + Int(a[a_at] <= b[b_at]), b_at + Int(b[b_at] <= a[a_at]))
  }
}

// The positions of the next shared word, or the two ends if there's none.
pub spec fn next_shared(a: [u32], b: [u32], a_at: Int, b_at: Int) -> (Int, Int) {
  decreases a.size - a_at + b.size - b_at
  claim 0 <= result.0 <= a.size and 0 <= result.1 <= b.size
  claim min(a_at, a.size) <= result.0 and min(b_at, b.size) <= result.1
  claim if result.0 < a.size {
    result.1 < b.size and a[result.0] == b[result.1]
  } else {
    result.1 == b.size
  }

  if not (0 <= a_at < a.size and 0 <= b_at < b.size) { return (a.size, b.size) }
  if a[a_at] == b[b_at] { return (a_at, b_at) }
  if a[a_at] < b[b_at] {
    next_shared(a, b, a_at + 1, b_at)
  } else {
    next_shared(a, b, a_at, b_at + 1)
  }
}

pub proof fn next_shared_skips_none(a: [u32], b: [u32], a_at: Int, b_at: Int) {
  require ascends(a), ascends(b), 0 <= a_at <= a.size, 0 <= b_at <= b.size
  decreases a.size - a_at + b.size - b_at

  spec next = next_shared(a, b, a_at, b_at)
  claim shared_from(a, b, a_at, b_at) == shared_from(a, b, next.0, next.1)

  if a_at < a.size and b_at < b.size and a[a_at] != b[b_at] {
    merge_steps(a, b, a_at, b_at)
    next_shared_skips_none(a, b, a_at + Int(a[a_at] < b[b_at]), b_at + Int(b[b_at] < a[a_at]))
  }
}
