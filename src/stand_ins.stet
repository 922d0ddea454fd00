// Lets one listing stand in for later ones that have the same words, so that they needn't be paired
// with each other, or with all that they match.
//
// That changes no group. Such listings have the best score, so they're joined before any others,
// and in catalog order: each goes to the first of their groups that no mark keeps it out of. The
// first listing of each of those groups stands in for the rest. Every other match of the group ties
// with one of that listing's, which comes earlier and decides whether the two groups are joined.
// A repeat states just the values that its stand-in does, so it adds no conflict to its group.
//
// Confirmed pairs are joined even earlier, and can bring a listing the marks and values of any
// other. And commas can give different values to listings that have the same words. In either case
// those first joins are made on trial, to see which listings end up together.
import parallel
import ./candidates { Pair }
import ./hash_index { HashIndex, mix }
import ./partition { Partition }
import ./rows { Rows }
import ./search_rules { words_in }
import ./staff_pairs { Confirmation, Mark }
import ./values { Value }
import ./variants { Variants }

// `of` has each listing's stand-in. Most stand for themselves, and the others are repeats.
pub type StandIns { pub readonly of: List<u32> }
  claim are_stand_ins(@of)

spec fn are_stand_ins(of: [u32]) -> Bool {
  every listing, stand_in in of { stand_in <= listing and of[stand_in] == stand_in }
}

pub spec fn StandIns.is_own(self, listing: Int) -> Bool {
  0 <= listing < @of.size and @of[listing] == listing
}

pub spec fn StandIns.are_all_own(self) -> Bool {
  every listing, stand_in in @of { stand_in == listing }
}

// Whether each repeat has some words, and they're just those of its stand-in.
pub spec fn StandIns.have_words_of(self, listings: Rows<u32>) -> Bool {
  @of.size == listings.count() and have_same_words(@of, listings)
}

spec fn have_same_words(stand_ins: [u32], listings: Rows<u32>) -> Bool {
  every listing, stand_in in stand_ins {
    stand_in == listing
      or words_in(listings, listing).size > 0
        and words_in(listings, stand_in) == words_in(listings, listing)
  }
}

// Whether no two listings that are marked as different have the same stand-in.
pub spec fn StandIns.keep_apart(self, marks: [Mark]) -> Bool {
  every mark in marks {
    mark.first < @of.size and mark.second < @of.size and @of[mark.first] != @of[mark.second]
  }
}

// Has every listing stand for itself.
pub fn StandIns.own(count: Size) -> StandIns {
  claim result.of.size == count and result.are_all_own()

  StandIns { of: List.filled_by(count, listing => u32(listing)) }
}

// `listings` has each listing's words in ascending order.
pub fn StandIns.choose(
  listings: Rows<u32>,
  confirmed: [Confirmation],
  marks: [Mark],
  variants: Variants,
) -> StandIns {
  require confirmed.all(pair => pair.first < listings.count() and pair.second < listings.count())
  require every mark in marks {
    mark.first < listings.count() and mark.second < listings.count()
  }

  claim result.have_words_of(listings) and result.keep_apart(marks)
  claim variants.state_same_as(result.of)

  // The trial would give the same stand-ins where only marks can divide the listings. But it makes
  // a group for every listing, which takes 30 MB and 4% of the time for 500,000 of them, while
  // `divide_at_marks` only looks at those that are marked.
  var of = find_firsts(listings)
  only_marks_divide = confirmed.is_empty() and variants.find_unlike(of).is_empty()
  if only_marks_divide {
    divide_at_marks(edit of, marks)
  } else {
    of = divide_by_labels(of, join_on_trial(of, confirmed, marks, variants), variants)
  }

  StandIns { of }
}

pub inline fn StandIns.is_repeat(self, listing: Size) -> Bool {
  claim result == not @is_own(listing)

  @of[listing] != listing
}

// Pairs each repeat with its stand-in.
pub fn StandIns.repeats(self) -> List<Pair> {
  var pairs = List<Pair>()
  for listing, stand_in in @of {
    if stand_in != listing { pairs.push(Pair { first: stand_in, second: u32(listing) }) }
  }

  pairs
}

// Returns for each listing the first one that has the same words. One with no words matches
// nothing, so it's its own first.
fn find_firsts(listings: Rows<u32>) -> List<u32> {
  claim result.size == listings.count()
    and are_stand_ins(result)
    and have_same_words(result, listings)

  hashes = parallel.filled_by(listings.count(), listing => hash_words(listings.row(listing)))
  var index = HashIndex.new(hashes.size), firsts = List<u32>()
  firsts.reserve_exact(hashes.size)
  for listing, hash in hashes {
    invariant firsts.size == listing and index.is_below(listing)
    invariant are_stand_ins(firsts) and have_same_words(firsts, listings)

    if hashes.get(listing + 16) is some(later) { index.prefetch(later) }
    firsts.push(u32(listing))
    if listings.size_of(listing) == 0 { continue }

    same =
      index.find_or_add(hash, u32(listing), other => listings.row(other) == listings.row(listing))
    firsts[listing] = firsts[same]
  }

  firsts
}

inline fn hash_words(words: [u32]) -> u32 {
  var state: u64 = 1
  for word in words { state = mix(state, word) }
  u32.wrap(state)
}

// Takes each listing's first, and gives another stand-in to those that a mark keeps from it.
fn divide_at_marks(edit stand_ins: [u32], marks: [Mark]) {
  spec firsts = old stand_ins
  proved require are_stand_ins(stand_ins)
  proved require every mark in marks {
    mark.first < stand_ins.size and mark.second < stand_ins.size
  }

  claim are_stand_ins(stand_ins) and divides(stand_ins, firsts)
  claim every mark in marks { stand_ins[mark.first] != stand_ins[mark.second] }

  rivals_of = find_earlier_rivals(stand_ins, marks)
  marked = rivals_of.keys().sorted()
  prove every later in 0..marked.size {
    every earlier in 0..later { marked[earlier] < marked[later] }
  }

  var choices_for = Map<u32, List<u32>>()  // By a first, the stand-ins that have its words.
  for at, listing in marked {
    invariant are_stand_ins(stand_ins) and divides(stand_ins, firsts)
    invariant every later, stand_in in stand_ins {
      at > 0 and later <= marked[at - 1] or stand_in == firsts[later]
    }

    invariant every first, choices in choices_for {
      every choice in choices {
        at > 0
          and choice <= marked[at - 1]
          and stand_ins[choice] == choice
          and firsts[choice] == first
      }
    }

    invariant every done in 0..at {
      every rival in rivals_of[marked[done]] { stand_ins[rival] != stand_ins[marked[done]] }
    }

    barred = Set.of(rivals_of[listing].map(rival => stand_ins[rival]))
    edit choices = choices_for.get_or_insert(stand_ins[listing], [stand_ins[listing]])
    stand_ins[listing] = choices.first_where(choice => not barred.has(choice)) else u32(listing)
    if stand_ins[listing] == listing { choices.push(u32(listing)) }
  }
}

// Returns for each listing the earlier ones that it's marked as different from, if they have its
// first.
fn find_earlier_rivals(firsts: [u32], marks: [Mark]) -> Map<Size, List<Size>> {
  proved require every mark in marks { mark.first < firsts.size and mark.second < firsts.size }
  claim every listing, rivals in result {
    listing < firsts.size
      and rivals.size > 0
      and every rival in rivals { rival < listing and firsts[rival] == firsts[listing] }
  }

  claim every mark in marks {
    firsts[mark.first] != firsts[mark.second]
      or result.get(max(mark.first, mark.second)) is some(rivals)
        and rivals.has(min(mark.first, mark.second))
  }

  var rivals_of = Map<Size, List<Size>>()
  for Mark { first, second } in marks {
    if firsts[first] == firsts[second] {
      rivals_of.get_or_insert(max(first, second), []).push(min(first, second))
    }
  }

  rivals_of
}

// Joins the confirmed pairs, and then the pairs of listings that have the same first, in catalog
// order. Returns the label of each listing's group.
fn join_on_trial(
  firsts: [u32],
  confirmed: [Confirmation],
  marks: [Mark],
  variants: Variants,
) -> List<Size> {
  proved require are_stand_ins(firsts), staff_pairs.are_within(confirmed, firsts.size)
  proved require every mark in marks { mark.first < firsts.size and mark.second < firsts.size }
  claim result.size == firsts.size
  claim every mark in marks { result[mark.first] != result[mark.second] }

  stated = List.filled_by(firsts.size, listing => variants.of(listing).list())
  var grouped = Partition.new(firsts.size, marks, stated)
  for pair in confirmed { grouped.join_if_allowed(pair.first, pair.second) }

  // By a first, the listings with its words that aren't yet with an earlier one. Only those take a
  // turn, since a join that was refused once would be refused again.
  var waiting_for = Map<u32, List<Size>>()
  for listing, first in firsts {
    invariant are_below(waiting_for, firsts.size)

    if first != listing { waiting_for.get_or_insert(first, [first]).push(listing) }
  }

  for listing, first in firsts {
    invariant are_below(waiting_for, firsts.size)

    edit waiting = waiting_for.get(first) else continue
    if waiting.first() != listing { continue }
    for other in waiting { grouped.join_if_allowed(listing, other) }
    waiting.retain(other => grouped.labels[other] != grouped.labels[listing])
  }

  grouped.labels
}

spec fn are_below(lists: Map<u32, List<Size>>, size: Int) -> Bool {
  every _, listings in lists {
    every listing in listings { listing < size }
  }
}

// Returns for each listing the earliest that has its first, its label and its values.
fn divide_by_labels(firsts: [u32], labels: [Size], variants: Variants) -> List<u32> {
  proved require are_stand_ins(firsts), labels.size == firsts.size
  claim are_stand_ins(result) and divides(result, firsts)
  claim every listing, stand_in in result { labels[stand_in] == labels[listing] }
  claim variants.state_same_as(result)

  var stand_ins = List<u32>(), others = Map<(u32, Size, List<Value>), u32>()
  stand_ins.reserve_exact(firsts.size)
  for listing, first in firsts {
    invariant stand_ins.size == listing and are_stand_ins(stand_ins)
    invariant every done, stand_in in stand_ins {
      firsts[stand_in] == firsts[done] and labels[stand_in] == labels[done]
    }

    invariant every key, other in others {
      other < listing
        and stand_ins[other] == other
        and firsts[other] == key.0
        and labels[other] == key.1
        and variants.stated_by(other) == key.2
    }

    values = variants.of(listing)
    if labels[listing] == labels[first] and values == variants.of(first) {
      stand_ins.push(first)
    } else {
      stand_ins.push(others.get_or_insert((first, labels[listing], values.list()), u32(listing)))
    }
  }

  stand_ins
}

// Whether each listing's stand-in has the same first as it does.
spec fn divides(stand_ins: [u32], firsts: [u32]) -> Bool {
  stand_ins.size == firsts.size and every listing, stand_in in stand_ins {
    stand_in < firsts.size and firsts[stand_in] == firsts[listing]
  }
}
