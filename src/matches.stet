// Which listings match. Only the matches between stand-ins are listed, and the others follow.
import parallel
import ./similarity { Match }
import ./staff_pairs { Mark }
import ./stand_ins { StandIns }

pub type Matches {
  pub readonly stand_ins: StandIns,
  pub readonly listed: List<List<Match>>,  // In batches, and in no useful order.
}
  claim are_between_stand_ins(@listed, @stand_ins)

spec fn are_between_stand_ins(listed: [List<Match>], stand_ins: StandIns) -> Bool {
  every batch in listed {
    every pair in batch {
      stand_ins.is_own(pair.first) and stand_ins.is_own(pair.second)
    }
  }
}

pub fn Matches.of(take stand_ins: StandIns, take listed: List<List<Match>>) -> Matches {
  proved require are_between_stand_ins(listed, stand_ins)

  Matches { stand_ins, listed }
}

pub fn Matches.listing_count(self) -> Size { @stand_ins.of.size }

// Whether two listings match: they have the same stand-in, or their stand-ins are listed.
pub spec fn Matches.has(self, a: Int, b: Int) -> Bool {
  of = @stand_ins.of
  a != b
    and 0 <= a < of.size
    and 0 <= b < of.size
    and (of[a] == of[b] or is_listed(@listed, of[a], of[b]) or is_listed(@listed, of[b], of[a]))
}

pub spec fn is_listed(listed: [List<Match>], first: Int, second: Int) -> Bool {
  any batch in listed {
    any pair in batch { pair.first == first and pair.second == second }
  }
}

// Returns how many pairs of listings match, and how many of those are in different groups. A repeat
// has to be in its stand-in's group.
pub fn Matches.count(self, group_of: [u32]) -> (Int, Int) {
  @count_where((first, second) => group_of[first] != group_of[second])
}

// Returns how many matching pairs are in two groups that a mark stands between.
pub fn Matches.count_across_marks(self, group_of: [u32], marks: [Mark]) -> Int {
  var marked = Set<(u32, u32)>()
  for Mark { first, second } in marks {
    marked.add((group_of[first], group_of[second]))
    marked.add((group_of[second], group_of[first]))
  }

  @count_where((first, second) => {
    group_of[first] != group_of[second] and marked.has((group_of[first], group_of[second]))
  }).1
}

// Returns how many pairs of listings match, and how many of those have two stand-ins that pass a
// test.
inline fn Matches.count_where(self, is_split: pure fn(u32, u32) -> Bool) -> (Int, Int) {
  var stands_for = List.filled(@listing_count(), u32(0)), with_same_stand_in = 0
  for stand_in in @stand_ins.of {
    with_same_stand_in += stands_for[stand_in]
    stands_for[stand_in] += 1
  }

  counts = parallel.map(@listed, batch => {
    var all = 0, split = 0
    for pair in batch {
      pairs = Int(stands_for[pair.first]) * stands_for[pair.second]
      all += pairs
      if is_split(pair.first, pair.second) { split += pairs }
    }

    (all, split)
  })

  (with_same_stand_in + counts.sum(count => count.0), counts.sum(count => count.1))
}
