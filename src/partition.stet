// Listings in groups that can be joined, unless that would unite two that are marked as different,
// or that conflict.
import ./staff_pairs { Mark }
import ./values { Value, are_in_conflict, are_in_order, conflict, put_in_order }

// A group is named by a label, which is the position of a listing that started in it.
pub type Partition {
  pub readonly marks: List<Mark>,
  pub readonly stated: ProofOnly<List<List<Value>>>,  // Each listing's values.
  pub readonly labels: List<Size>,  // Each listing's group.
  members: List<List<Size>>,  // By label.
  rivals: List<List<Size>>,  // By label, the listings that a member is marked as different from.
  pooled: List<List<Value>>,  // By label, the values that any member states.
}
  claim @members.size == @labels.size and @rivals.size == @labels.size
  claim @stated.size == @labels.size and @pooled.size == @labels.size
  claim every label in @labels { label < @labels.size }
  claim every mark in @marks { mark.first < @labels.size and mark.second < @labels.size }

  // Listings that are marked as different are never in one group.
  claim every mark in @marks { @labels[mark.first] != @labels[mark.second] }

  // Nor are listings that conflict.
  claim separates_conflicts(@labels, @stated)

  // `members` and `rivals` say just what `labels` and `marks` do.
  claim every listing, label in @labels { @members[label].has(listing) }
  claim every label, group in @members {
    every listing in group { listing < @labels.size and @labels[listing] == label }
  }
  claim every mark in @marks {
    @rivals[@labels[mark.first]].has(mark.second) and @rivals[@labels[mark.second]].has(mark.first)
  }
  claim every label, listings in @rivals {
    every rival in listings {
      rival < @labels.size and is_rival(@marks, @labels, label, rival)
    }
  }

  // `pooled` says just what `labels` and `stated` do.
  claim every listing, label in @labels {
    every value in @stated[listing] { @pooled[label].has(value) }
  }
  claim every label, values in @pooled {
    are_in_order(values) and every value in values { is_stated(@stated, @labels, label, value) }
  }

pub spec fn separates_conflicts(labels: [Size], stated: [List<Value>]) -> Bool {
  labels.size == stated.size and every a in 0..labels.size {
    every b in 0..labels.size { labels[a] != labels[b] or not conflict(stated[a], stated[b]) }
  }
}

spec fn is_stated(stated: [List<Value>], labels: [Size], label: Size, value: Value) -> Bool {
  any listing, values in stated { has_label(labels, listing, label) and values.has(value) }
}

spec fn has_label(labels: [Size], listing: Size, label: Size) -> Bool {
  listing < labels.size and labels[listing] == label
}

spec fn is_rival(marks: [Mark], labels: [Size], label: Size, rival: Size) -> Bool {
  any mark in marks {
    mark.second == rival and has_label(labels, mark.first, label)
      or mark.first == rival and has_label(labels, mark.second, label)
  }
}

// Whether a mark has one listing in each of two groups.
pub spec fn has_mark_between(marks: [Mark], labels: [Size], a: Size, b: Size) -> Bool {
  any mark in marks {
    has_label(labels, mark.first, a) and has_label(labels, mark.second, b)
      or has_label(labels, mark.first, b) and has_label(labels, mark.second, a)
  }
}

// Whether a listing in one of two groups conflicts with a listing in the other.
pub spec fn has_conflict_between(stated: [List<Value>], labels: [Size], a: Size, b: Size) -> Bool {
  any first in 0..stated.size {
    any second in 0..stated.size {
      has_label(labels, first, a)
        and has_label(labels, second, b)
        and conflict(stated[first], stated[second])
    }
  }
}

pub spec fn must_stay_apart(
  marks: [Mark],
  stated: [List<Value>],
  labels: [Size],
  a: Size,
  b: Size,
) -> Bool {
  has_mark_between(marks, labels, a, b) or has_conflict_between(stated, labels, a, b)
}

// Starts with each listing in a group of its own.
pub fn Partition.new(size: Size, marks: [Mark], stated: [List<Value>]) -> Partition {
  proved require stated.size == size, every values in stated { are_in_order(values) }
  proved require every mark in marks { mark.first < size and mark.second < size }
  claim result.marks == marks and result.stated == stated and result.labels.size == size
  claim every listing, label in result.labels { label == listing }

  labels: List<Size> = List.filled_by(size, listing => listing)
  var rivals = List.filled(size, List<Size>())
  for mark in marks {
    rivals[mark.first].push(mark.second)
    rivals[mark.second].push(mark.first)
  }

  members: List<List<Size>> = List.filled_by(size, listing => [listing])
  Partition { marks, stated: proof_only(stated), labels, members, rivals, pooled: stated }
}

// Joins the groups of two listings, unless a mark or a conflict stands between them.
pub fn Partition.join_if_allowed(edit self, first: Size, second: Size) {
  proved require first < @labels.size, second < @labels.size
  claim @marks == old @marks and @stated == old @stated and @labels.size == old @labels.size
  claim if must_stay_apart(@marks, @stated, old @labels, old @labels[first], old @labels[second]) {
    @labels == old @labels
  } else {
    is_joined(@labels, old @labels, old @labels[first], old @labels[second])
      or is_joined(@labels, old @labels, old @labels[second], old @labels[first])
  }

  a = @labels[first]
  b = @labels[second]
  if a == b or @is_forbidden(a, b) or @conflicts(a, b) { return }

  // Moving the smaller group means that no listing moves more than log2(size) times.
  if @members[a].size < @members[b].size { @move_group(a, b) } else { @move_group(b, a) }
}

pub spec fn is_joined(after: [Size], before: [Size], from: Size, to: Size) -> Bool {
  after.size == before.size and every listing, label in before {
    after[listing] == if label == from { to } else { label }
  }
}

fn Partition.is_forbidden(self, a: Size, b: Size) -> Bool {
  proved require a < @labels.size, b < @labels.size
  claim result == has_mark_between(@marks, @labels, a, b)

  if @rivals[a].size < @rivals[b].size {
    @rivals[a].any(rival => @labels[rival] == b)
  } else {
    @rivals[b].any(rival => @labels[rival] == a)
  }
}

fn Partition.conflicts(self, a: Size, b: Size) -> Bool {
  proved require a < @labels.size, b < @labels.size
  claim result == has_conflict_between(@stated, @labels, a, b)

  // The members that state an attribute all have the same values for it, so a group can answer as
  // one listing.
  are_in_conflict(@pooled[a], @pooled[b])
}

fn Partition.move_group(edit self, from: Size, to: Size) {
  proved require from < @labels.size, to < @labels.size, from != to
  proved require not must_stay_apart(@marks, @stated, @labels, from, to)
  claim @marks == old @marks
    and @stated == old @stated
    and is_joined(@labels, old @labels, from, to)

  moved = replace(edit @members[from], [])
  for at, listing in moved {
    invariant every other, label in @labels {
      label == if moved[..at].has(other) { to } else { (old @labels)[other] }
    }

    @labels[listing] = to
  }

  @members[to].append(moved)
  moved_rivals = replace(edit @rivals[from], [])
  @rivals[to].append(moved_rivals)
  moved_values = replace(edit @pooled[from], [])
  @pooled[to].append(moved_values)
  put_in_order(edit @pooled[to])
}

test "a mark holds through a third listing" {
  var partition = Partition.new(4, [Mark { first: 0, second: 2 }], List.filled(4, List<Value>()))
  partition.join_if_allowed(0, 1)
  partition.join_if_allowed(1, 2)
  expect partition.labels == [0, 0, 2, 3]

  // Neither of these is marked, but each is now with one that is.
  partition.join_if_allowed(2, 3)
  partition.join_if_allowed(3, 1)
  expect partition.labels == [0, 0, 2, 2]
}
