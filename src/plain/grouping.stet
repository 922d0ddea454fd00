// Forms the groups from the matches, the staff's marks and the values that the listings state.
// This is the plain version. ../grouping is tested against it, and calls it where the order of the
// joins matters.
import ../partition { Partition, must_stay_apart, separates_conflicts }
import ../similarity { Match }
import ../staff_pairs { Mark }
import ../values { Value, are_in_order, conflict }

pub spec fn are_together(groups: [List<Size>], a: Size, b: Size) -> Bool {
  any group in groups { group.has(a) and group.has(b) }
}

// Whether no match leads from one of these listings to one that isn't among them.
pub spec fn is_closed(listings: [Size], matches: [Match]) -> Bool {
  every pair in matches { listings.has(pair.first) == listings.has(pair.second) }
}

// Returns the groups of the listings from 0 up to `size`. Groups and members are in catalog order.
pub fn form_groups(
  size: Size,
  matches: [Match],
  marks: [Mark],
  stated: [List<Value>],
) -> List<List<Size>> {
  proved require stated.size == size, every values in stated { are_in_order(values) }
  proved require every pair in matches { pair.first < size and pair.second < size }
  proved require every mark in marks { mark.first < size and mark.second < size }

  // Every listing is in exactly one group, once, and the groups hold nothing else.
  claim every listing in 0..size { result.sum(group => group.count_of(listing)) == 1 }
  claim every group in result {
    group.size > 0 and every listing in group { listing < size }
  }

  // Two listings that are marked as different never share a group.
  claim every mark in marks { not are_together(result, mark.first, mark.second) }

  // Nor do two that conflict.
  claim every a in 0..size {
    every b in 0..size {
      not (conflict(stated[a], stated[b]) and are_together(result, a, b))
    }
  }

  // Only a mark or a conflict keeps a match apart.
  claim every pair in matches {
    are_together(result, pair.first, pair.second)
      or (any mark in marks {
        are_together(result, mark.first, pair.first)
            and are_together(result, mark.second, pair.second)
          or are_together(result, mark.first, pair.second)
            and are_together(result, mark.second, pair.first)
      })
      or any a in 0..size {
        any b in 0..size {
          are_together(result, a, pair.first)
            and are_together(result, b, pair.second)
            and conflict(stated[a], stated[b])
        }
      }
  }

  // Only a chain of matches puts listings together: no group reaches out of a set that no match
  // does.
  claim every listings: List<Size> {
    if is_closed(listings, matches) {
      every a in 0..size {
        every b in 0..size {
          if are_together(result, a, b) { listings.has(a) == listings.has(b) }
        }
      }
    }
  }

  gather(label_listings(size, matches, marks, stated))
}

pub spec fn is_settled(pair: Match, marks: [Mark], stated: [List<Value>], labels: [Size]) -> Bool {
  pair.first < labels.size
    and pair.second < labels.size
    and (labels[pair.first] == labels[pair.second]
      or must_stay_apart(marks, stated, labels, labels[pair.first], labels[pair.second]))
}

pub spec fn follows_matches(labels: [Size], matches: [Match]) -> Bool {
  every listings: List<Size> {
    if is_closed(listings, matches) {
      every listing, label in labels { listings.has(listing) == listings.has(label) }
    }
  }
}

// Gives each listing a label, which is the same for all the listings in a group. Only the order of
// the scores matters, so ../grouping passes the joins of confirmed pairs among the matches.
pub fn label_listings(
  size: Size,
  matches: [Match],
  marks: [Mark],
  stated: [List<Value>],
) -> List<Size> {
  proved require stated.size == size, every values in stated { are_in_order(values) }
  proved require every pair in matches { pair.first < size and pair.second < size }
  proved require every mark in marks { mark.first < size and mark.second < size }
  claim result.size == size and follows_matches(result, matches)
  claim every mark in marks { result[mark.first] != result[mark.second] }
  claim separates_conflicts(result, stated)
  claim every pair in matches { is_settled(pair, marks, stated, result) }

  // A listing that matches both sides of a mark or a conflict goes to the side that it's more like.
  best_first = matches.sorted_by(pair => -pair.score)
  var grouped = Partition.new(size, marks, stated)
  for at, pair in best_first {
    // A label only spreads along a match, so each listing is linked to the one that names its
    // group.
    invariant follows_matches(grouped.labels, matches)
    invariant every done in best_first[..at] { is_settled(done, marks, stated, grouped.labels) }

    grouped.join_if_allowed(pair.first, pair.second)
  }

  grouped.labels
}

// Collects the listings that have the same label.
fn gather(labels: [Size]) -> List<List<Size>> {
  claim every listing in 0..labels.size { result.sum(group => group.count_of(listing)) == 1 }
  claim every group in result {
    group.size > 0 and every listing in group { listing < labels.size }
  }

  claim every a in 0..labels.size {
    every b in 0..labels.size { are_together(result, a, b) == (labels[a] == labels[b]) }
  }

  var groups = Map<Size, List<Size>>()
  for listing, label in labels {
    invariant every other in 0..labels.size {
      groups.values().sum(group => group.count_of(other)) == Int(other < listing)
    }

    invariant every key, group in groups {
      group.size > 0 and every member in group { member < listing and labels[member] == key }
    }

    invariant every done in 0..listing {
      groups.get(labels[done]) is some(group) and group.has(done)
    }

    groups.get_or_insert(label, []).push(listing)
  }

  groups.values()
}
