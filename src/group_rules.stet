// The rules that the groups keep, for the claims of the code that forms and prints them.
import ./matches { Matches }
import ./rows { Rows }
import ./staff_pairs { Confirmation, Mark }
import ./variants { Variants }

pub spec fn all_hold(
  groups: Rows<u32>,
  size: Size,
  matches: Matches,
  confirmed: [Confirmation],
  marks: [Mark],
  variants: Variants,
) -> Bool {
  opaque

  has_each_once(groups, size)
    and keeps_marks_apart(groups, marks)
    and keeps_conflicts_apart(groups, size, variants)
    and splits_only_with_cause(groups, matches, marks, variants)
    and joins_confirmed(groups, size, confirmed, marks, variants)
    and joins_only_by_chains(groups, size, matches, confirmed)
}

// Every listing is in exactly one group, once. The groups hold nothing else, and none is empty.
pub spec fn has_each_once(groups: Rows<u32>, size: Int) -> Bool {
  (every listing in 0..size { groups.items.count(member => member == listing) == 1 })
    and (every member in groups.items { member < size })
    and (every group in groups.all() { group.size > 0 })
}

pub spec fn are_together(groups: Rows<u32>, a: Int, b: Int) -> Bool {
  any group in groups.all() {
    (any member in group { member == a }) and (any member in group { member == b })
  }
}

// Two listings that are marked as different never share a group.
pub spec fn keeps_marks_apart(groups: Rows<u32>, marks: [Mark]) -> Bool {
  every mark in marks { not are_together(groups, mark.first, mark.second) }
}

// Two listings that conflict never share a group.
pub spec fn keeps_conflicts_apart(groups: Rows<u32>, size: Size, variants: Variants) -> Bool {
  every a in 0..size {
    every b in 0..size {
      not (variants.have_conflict(a, b) and are_together(groups, a, b))
    }
  }
}

// Only a mark or a conflict between their two groups keeps the listings of a match apart.
pub spec fn splits_only_with_cause(
  groups: Rows<u32>,
  matches: Matches,
  marks: [Mark],
  variants: Variants,
) -> Bool {
  every a in 0..matches.listing_count() {
    every b in 0..matches.listing_count() {
      not matches.has(a, b)
        or are_together(groups, a, b)
        or has_mark_between(groups, marks, a, b)
        or has_conflict_between(groups, matches.listing_count(), variants, a, b)
    }
  }
}

// The listings of a confirmed pair share a group, unless a mark or a conflict is between their two.
pub spec fn joins_confirmed(
  groups: Rows<u32>,
  size: Size,
  confirmed: [Confirmation],
  marks: [Mark],
  variants: Variants,
) -> Bool {
  every pair in confirmed {
    are_together(groups, pair.first, pair.second)
      or has_mark_between(groups, marks, pair.first, pair.second)
      or has_conflict_between(groups, size, variants, pair.first, pair.second)
  }
}

spec fn has_mark_between(groups: Rows<u32>, marks: [Mark], a: Int, b: Int) -> Bool {
  any mark in marks {
    are_together(groups, mark.first, a) and are_together(groups, mark.second, b)
      or are_together(groups, mark.first, b) and are_together(groups, mark.second, a)
  }
}

spec fn has_conflict_between(
  groups: Rows<u32>,
  size: Size,
  variants: Variants,
  a: Int,
  b: Int,
) -> Bool {
  any with_a in 0..size {
    any with_b in 0..size {
      are_together(groups, with_a, a)
        and are_together(groups, with_b, b)
        and variants.have_conflict(with_a, with_b)
    }
  }
}

// Whether no match or confirmed pair leads from one of these listings to one that isn't among them.
pub spec fn has_whole_chains(
  listings: [Size],
  matches: Matches,
  confirmed: [Confirmation],
) -> Bool {
  (every a in 0..matches.listing_count() {
    every b in 0..matches.listing_count() {
      if matches.has(a, b) { listings.has(a) == listings.has(b) }
    }
  }) and every pair in confirmed { listings.has(pair.first) == listings.has(pair.second) }
}

// Only a chain of matches and confirmed pairs puts listings together: no group reaches out of a set
// that none of those does.
pub spec fn joins_only_by_chains(
  groups: Rows<u32>,
  size: Size,
  matches: Matches,
  confirmed: [Confirmation],
) -> Bool {
  every listings: List<Size> {
    if has_whole_chains(listings, matches, confirmed) {
      every a in 0..size {
        every b in 0..size {
          if are_together(groups, a, b) { listings.has(a) == listings.has(b) }
        }
      }
    }
  }
}
