// Forms the same groups as plain/grouping, faster. The order of the joins only matters where a
// chain of them links the two sides of a mark, or listings whose values differ. So this makes every
// join, and then has plain/grouping divide just those sets of listings.
part proofs/grouping

import parallel
import ./group_rules {
  are_together, has_each_once, has_whole_chains, joins_confirmed, joins_only_by_chains,
  keeps_conflicts_apart, keeps_marks_apart, splits_only_with_cause,
}
import ./joining { Join }
import ./matches { Matches }
import ./partition { has_conflict_between, separates_conflicts }
import ./plain/grouping as plain { follows_matches, is_settled, label_listings }
import ./rows { Dealer, Rows, count_by_pieces, items_are_rows }
import ./staff_pairs { Confirmation, Mark }
import ./values { Value }
import ./variants { Variants }

// This only divides the work between cores.
const part_count = 16

// Returns the groups of all the listings. Groups and members are in catalog order.
pub fn group_listings(
  matches: Matches,
  confirmed: [Confirmation],
  marks: [Mark],
  variants: Variants,
) -> Rows<u32> {
  proved require matches.stand_ins.keep_apart(marks), variants.state_same_as(matches.stand_ins.of)
  proved require staff_pairs.are_within(confirmed, matches.listing_count())
  claim has_each_once(result, matches.listing_count())
  claim keeps_marks_apart(result, marks)
  claim keeps_conflicts_apart(result, matches.listing_count(), variants)
  claim splits_only_with_cause(result, matches, marks, variants)
  claim joins_confirmed(result, matches.listing_count(), confirmed, marks, variants)
  claim joins_only_by_chains(result, matches.listing_count(), matches, confirmed)

  // A repeat hands its marks and confirmed pairs to its stand-in, and goes wherever that does.
  stand_in_of = matches.stand_ins.of
  handed =
    marks.map(mark => Mark { first: stand_in_of[mark.first], second: stand_in_of[mark.second] })
  joins: [List<Join>] = if confirmed.is_empty() {
    matches.listed  // This saves copying them.
  } else {
    matches.listed + [joining.as_joins(confirmed, stand_in_of)]
  }

  prove are_joins_of(joins, matches, confirmed)
  labels = label(matches.listing_count(), joins, handed, variants)
  followed = stand_in_of.map(stand_in => labels[stand_in])
  proof repeats_stay_in_chains(matches, confirmed, joins, labels, followed)
  proof repeats_add_no_conflict(matches, confirmed, joins, variants, labels, followed)
  proof confirmed_are_settled(matches, confirmed, joins, handed, variants, labels)
  prove every pair in confirmed {
    is_decided(followed, marks, variants, pair.first, pair.second)
  }

  spec final_labels = followed
  collected = collect(followed)
  proof confirmed_are_joined(collected, final_labels, confirmed, marks, variants)
  collected
}

// Labels each listing with a member of its group, which is the same for the whole group.
fn label(size: Size, joins: [List<Join>], marks: [Mark], variants: Variants) -> List<u32> {
  proved require are_within(joins, size), are_marks_within(marks, size)
  claim result.size == size and follows_chains(result, joins)
  claim separates(result, marks)
  claim has_no_conflict(result, variants)
  claim settles(result, joins, marks, variants)

  firsts = link(size, joins)
  contested = marks.filter(mark => firsts[mark.first] == firsts[mark.second])
  unlike = variants.find_unlike(firsts)
  if contested.is_empty() and unlike.is_empty() { return firsts }

  labels = divide(firsts, joins, contested, variants, unlike)
  prove every mark in marks { not agree(labels, mark.first, mark.second) } by {
    labels_stay_in_sets(labels, firsts, joins, mark.first, mark.second)
  }

  labels
}

// Makes a group of the listings that have the same label.
fn collect(take labels: List<u32>) -> Rows<u32> {
  claim has_each_once(result, labels.size)
  claim every a in 0..labels.size {
    every b in 0..labels.size { are_together(result, a, b) == (labels[a] == labels[b]) }
  }

  (group_of, sizes) = number_groups(labels)
  spec count = sizes.size
  var dealer = Dealer.new(sizes, u32(0))
  for listing, group in group_of {
    invariant dealer.dealt().size == count
    invariant every other in 0..group_of.size {
      dealer.dealt().sum(row => row.count(member => member == other)) == Int(other < listing)
    }

    invariant every number, row in dealer.dealt() {
      every member in row { member < listing and group_of[member] == number }
    }

    invariant every done in 0..listing {
      any member in dealer.dealt()[group_of[done]] { member == done }
    }

    dealer.deal(group, u32(listing))
  }

  collected = dealer.finish()
  proof items_are_rows(collected)
  prove every listing in 0..labels.size {
    collected.items.count(member => member == listing) == 1
  } by {
    count_by_pieces(collected.all(), member => member == listing)
  }

  collected
}

// Returns each listing's group and each group's size. Groups are in the order of their first
// listings.
fn number_groups(labels: [u32]) -> (List<u32>, List<Size>) {
  claim result.0.size == labels.size and every group in result.0 { group < result.1.size }
  claim every group in 0..result.1.size {
    any number in result.0 { number == group }
  }

  claim every a in 0..labels.size {
    every b in 0..labels.size { (result.0[a] == result.0[b]) == (labels[a] == labels[b]) }
  }

  // A label's entry is one more than its group, or 0 until it's met.
  var entries = List.filled(labels.size, u32(0)), group_of = List<u32>(), sizes = List<Size>()
  group_of.reserve_exact(labels.size)
  for listing, its_label in labels {
    invariant group_of.size == listing and entries.size == labels.size
    invariant every entry in entries { entry <= sizes.size }
    invariant every done in 0..listing {
      labels[done] < entries.size and group_of[done] + 1 == entries[labels[done]]
    }

    invariant every a in 0..entries.size {
      every b in 0..entries.size { a == b or entries[a] == 0 or entries[a] != entries[b] }
    }

    if entries[its_label] == 0 {
      sizes.push(0)
      entries[its_label] = u32(sizes.size)
    }

    group = entries[its_label] - 1
    group_of.push(group)
    sizes[group] += 1
  }

  (group_of, sizes)
}

// Returns for each listing the first one that a chain of joins links it to.
fn link(size: Size, joins: [List<Join>]) -> List<u32> {
  proved require are_within(joins, size)
  claim result.size == size and follows_chains(result, joins)
  claim every batch in joins { unites(result, batch) }

  var parents = List.filled_by(size, listing => u32(listing))
  spec var roots = parents
  for number, batch in joins {
    invariant parents.size == size and is_forest(parents, roots) and follows_chains(roots, joins)
    invariant every done in 0..number { unites(roots, joins[done]) }

    for at, pair in batch {
      invariant parents.size == size and is_forest(parents, roots) and follows_chains(roots, joins)
      invariant unites(roots, batch[..at])

      a = root(edit parents, pair.first, proof_only(roots))
      b = root(edit parents, pair.second, proof_only(roots))
      parents[max(a, b)] = min(a, b)
      spec roots = relabeled(roots, max(a, b), min(a, b))
    }
  }

  // A parent is earlier than its child, so it already has its root.
  for listing in 0..size {
    invariant is_forest(parents, roots)
      and every done in 0..listing { parents[done] == roots[done] }

    parents[listing] = parents[parents[listing]]
  }

  parents
}

inline fn root(edit parents: [u32], listing: u32, roots: ProofOnly<List<u32>>) -> u32 {
  proved require is_forest(parents, roots), listing < parents.size
  claim is_forest(parents, roots) and result == roots[listing]

  var at = listing
  while parents[at] != at {
    parents[at] = parents[parents[at]]
    at = parents[at]
  }

  at
}

// Divides each linked set that has a mark inside it, or a listing that's `unlike` its first.
// Returns every listing's label.
fn divide(
  firsts: [u32],
  joins: [List<Join>],
  marks: [Mark],
  variants: Variants,
  unlike: [Size],
) -> List<u32> {
  proved require are_within(joins, firsts.size), are_marks_within(marks, firsts.size)
  proved require follows_chains(firsts, joins), every batch in joins { unites(firsts, batch) }
  proved require every mark in marks { firsts[mark.first] == firsts[mark.second] }
  proved require every listing, first in firsts {
    unlike.has(listing) or variants.stated_by(listing) == variants.stated_by(first)
  }

  claim result.size == firsts.size and follows_chains(result, joins)
  claim separates(result, marks)
  claim has_no_conflict(result, variants)
  claim settles(result, joins, marks, variants)

  layout = Layout.of(choose_parts(firsts, marks.map(mark => mark.first) + unlike))
  joins_in = deal_joins(layout, joins)
  all_joins: ProofOnly<List<List<Join>>> = proof_only(joins)
  labels_in = parallel.filled_by(part_count, part => {
    label_part(layout, part, joins_in[part], marks, variants, all_joins)
  })

  labels = List.filled_by(firsts.size, listing => {
    part = layout.part_of[listing]
    if part < part_count { labels_in[part][layout.place[listing]] } else { firsts[listing] }
  })

  proof parts_are_combined(layout, firsts, joins, marks, variants, labels_in, labels)
  labels
}

// Gives each linked set that has one of the `listings` to one part. The rest are in `part_count`,
// which is no part.
fn choose_parts(firsts: [u32], listings: [Size]) -> List<u8> {
  claim result.size == firsts.size
  claim every listing in listings { listing < result.size and result[listing] < part_count }
  claim every a in 0..firsts.size {
    every b in 0..firsts.size { firsts[a] != firsts[b] or result[a] == result[b] }
  }

  var part_of_set = List.filled(firsts.size, u8(part_count))
  for listing in listings {
    part_of_set[firsts[listing]] = u8(firsts[listing] % part_count)
  }

  firsts.map(first => part_of_set[first])
}

// Each listing's part, and its place among that part's members.
type Layout { part_of: List<u8>, place: List<u32>, members: List<List<u32>> }
  claim @place.size == @part_of.size and are_placed(@part_of, @place, @members)

fn Layout.of(take part_of: List<u8>) -> Layout {
  claim result.part_of == part_of

  var members = List.filled(part_count, List<u32>()), place = List<u32>()
  place.reserve_exact(part_of.size)
  for listing, part in part_of {
    if part < part_count {
      place.push(u32(members[part].size))
      members[part].push(u32(listing))
    } else {
      place.push(0)
    }
  }

  Layout { part_of, place, members }
}

// Returns each part's joins.
fn deal_joins(layout: Layout, joins: [List<Join>]) -> List<List<Join>> {
  claim result.size == part_count
  claim every part in 0..part_count { identical(result[part], layout.joins_in(part, joins)) }

  var dealt = List.filled(part_count, List<Join>())
  for number, batch in joins {
    invariant every part in 0..part_count {
      identical(dealt[part], layout.joins_in(part, joins[..number]))
    }

    for at, pair in batch {
      invariant every part in 0..part_count {
        identical(
          dealt[part],
          layout.joins_in(part, joins[..number])
            + batch[..at].filter(done => layout.is_in(part, done.first)),
        )
      }

      if edit dealt.get(layout.part_of[pair.first]) is some(its_joins) { its_joins.push(pair) }
    }
  }

  dealt
}

// Returns the label of each of a part's members.
fn label_part(
  layout: Layout,
  part: Size,
  its_joins: [Join],
  marks: [Mark],
  variants: Variants,
  joins: ProofOnly<List<List<Join>>>,
) -> List<u32> {
  proved require part < part_count, layout.cuts_nothing(joins, marks)
  proved require identical(its_joins, layout.joins_in(part, joins))
  claim layout.separates(part, result, marks)
  claim layout.has_no_conflict(part, result, variants)
  claim layout.settles(part, result, joins, marks, variants)
  claim layout.follows_chains(part, result, joins)

  (members, place) = (layout.members[part], layout.place)
  placed_joins =
    its_joins.map(pair => Join { ..pair, first: place[pair.first], second: place[pair.second] })
  prove layout.has_joins(part, placed_joins, joins)
  in_order = placed_joins.sorted_by(pair => (pair.first, pair.second))
  placed_marks = marks
    .filter(mark => layout.part_of[mark.first] == part)
    .map(mark => Mark { first: place[mark.first], second: place[mark.second] })
  stated = members.map(member => variants.of(member).list())
  places = label_listings(members.size, in_order, placed_marks, stated)
  labels = places.map(at => members[at])
  proof part_is_labeled(
    layout, part, joins, marks, variants, in_order, placed_marks, stated, places, labels,
  )
  labels
}
