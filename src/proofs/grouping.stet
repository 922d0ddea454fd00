// Why making every join, and then dividing the sets that have a mark or unlike values, keeps the
// groups' rules.
part of grouping

spec fn are_within(joins: [List<Join>], size: Int) -> Bool {
  every batch in joins {
    every pair in batch { pair.first < size and pair.second < size }
  }
}

spec fn are_marks_within(marks: [Mark], size: Int) -> Bool {
  every mark in marks { mark.first < size and mark.second < size }
}

spec fn agree(labels: [u32], a: Int, b: Int) -> Bool {
  0 <= a < labels.size and 0 <= b < labels.size and labels[a] == labels[b]
}

spec fn unites(labels: [u32], joins: [Join]) -> Bool {
  every pair in joins { agree(labels, pair.first, pair.second) }
}

// These say of labels what group_rules.stet says of groups.
spec fn separates(labels: [u32], marks: [Mark]) -> Bool {
  every mark in marks { not agree(labels, mark.first, mark.second) }
}

spec fn has_no_conflict(labels: [u32], variants: Variants) -> Bool {
  every a in 0..labels.size {
    every b in 0..labels.size { not (agree(labels, a, b) and variants.have_conflict(a, b)) }
  }
}

spec fn has_conflict(labels: [u32], variants: Variants, a: Int, b: Int) -> Bool {
  any with_a in 0..labels.size {
    any with_b in 0..labels.size {
      agree(labels, with_a, a)
        and agree(labels, with_b, b)
        and variants.have_conflict(with_a, with_b)
    }
  }
}

spec fn settles(labels: [u32], joins: [List<Join>], marks: [Mark], variants: Variants) -> Bool {
  every batch in joins {
    every pair in batch { is_decided(labels, marks, variants, pair.first, pair.second) }
  }
}

// Whether two listings are together, or a conflict or a mark stands between their groups.
spec fn is_decided(labels: [u32], marks: [Mark], variants: Variants, a: Int, b: Int) -> Bool {
  agree(labels, a, b) or has_conflict(labels, variants, a, b) or any mark in marks {
    agree(labels, mark.first, a) and agree(labels, mark.second, b)
      or agree(labels, mark.first, b) and agree(labels, mark.second, a)
  }
}

spec fn is_closed(listings: [Size], joins: [List<Join>]) -> Bool {
  every batch in joins {
    every pair in batch { listings.has(pair.first) == listings.has(pair.second) }
  }
}

spec fn follows_chains(labels: [u32], joins: [List<Join>]) -> Bool {
  every listings: List<Size> {
    if is_closed(listings, joins) {
      every listing, its_label in labels { listings.has(listing) == listings.has(its_label) }
    }
  }
}

// Following the parents from each listing ends at its entry in `roots`.
spec fn is_forest(parents: [u32], roots: [u32]) -> Bool {
  roots.size == parents.size and every listing, parent in parents {
    roots[listing] <= parent <= listing
      and roots[parent] == roots[listing]
      and roots[roots[listing]] == roots[listing]
      and (parent != listing or roots[listing] == listing)
  }
}

spec fn relabeled(labels: [u32], from: u32, to: u32) -> List<u32> {
  labels.map(its_label => if its_label == from { to } else { its_label })
}

// The listings that pass a test, as a list that the rule about chains can be given.
spec fn those_where(size: Size, is_inside: fn(Int) -> Bool) -> List<Size> {
  claim result.size <= size
  claim every listing: Size {
    result.has(listing) == (listing < size and is_inside(listing))
  }

  if size == 0 { return [] }
  earlier = those_where(size - 1, is_inside)
  if is_inside(size - 1) { earlier + [Size(size - 1)] } else { earlier }
}

// Labels that follow chains never unite two linked sets.
proof fn labels_stay_in_sets(labels: [u32], firsts: [u32], joins: [List<Join>], a: Size, b: Size) {
  require follows_chains(labels, joins), every batch in joins { unites(firsts, batch) }
  require labels.size == firsts.size <= 1 << 48, agree(labels, a, b)
  claim agree(firsts, a, b)

  spec linked = those_where(firsts.size, listing => agree(firsts, a, listing))
  prove is_closed(linked, joins)
  prove linked.has(a) and linked.has(labels[a])
  prove linked.has(b)
}

spec fn are_placed(part_of: [u8], place: [u32], members: [List<u32>]) -> Bool {
  members.size == part_count
    and place.size <= part_of.size
    and (every listing, at in place {
      part_of[listing] >= part_count
        or at < members[part_of[listing]].size and members[part_of[listing]][at] == listing
    })
    and every part, listings in members {
      every at, listing in listings {
        listing < place.size and part_of[listing] == part and place[listing] == at
      }
    }
}

spec fn Layout.is_in(self, part: Int, listing: Int) -> Bool {
  0 <= listing < @part_of.size and @part_of[listing] == part
}

spec fn Layout.at(self, listing: Int) -> Int {
  if 0 <= listing < @place.size { @place[listing] } else { 0 }
}

spec fn Layout.joins_in(self, part: Int, joins: [List<Join>]) -> List<Join> {
  joins.flat_map(batch => batch.filter(pair => @is_in(part, pair.first)))
}

// No join or mark leads from one part to another.
spec fn Layout.cuts_nothing(self, joins: [List<Join>], marks: [Mark]) -> Bool {
  (every batch in joins {
    every pair in batch { @keeps_together(pair.first, pair.second) }
  }) and every mark in marks { @keeps_together(mark.first, mark.second) }
}

spec fn Layout.keeps_together(self, a: Size, b: Size) -> Bool {
  a < @part_of.size and b < @part_of.size and @part_of[a] == @part_of[b]
}

// `placed` has just the part's joins, with places for listings.
spec fn Layout.has_joins(self, part: Int, placed: [Join], joins: [List<Join>]) -> Bool {
  (every batch in joins {
    every pair in batch {
      not @is_in(part, pair.first) or any other in placed {
        other.first == @at(pair.first) and other.second == @at(pair.second)
      }
    }
  })
    and every other in placed {
      any batch in joins {
        any pair in batch {
          @is_in(part, pair.first)
            and other.first == @at(pair.first)
            and other.second == @at(pair.second)
        }
      }
    }
}

spec fn Layout.has_marks(self, part: Int, placed: [Mark], marks: [Mark]) -> Bool {
  (every mark in marks {
    not @is_in(part, mark.first) or any other in placed {
      other.first == @at(mark.first) and other.second == @at(mark.second)
    }
  })
    and every other in placed {
      any mark in marks {
        @is_in(part, mark.first)
          and other.first == @at(mark.first)
          and other.second == @at(mark.second)
      }
    }
}

// These are about the labels of one part, which are in the order of its members.
spec fn Layout.agree(self, labels: [u32], a: Int, b: Int) -> Bool { agree(labels, @at(a), @at(b)) }

spec fn Layout.separates(self, part: Int, labels: [u32], marks: [Mark]) -> Bool {
  every mark in marks {
    not (@is_in(part, mark.first) and @agree(labels, mark.first, mark.second))
  }
}

spec fn Layout.has_no_conflict(self, part: Int, labels: [u32], variants: Variants) -> Bool {
  every a in 0..@part_of.size {
    every b in 0..@part_of.size {
      not (@is_in(part, a)
        and @is_in(part, b)
        and @agree(labels, a, b)
        and variants.have_conflict(a, b))
    }
  }
}

spec fn Layout.has_conflict(
  self,
  part: Int,
  labels: [u32],
  variants: Variants,
  a: Int,
  b: Int,
) -> Bool {
  any with_a in 0..@part_of.size {
    any with_b in 0..@part_of.size {
      @is_in(part, with_a)
        and @is_in(part, with_b)
        and @agree(labels, with_a, a)
        and @agree(labels, with_b, b)
        and variants.have_conflict(with_a, with_b)
    }
  }
}

spec fn Layout.settles(
  self,
  part: Int,
  labels: [u32],
  joins: [List<Join>],
  marks: [Mark],
  variants: Variants,
) -> Bool {
  every batch in joins {
    every pair in batch {
      not @is_in(part, pair.first)
        or @agree(labels, pair.first, pair.second)
        or @has_conflict(part, labels, variants, pair.first, pair.second)
        or any mark in marks {
          @is_in(part, mark.first)
            and (@agree(labels, mark.first, pair.first) and @agree(labels, mark.second, pair.second)
              or @agree(labels, mark.first, pair.second)
                and @agree(labels, mark.second, pair.first))
        }
    }
  }
}

spec fn Layout.follows_chains(self, part: Int, labels: [u32], joins: [List<Join>]) -> Bool {
  0 <= part < @members.size and labels.size == @members[part].size and every listings: List<Size> {
    if is_closed(listings, joins) {
      every at, its_label in labels { listings.has(@members[part][at]) == listings.has(its_label) }
    }
  }
}

// What plain/grouping proves of the places holds of the listings that are in them.
proof fn part_is_labeled(
  layout: Layout,
  part: Size,
  joins: [List<Join>],
  marks: [Mark],
  variants: Variants,
  placed_joins: [Join],
  placed_marks: [Mark],
  stated: [List<Value>],
  places: [Size],
  labels: [u32],
) {
  require part < part_count, layout.cuts_nothing(joins, marks)
  require layout.has_joins(part, placed_joins, joins), layout.has_marks(part, placed_marks, marks)

  spec members = layout.members[part]

  require places.size == members.size, labels.size == members.size
  require every at, place in places { place < members.size and labels[at] == members[place] }
  require follows_matches(places, placed_joins)
  require every mark in placed_marks {
    mark.first < places.size
      and mark.second < places.size
      and places[mark.first] != places[mark.second]
  }

  require separates_conflicts(places, stated)
  require every at, values in stated { values == variants.stated_by(members[at]) }
  require every pair in placed_joins { is_settled(pair, placed_marks, stated, places) }

  claim layout.separates(part, labels, marks)
  claim layout.has_no_conflict(part, labels, variants)
  claim layout.settles(part, labels, joins, marks, variants)
  claim layout.follows_chains(part, labels, joins)

  prove every a in 0..members.size {
    every b in 0..members.size {
      if has_conflict_between(stated, places, places[a], places[b]) {
        layout.has_conflict(part, labels, variants, members[a], members[b])
      }
    }
  }

  prove every listings: List<Size> {
    if is_closed(listings, joins) {
      every at, its_label in labels { listings.has(members[at]) == listings.has(its_label) }
    }
  } by {
    places_stay_inside(listings, members, placed_joins, places)
  }
}

proof fn places_stay_inside(listings: [Size], members: [u32], joins: [Join], places: [Size]) {
  require places.size == members.size <= 1 << 48, every place in places { place < members.size }
  require follows_matches(places, joins)
  require every pair in joins {
    pair.first < members.size
      and pair.second < members.size
      and listings.has(members[pair.first]) == listings.has(members[pair.second])
  }

  claim every at, place in places { listings.has(members[at]) == listings.has(members[place]) }

  spec inside =
    those_where(members.size, at => 0 <= at < members.size and listings.has(members[at]))
  prove plain.is_closed(inside, joins)
  prove every at, place in places { inside.has(at) == inside.has(place) }
}

proof fn parts_are_combined(
  layout: Layout,
  firsts: [u32],
  joins: [List<Join>],
  marks: [Mark],
  variants: Variants,
  labels_in: [List<u32>],
  labels: [u32],
) {
  require labels.size == firsts.size,
    layout.part_of.size == firsts.size,
    labels_in.size == part_count
  require layout.cuts_nothing(joins, marks)
  require every mark in marks { layout.part_of[mark.first] < part_count }
  require follows_chains(firsts, joins), every batch in joins { unites(firsts, batch) }
  require every part, its_labels in labels_in { layout.follows_chains(part, its_labels, joins) }
  require every part, its_labels in labels_in { layout.separates(part, its_labels, marks) }
  require every part, its_labels in labels_in {
    layout.settles(part, its_labels, joins, marks, variants)
  }

  require every part, its_labels in labels_in { layout.has_no_conflict(part, its_labels, variants) }
  require every listing, first in firsts {
    layout.part_of[listing] < part_count or variants.stated_by(listing) == variants.stated_by(first)
  }

  require every a in 0..firsts.size {
    every b in 0..firsts.size { firsts[a] != firsts[b] or layout.keeps_together(a, b) }
  }

  require every listing, part in layout.part_of {
    labels[listing]
      == if part < part_count { labels_in[part][layout.place[listing]] } else { firsts[listing] }
  }

  claim separates(labels, marks)
  claim has_no_conflict(labels, variants)
  claim settles(labels, joins, marks, variants)
  claim follows_chains(labels, joins)

  prove follows_chains(labels, joins)
  prove every a in 0..labels.size {
    every b in 0..labels.size {
      if agree(labels, a, b) { not variants.have_conflict(a, b) }
    }
  } by {
    labels_stay_in_sets(labels, firsts, joins, a, b)
    prove layout.keeps_together(a, b)
    cases layout.part_of[a] < part_count
  }

  prove every a in 0..labels.size {
    every b in 0..labels.size {
      spec part = layout.part_of[a]
      if part < part_count
          and layout.keeps_together(a, b)
          and layout.has_conflict(part, labels_in[part], variants, a, b) {
        has_conflict(labels, variants, a, b)
      }
    }
  }
}

// The joins are the listed matches, and then one between the stand-ins of each confirmed pair.
spec fn are_joins_of(joins: [List<Join>], matches: Matches, confirmed: [Confirmation]) -> Bool {
  (of, count) = (matches.stand_ins.of, matches.listed.size)
  staff_pairs.are_within(confirmed, of.size)
    and joins.size == count + Int(confirmed.size > 0)
    and (every at, batch in matches.listed { identical(joins[at], batch) })
    and (confirmed.size == 0 or joining.are_joined_by(confirmed, joins[count], of))
}

proof fn confirmed_are_settled(
  matches: Matches,
  confirmed: [Confirmation],
  joins: [List<Join>],
  marks: [Mark],
  variants: Variants,
  labels: [u32],
) {
  spec of = matches.stand_ins.of

  require are_joins_of(joins, matches, confirmed), settles(labels, joins, marks, variants)

  claim settles(labels, matches.listed, marks, variants)
  claim every pair in confirmed {
    is_decided(labels, marks, variants, of[pair.first], of[pair.second])
  }
}

proof fn confirmed_are_joined(
  collected: Rows<u32>,
  labels: [u32],
  confirmed: [Confirmation],
  marks: [Mark],
  variants: Variants,
) {
  require labels.size <= 1 << 48
  require every a in 0..labels.size {
    every b in 0..labels.size { are_together(collected, a, b) == (labels[a] == labels[b]) }
  }

  require every pair in confirmed { is_decided(labels, marks, variants, pair.first, pair.second) }
  claim joins_confirmed(collected, labels.size, confirmed, marks, variants)
}

// A repeat matches its stand-in, so taking that one's label keeps it within its chain of matches.
proof fn repeats_stay_in_chains(
  matches: Matches,
  confirmed: [Confirmation],
  joins: [List<Join>],
  labels: [u32],
  followed: [u32],
) {
  spec of = matches.stand_ins.of

  require labels.size == of.size, followed.size == of.size, are_joins_of(joins, matches, confirmed)
  require follows_chains(labels, joins)
  require every listing, stand_in in of { followed[listing] == labels[stand_in] }

  claim every listings: List<Size> {
    if has_whole_chains(listings, matches, confirmed) {
      every listing, its_label in followed { listings.has(listing) == listings.has(its_label) }
    }
  }
}

// A repeat states what its stand-in does, so it conflicts with just the same listings.
proof fn repeats_add_no_conflict(
  matches: Matches,
  confirmed: [Confirmation],
  joins: [List<Join>],
  variants: Variants,
  labels: [u32],
  followed: [u32],
) {
  spec of = matches.stand_ins.of

  require labels.size == of.size, followed.size == of.size, variants.state_same_as(of)
  require are_joins_of(joins, matches, confirmed)
  require has_no_conflict(labels, variants), follows_chains(labels, joins)
  require every listing, stand_in in of { followed[listing] == labels[stand_in] }

  claim has_no_conflict(followed, variants)
  claim every a in 0..of.size {
    every b in 0..of.size {
      if has_conflict(labels, variants, of[a], of[b])
          or has_conflict(labels, variants, of[b], of[a]) {
        has_conflict(followed, variants, a, b)
      }
    }
  }

  // No join has a repeat, so only stand-ins have a stand-in's label.
  spec own = those_where(of.size, listing => matches.stand_ins.is_own(listing))
  prove every a in 0..of.size {
    every b in 0..of.size {
      if agree(labels, b, of[a]) { own.has(b) and agree(followed, b, a) }
    }
  }
}
