// Forms the same groups as groups.stet, faster. The order of the joins only matters where a chain
// of matches links the two sides of a mark. So this links every match, and then has groups.stet
// divide just those sets of listings.
import parallel
import ./groups { form_groups }
import ./partition { Mark }
import ./rows { Dealer, Rows }
import ./similarity { Match }

// This only divides the work between cores.
const part_count = 16

// Returns the groups of the listings from 0 up to `size`. Groups and members are in catalog order.
// The matches can be in any batches and any order.
pub fn group_listings(size: Size, matches: [List<Match>], marks: [Mark]) -> Rows<u32> {
  require every batch in matches {
    every pair in batch { pair.first < size and pair.second < size }
  }

  require every mark in marks { mark.first < size and mark.second < size }

  // Every listing is in exactly one group, once, and the groups hold nothing else.
  tested claim result.items.sorted() == List.filled_by(size, listing => u32(listing))

  // Two listings that are marked as different never share a group.
  tested claim every mark in marks {
    not result.lists().any(group => group.has(u32(mark.first)) and group.has(u32(mark.second)))
  }

  var firsts = link(size, matches)
  contested = marks.filter(mark => firsts[mark.first] == firsts[mark.second])
  if not contested.is_empty() { divide(edit firsts, matches, contested) }

  var group_of = firsts, count: u32 = 0
  for listing in 0..size {
    is_first = group_of[listing] == listing
    group_of[listing] = if is_first { count } else { group_of[group_of[listing]] }
    count += u32(Int(is_first))
  }

  var sizes = List<Size>.filled(count, 0)
  for group in group_of { sizes[group] += 1 }
  var dealer = Dealer.new(sizes, u32(0))
  for listing, group in group_of { dealer.deal(group, u32(listing)) }
  dealer.finish()
}

// Returns for each listing the first one that a chain of matches links it to.
fn link(size: Size, matches: [List<Match>]) -> List<u32> {
  var parents = List.filled_by(size, listing => u32(listing))
  for batch in matches {
    for pair in batch {
      (a, b) = (root(edit parents, pair.first), root(edit parents, pair.second))
      parents[max(a, b)] = min(a, b)
    }
  }

  // A parent is earlier than its child, so it already has its root.
  for listing in 0..size { parents[listing] = parents[parents[listing]] }
  parents
}

inline fn root(edit parents: [u32], listing: u32) -> u32 {
  var at = listing
  while parents[at] != at {
    parents[at] = parents[parents[at]]
    at = parents[at]
  }

  at
}

// Divides each linked set that has a mark inside it, and gives its listings their groups' firsts.
fn divide(edit firsts: [u32], matches: [List<Match>], marks: [Mark]) {
  // Each such set goes to one part. Until then a listing is in `part_count`, which is no part.
  var part_of = List.filled(firsts.size, u8(part_count))
  for mark in marks {
    part_of[firsts[mark.first]] = u8(firsts[mark.first] % part_count)
  }

  var parts = List.filled(part_count, Part {}), place = List.filled(firsts.size, u32(0))
  for listing, first in firsts {
    part_of[listing] = part_of[first]
    if edit parts.get(part_of[listing]) is some(part) {
      place[listing] = u32(part.listings.size)
      part.listings.push(u32(listing))
    }
  }

  for batch in matches {
    for pair in batch {
      if edit parts.get(part_of[pair.first]) is some(part) {
        part.matches.push(Match { ..pair, first: place[pair.first], second: place[pair.second] })
      }
    }
  }

  for mark in marks {
    parts[part_of[mark.first]].marks.push(Mark {
      first: place[mark.first],
      second: place[mark.second],
    })
  }

  for at, its_firsts in parallel.map(parts, part => part.firsts()) {
    for member, first in its_firsts { firsts[parts[at].listings[member]] = first }
  }
}

// Some listings, with their matches and marks, which name them by their positions in `listings`.
data Part { listings: List<u32> = [], matches: List<Match> = [], marks: List<Mark> = [] }

// Returns the first of each listing's group.
fn Part.firsts(self) -> List<u32> {
  size = @listings.size
  in_order = @matches.sorted_by(pair => (pair.first, pair.second))
  is_inside = in_order.all(pair => pair.first < size and pair.second < size)
    and @marks.all(mark => mark.first < size and mark.second < size)
  if not is_inside { panic("a part has both listings of its matches and marks") }

  var firsts = List.filled(size, u32(0))
  for group in form_groups(size, in_order, @marks) {
    for member in group { firsts[member] = @listings[group[0]] }
  }

  firsts
}
