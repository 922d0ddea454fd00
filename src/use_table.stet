// A small hash table in which candidates.stet finds the members that use a word.

// A member's use of a word. It can share at most `reach` words, if this is the second rarest of
// them.
pub data Use { word: u32, member: u32, reach: Size }

// The uses in one slot are chained from the latest back, by links. A link is a position plus one.
pub type UseTable {
  pub readonly uses: List<Use>,
  previous: List<Size>,
  slots: List<Size>,
  slot_bits: Size,
}
  claim are_chained(@uses, @previous, @slots, @slot_bits)

spec fn are_chained(uses: [Use], previous: [Size], slots: [Size], bits: Size) -> Bool {
  opaque

  previous.size == uses.size
    and (every slot, link in slots { is_latest(uses, bits, slot, link, uses.size) })
    and every at, link in previous {
      is_latest(uses, bits, slot_for(uses[at].word, bits), link, at)
    }
}

// Whether a link leads to a slot's latest use before `end`, or is 0 and there's none.
spec fn is_latest(uses: [Use], bits: Size, slot: Int, link: Size, end: Int) -> Bool {
  link <= end <= uses.size
    and (link == 0 or slot_for(uses[link - 1].word, bits) == slot)
    and every at in link..end { slot_for(uses[at].word, bits) != slot }
}

const multiplier: u64 = 0x9e37_79b9_7f4a_7c15

spec fn slot_for(word: u32, bits: Size) -> Int {
  opaque

  if 0 < bits <= 64 { Int((u64(word) *% multiplier) >> (64 - bits)) } else { 0 }
}

inline fn slot_of(word: u32, bits: Size) -> Size {
  claim result == slot_for(word, bits)

  Int((u64(word) *% multiplier) >> (64 - bits))
}

pub fn UseTable.new() -> UseTable { UseTable { uses: [], previous: [], slots: [], slot_bits: 0 } }

// Empties the table, and sizes it for this many uses.
pub fn UseTable.reset(edit self, use_count: Size) {
  claim @uses.is_empty()

  @slot_bits = use_count.bit_width() + 2
  @slots.clear()
  @slots.grow_to(1 << @slot_bits, 0)
  @uses.clear()
  @previous.clear()
}

pub inline fn UseTable.add(edit self, use: Use) {
  claim @uses == old @uses + [use]

  slot = slot_of(use.word, @slot_bits)
  @uses.push(use)
  @previous.push(@slots[slot])
  @slots[slot] = @uses.size
}

pub spec fn UseTable.is_link(self, link: Size, word: u32) -> Bool {
  link <= @uses.size
    and (link == 0 or slot_for(@uses[link - 1].word, @slot_bits) == slot_for(word, @slot_bits))
}

// These two walk a word's chain, which skips none of its uses, but may have other words' too.
pub inline fn UseTable.first_link(self, word: u32) -> Size {
  claim @is_link(result, word) and every at in result..@uses.size { @uses[at].word != word }

  @slots[slot_of(word, @slot_bits)]
}

pub inline fn UseTable.next_link(self, link: Size, word: ProofOnly<u32>) -> Size {
  proved require link > 0, @is_link(link, word)
  claim @is_link(result, word) and every at in result..link - 1 { @uses[at].word != word }

  @previous[link - 1]
}
