// A hash table of numbers, which stand for keys that the caller keeps. Unlike a Map, it needs no
// allocation for a key, and no copy of one that's part of a larger text.

// `number` is one more than the caller's, or 0 if the slot is free.
data Slot { hash: u32 = 0, number: u32 = 0 }

pub type HashIndex { slots: List<Slot>, count: Size = 0 }
  claim is_searchable(@slots)

// No free slot lies between a full one and its home, so a search that stops at one misses nothing.
spec fn is_searchable(slots: [Slot]) -> Bool {
  slots.size <= 1 << 48 and every at, slot in slots {
    slot.number == 0 or every passed, other in slots {
      other.number != 0 or not is_between(home(slot.hash, slots.size), passed, at)
    }
  }
}

// Whether a search from `from` passes `at` before it gets to `to`. It goes round at the end.
spec fn is_between(from: Int, at: Int, to: Int) -> Bool {
  if from <= to { from <= at < to } else { from <= at or at < to }
}

spec fn holds(slots: [Slot], hash: u32, number: Int) -> Bool {
  number >= 0 and any slot in slots { slot.hash == hash and slot.number == number + 1 }
}

pub spec fn HashIndex.has(self, hash: u32, number: Int) -> Bool { holds(@slots, hash, number) }

// Whether all its numbers are less than `limit`.
pub spec fn HashIndex.is_below(self, limit: Int) -> Bool {
  every slot in @slots { slot.number <= limit }
}

// It grows if it's given more than `expected` keys.
pub fn HashIndex.new(expected: Size) -> HashIndex {
  claim result.is_below(0)

  HashIndex { slots: List.filled(2 * expected + 2, Slot {}) }
}

// Returns the number with this hash that `is_key` accepts.
pub inline fn HashIndex.find(self, hash: u32, is_key: fn(u32) -> Bool) -> u32? {
  number = @slots[probe(@slots, hash, is_key)].number
  if number == 0 { none } else { number - 1 }
}

// Does the same, but if there's none, adds `fresh` and returns that.
pub inline fn HashIndex.find_or_add(
  edit self,
  hash: u32,
  fresh: u32,
  is_key: fn(u32) -> Bool,
) -> u32 {
  spec before = old self
  claim @has(hash, result)
  claim before.has(hash, result) and is_key(result) and identical(self, before)
    or result == fresh and every number: u32 { not before.has(hash, number) or not is_key(number) }

  claim every its_hash: u32 {
    every number: u32 {
      if before.has(its_hash, number) { @has(its_hash, number) }
    }
  }

  claim if before.is_below(fresh) { @is_below(fresh + 1) }

  at = probe(@slots, hash, is_key)
  if @slots[at].number != 0 { return @slots[at].number - 1 }

  @slots[at] = Slot { hash, number: fresh + 1 }
  @count += 1
  if 2 * @count >= @slots.size { @slots = grown(@slots) }
  fresh
}

// Does the same for an index whose keys are all u32s. Each has its own hash, so none has to be
// kept.
pub inline fn HashIndex.find_or_add_u32(edit self, key: u32, fresh: u32) -> u32 {
  @find_or_add(hash_u32(key), fresh, _ => true)
}

pub inline fn HashIndex.prefetch(self, hash: u32) { @slots.prefetch(home(hash, @slots.size)) }

inline fn home(hash: u32, slot_count: Size) -> Size {
  Size((u64(hash) << 32).mul_high(u64(slot_count)))
}

// Returns the key's slot, or else the free one where it belongs.
inline fn probe(slots: [Slot], hash: u32, is_key: fn(u32) -> Bool) -> Size {
  var at = home(hash, slots.size)
  loop {
    invariant every passed, other in slots {
      if is_between(home(hash, slots.size), passed, at) {
        other.number != 0 and (other.hash != hash or not is_key(other.number - 1))
      }
    }

    slot = slots[at]
    if slot.number == 0 or slot.hash == hash and is_key(slot.number - 1) { return at }
    at = if at + 1 == slots.size { 0 } else { at + 1 }
  }
}

fn grown(slots: [Slot]) -> List<Slot> {
  claim is_searchable(result)
  claim every slot in slots { slot.number == 0 or result.has(slot) }
  claim every slot in result { slot.number == 0 or slots.has(slot) }

  var larger = List.filled(2 * slots.size, Slot {})
  for slot in slots {
    if slot.number != 0 { larger[probe(larger, slot.hash, _ => false)] = slot }
  }

  larger
}

// Stirs a number into a hash's state, so that each bit of either affects all of the result.
pub inline fn mix(state: u64, number: u64) -> u64 {
  factor: u64 = 0x9e37_79b9_7f4a_7c15
  ((state ^ number) *% factor) ^ (state ^ number).mul_high(factor)
}

pub inline fn hash_u32(key: u32) -> u32 { key *% 0x9e37_79b1 }

pub inline fn hash_number(number: u64) -> u32 { u32.wrap(mix(0, number)) }

pub inline fn hash_bytes(bytes: [u8]) -> u32 {
  var state = mix(0, u64(bytes.size)), at: Size = 0
  while at + 8 < bytes.size {
    state = mix(state, bytes.load_le64(at))
    at += 8
  }

  u32.wrap(mix(state, bytes[at..].load_le64_padded()))
}

test "keys are numbered as a Map would, even if their hashes collide" (keys: List<u8>) {
  var index = HashIndex.new(0), known = List<u8>()
  for key in keys {
    hash = hash_number(key / 4)
    expected = known.find(key)
    expect index.find(hash, at => known[at] == key).map(at => Int(at)) == expected
    expect index.find_or_add(hash, u32(known.size), at => known[at] == key)
      == (expected else known.size)
    known.push_unique(key)
  }
}
