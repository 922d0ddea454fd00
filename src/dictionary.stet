// Numbers texts in the order in which they're first seen.
part proofs/dictionary

import ./hash_index { HashIndex, hash_bytes, mix }
import ./rows { Rows }

// A text's first 15 bytes, padded with zeros, and its size up to 16. Nearly every word is shorter
// than that, so comparing keys is enough.
data Key { low: u64, high: u64 }

const key_size = 16

// How many bytes have to follow the start of each part that's given to `number_parts`.
pub const padding = key_size

pub type Dictionary {
  pub readonly spellings: Rows<u8> = Rows.new(),
  keys: List<Key> = [],
  index: HashIndex,
}
  // No text has two numbers.
  claim @spellings.all().all_distinct(text => text)
  claim @keys.size == @spellings.all().size and @index.is_below(@keys.size)
  claim every number, key in @keys { is_key_of(key, @spellings.all()[number]) }
  claim every number, key in @keys { @index.has(hash_for(@spellings.all()[number], key), number) }

// It grows if it's given more than `expected` texts.
pub fn Dictionary.new(expected: Size = 0) -> Dictionary {
  Dictionary { index: HashIndex.new(expected) }
}

pub fn Dictionary.count(self) -> Size { @keys.size }

pub fn Dictionary.into_spellings(take self) -> Rows<u8> {
  claim result.all().all_distinct(text => text)

  @spellings
}

// Whether it has kept the numbers that it gave before, and this one stands for the text.
pub spec fn Dictionary.has_numbered(self, before: Dictionary, text: [u8], number: u32) -> Bool {
  before.spellings.all().is_prefix_of(@spellings.all())
    and number < @spellings.all().size
    and @spellings.all()[number] == text
}

pub fn Dictionary.number(edit self, text: [u8]) -> u32 {
  claim @has_numbered(old self, text, result)

  var padded = [u8(0); key_size]
  start = text.first_items(key_size)
  padded[..start.size].copy_from(start)
  key = key_at(padded, 0, text.size)
  @find_or_add(text, key, hash_of(text, key))
}

// Numbers the parts of a text, which is quicker than one at a time, since their slots can be loaded
// together. Part `at` is from `starts[at]` up to the byte before `starts[at + 1]`.
pub inline fn Dictionary.number_parts(
  edit self,
  padded: [u8],
  starts: [Size],
  edit numbers: List<u32>,
) {
  lookups = List.filled_by(starts.size - 1, at => {
    (key, hash) = key_and_hash(padded, starts[at], starts[at + 1] - 1)
    @index.prefetch(hash)
    (key, hash)
  })

  for at, (key, hash) in lookups {
    numbers.push(@find_or_add(padded[starts[at]..starts[at + 1] - 1], key, hash))
  }
}

inline fn key_and_hash(padded: [u8], start: Size, end: Int) -> (Key, u32) {
  claim start <= end <= padded.size and is_key_of(result.0, padded[start..end])
  claim result.1 == hash_for(padded[start..end], result.0)

  part = padded[start..end]
  key = key_at(padded, start, part.size)
  (key, hash_of(part, key))
}

// Numbers the texts of another dictionary that `numbers` doesn't cover yet.
pub fn Dictionary.number_rest(edit self, other: Dictionary, edit numbers: List<u32>) {
  first = numbers.size
  hashes = List.filled_by(
    other.count() - first,
    at => hash_of(other.spellings.row(first + at), other.keys[first + at]),
  )
  for at, hash in hashes {
    if hashes.get(at + 16) is some(later) { @index.prefetch(later) }
    numbers.push(@find_or_add(other.spellings.row(first + at), other.keys[first + at], hash))
  }
}

inline fn hash_of(text: [u8], key: Key) -> u32 {
  claim result == hash_for(text, key)

  if text.size < key_size { u32.wrap(mix(mix(0, key.high), key.low)) } else { hash_bytes(text) }
}

inline fn Dictionary.find_or_add(edit self, text: [u8], key: Key, hash: u32) -> u32 {
  proved require is_key_of(key, text), hash == hash_for(text, key)
  claim @has_numbered(old self, text, result)

  prove every known, its_key in @keys {
    (@spellings.all()[known] == text)
      == (its_key == key and (text.size < key_size or @spellings.all()[known] == text))
  } by {
    keys_tell_texts_apart(its_key, @spellings.all()[known], key, text)
  }

  fresh = u32(@keys.size)
  number = @index.find_or_add(hash, fresh, known => {
    @keys[known] == key and (text.size < key_size or @spellings.row(known) == text)
  })

  if number == fresh { add(edit @keys, edit @spellings, text, key) }
  number
}

fn add(edit keys: List<Key>, edit spellings: Rows<u8>, text: [u8], key: Key) {
  keys.push(key)
  spellings.add(text)
}

// For each size, the bits of a key that come from the text.
const key_masks: List<Key> = List.filled_by(key_size + 1, size => Key {
  low: byte_mask(min(size, 8)),
  high: byte_mask((size - 8).clamp(0, 7)),
})

fn byte_mask(bytes: Int) -> u64 {
  if bytes == 8 { u64.max_value() } else { (u64(1) << (8 * bytes)) - 1 }
}

inline fn key_at(padded: [u8], start: Size, text_size: Size) -> Key {
  claim start + key_size <= padded.size and is_key_at(result, padded, start, text_size)

  size = min(text_size, key_size)
  (low, high) = (padded.load_le64(start), padded.load_le64(start + 8))
  masked(low, high, size)
}

inline fn masked(low: u64, high: u64, size: Size) -> Key {
  proved require size <= key_size
  claim every at in 0..8 {
    byte_of(result.low, at) == if at < size { byte_of(low, at) } else { 0 }
  } by {
    cases size
  }

  claim every at in 0..7 {
    byte_of(result.high, at) == if 8 + at < size { byte_of(high, at) } else { 0 }
  }

  claim byte_of(result.high, 7) == size

  Key { low: low & key_masks[size].low, high: (high & key_masks[size].high) | (u64(size) << 56) }
}

test "texts get the same number just if they're equal" (tails: List<(u8, List<Bool>)>) {
  var dictionary = Dictionary.new(), known = List<List<u8>>()
  for (length, tail) in tails + tails {
    text = List.filled(length % 20, u8(0)) + tail.first_items(3).map(bit => u8(Int(bit)))
    known.push_unique(text)
    expect known.find(text) == Int(dictionary.number(text))
    padded = concat(["x", text, "y".repeat(padding)])
    var numbers = List<u32>()
    dictionary.number_parts(padded, [1, text.size + 2], edit numbers)
    expect known.find(text) == Int(numbers[0])
  }

  expect dictionary.spellings.lists() == known
}
