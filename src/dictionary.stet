// Numbers texts in the order in which they're first seen.
import hint
import ./hash_index { HashIndex, hash_bytes, mix }
import ./rows { Rows }

// A text's first 15 bytes, padded with zeros, and its size up to 16. Nearly every word is shorter
// than that, so comparing keys is enough.
data Key { low: u64, high: u64 }

const key_size = 16

// How many bytes have to follow the start of a text that's given to `number_in`.
pub const padding = key_size

pub type Dictionary {
  pub readonly spellings: Rows<u8> = Rows {},
  keys: List<Key> = [],
  index: HashIndex = HashIndex.new(64),
}

pub fn Dictionary.new() -> Dictionary { Dictionary {} }

pub fn Dictionary.count(self) -> Size { @keys.size }

pub fn Dictionary.number(edit self, text: [u8]) -> u32 {
  var padded = [u8(0); key_size]
  start = text.first_items(key_size)
  padded[..start.size].copy_from(start)
  @number_with_key(text, key_at(padded, 0, text.size))
}

// Numbers a part of a larger text, which is quicker.
pub inline fn Dictionary.number_in(edit self, padded: [u8], start: Size, end: Size) -> u32 {
  @number_with_key(padded[start..end], key_at(padded, start, end - start))
}

// Numbers a text that's in another dictionary.
pub fn Dictionary.number_from(edit self, other: Dictionary, at: Size) -> u32 {
  @number_with_key(other.spellings.row(at), other.keys[at])
}

inline fn Dictionary.number_with_key(edit self, text: [u8], key: Key) -> u32 {
  is_short = text.size < key_size
  hash = if is_short { u32.wrap(mix(mix(0, key.high), key.low)) } else { hash_bytes(text) }
  fresh = u32(@keys.size)
  number = @index.find_or_add(hash, fresh, known => {
    @keys[known] == key and (is_short or @spellings.row(known) == text)
  })

  if number == fresh { @add(text, key) }
  number
}

fn Dictionary.add(edit self, text: [u8], key: Key) {
  hint.no_inline()
  @keys.push(key)
  @spellings.add(text)
}

// For each size, the bits of a key that come from the text.
const key_masks: List<Key> = List.filled_by(key_size + 1, size => Key {
  low: byte_mask(min(size, 8)),
  high: byte_mask((size - 8).clamp(0, 7)),
})

fn byte_mask(bytes: Int) -> u64 {
  if bytes == 8 { u64.max_value() } else { (u64(1) << (8 * bytes)) - 1 }
}

inline fn key_at(padded: [u8], start: Size, text_size: Size) -> Key {
  size = min(text_size, key_size)
  Key {
    low: padded.load_le64(start) & key_masks[size].low,
    high: (padded.load_le64(start + 8) & key_masks[size].high) | (u64(size) << 56),
  }
}

test "texts get the same number just if they're equal" (tails: List<(u8, List<Bool>)>) {
  var dictionary = Dictionary.new(), known = List<List<u8>>()
  for (length, tail) in tails + tails {
    text = List.filled(length % 20, u8(0)) + tail.first_items(3).map(bit => u8(Int(bit)))
    known.push_unique(text)
    expect known.find(text) == Int(dictionary.number(text))
    padded = concat(["x", text, "y".repeat(padding)])
    expect known.find(text) == Int(dictionary.number_in(padded, 1, 1 + text.size))
  }

  expect dictionary.spellings.lists() == known
}
