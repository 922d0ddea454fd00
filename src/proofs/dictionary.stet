// Why comparing keys is as good as comparing short texts.
part of dictionary

spec fn byte_of(word: u64, at: Int) -> u64 {
  if 0 <= at < 8 { (word >> (8 * at)) & 0xff } else { 0 }
}

spec fn is_key_at(key: Key, bytes: [u8], start: Size, size: Int) -> Bool {
  start + min(size, key_size) <= bytes.size
    and (every at in 0..8 {
      byte_of(key.low, at) == if at < size { bytes[start + at] } else { 0 }
    })
    and (every at in 0..7 {
      byte_of(key.high, at) == if 8 + at < size { bytes[start + 8 + at] } else { 0 }
    })
    and byte_of(key.high, 7) == min(size, key_size)
}

spec fn is_key_of(key: Key, text: [u8]) -> Bool {
  opaque

  is_key_at(key, text, 0, text.size)
}

// All that matters of the hash is that a text always has the same one.
spec fn hash_for(text: [u8], key: Key) -> u32 {
  opaque

  if text.size > 1 << 48 { return 0 }
  if text.size < key_size { u32.wrap(mix(mix(0, key.high), key.low)) } else { hash_bytes(text) }
}

proof fn keys_tell_texts_apart(a_key: Key, a: [u8], b_key: Key, b: [u8]) {
  require is_key_of(a_key, a), is_key_of(b_key, b)
  claim if a == b { a_key == b_key }
  claim if a_key == b_key and b.size < key_size { a == b }
}
