// Why numbering each word's value, a part of the catalog at a time, finds what each listing states.
part of variants

spec fn is_numbered(number: Value?, found: Meaning?, names: [Text]) -> Bool {
  if number is some(value) { stands_for(value, found, names) } else { found is none }
}

spec fn are_values_of(values: [Value], words: [u32], value_of: [Value?]) -> Bool {
  opaque

  are_in_order(values)
    and (every value in values {
      any word in words { word < value_of.size and value_of[word] == value }
    })
    and every word in words {
      word < value_of.size and if value_of[word] is some(value) { values.has(value) }
    }
}

spec fn are_rows_from(
  first: Int,
  rows: [List<Value>],
  listings: Rows<u32>,
  value_of: [Value?],
) -> Bool {
  every at, values in rows {
    are_values_of(values, words_in(listings, first + at), value_of)
  }
}

proof fn parts_are_joined(
  parts: [Rows<Value>],
  bounds: [Size],
  listings: Rows<u32>,
  value_of: [Value?],
) {
  require parts.size < bounds.size, bounds[0] == 0
  require every at, part in parts {
    part.all().size == bounds[at + 1] - bounds[at]
      and are_rows_from(bounds[at], part.all(), listings, value_of)
  }

  spec joined = parts.flat_map(part => part.all())
  claim joined.size == bounds[parts.size] and are_rows_from(0, joined, listings, value_of)

  if parts.size > 0 {
    parts_are_joined(parts[..parts.size - 1], bounds, listings, value_of)
  }
}

proof fn values_are_found(
  variants: Variants,
  glossary: Glossary,
  words: RankedWords,
  value_of: [Value?],
) {
  require variants.are_given,
    variants.attributes == glossary.attributes(),
    are_names(variants.names)
  require variants.listings.all().size == words.listings.count()
  require are_rows_from(0, variants.listings.all(), words.listings, value_of)
  require every word, value in value_of {
    is_numbered(value, meaning_of(glossary, words, word), variants.names)
  }

  claim variants.are_found_in(glossary, words)

  prove every listing in 0..words.listings.count() {
    are_values_of(variants.stated_by(listing), words_in(words.listings, listing), value_of)
  }
}

proof fn words_decide_values(a: [Value], b: [Value], words: [u32], value_of: [Value?]) {
  require are_values_of(a, words, value_of), are_values_of(b, words, value_of)
  claim a == b
}

proof fn values_go_by_words(variants: Variants, listings: Rows<u32>, value_of: [Value?]) {
  require variants.listings.all().size == listings.count()
  require are_rows_from(0, variants.listings.all(), listings, value_of)
  claim variants.go_by_words(listings)

  prove every a in 0..listings.count() {
    every b in 0..listings.count() {
      if words_in(listings, a) == words_in(listings, b) {
        variants.stated_by(a) == variants.stated_by(b)
      }
    }
  } by {
    words_decide_values(
      variants.stated_by(a),
      variants.stated_by(b),
      words_in(listings, a),
      value_of,
    )
  }
}
