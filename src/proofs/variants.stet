// Why numbering each word's value, a part of the catalog at a time, finds what each listing states.
part of variants

spec fn are_named(meanings: [Meaning?], names: [Text]) -> Bool {
  every found in meanings {
    if found is some(meaning) { names.has(meaning.value) }
  }
}

spec fn is_numbered(number: Value?, found: Meaning?, names: [Text]) -> Bool {
  if number is some(value) { stands_for(value, found, names) } else { found is none }
}

spec fn are_values_of(values: [Value], words: [u32], value_of: [Value?]) -> Bool {
  opaque

  are_in_order(values)
    and (every value in values {
      any word in words { word < value_of.size and value_of[word] == value }
    })
    and every word in words {
      word < value_of.size and if value_of[word] is some(value) { values.has(value) }
    }
}

spec fn is_row_of(
  values: [Value],
  listing: Int,
  listings: Rows<u32>,
  reread: Rereading,
  value_of: ValueOf,
) -> Bool {
  opaque

  0 <= listing < reread.row_of.size
    and if reread.row_of[listing] is some(row) {
      are_values_of(values, words_in(reread.words.listings, row), value_of.reread_word)
    } else {
      are_values_of(values, words_in(listings, listing), value_of.word)
    }
}

spec fn are_rows_from(
  first: Int,
  rows: [List<Value>],
  listings: Rows<u32>,
  reread: Rereading,
  value_of: ValueOf,
) -> Bool {
  every at, values in rows { is_row_of(values, first + at, listings, reread, value_of) }
}

proof fn parts_are_joined(
  parts: [Rows<Value>],
  bounds: [Size],
  listings: Rows<u32>,
  reread: Rereading,
  value_of: ValueOf,
) {
  require parts.size < bounds.size, bounds[0] == 0
  require every at, part in parts {
    part.all().size == bounds[at + 1] - bounds[at]
      and are_rows_from(bounds[at], part.all(), listings, reread, value_of)
  }

  spec joined = parts.flat_map(part => part.all())
  claim joined.size == bounds[parts.size] and are_rows_from(0, joined, listings, reread, value_of)

  if parts.size > 0 {
    parts_are_joined(parts[..parts.size - 1], bounds, listings, reread, value_of)
  }
}

spec fn are_numbered(
  value_of: [Value?],
  names: [Text],
  glossary: Glossary,
  words: RankedWords,
) -> Bool {
  every word, value in value_of { is_numbered(value, meaning_of(glossary, words, word), names) }
}

proof fn values_are_stated(
  values: [Value],
  names: [Text],
  glossary: Glossary,
  words: RankedWords,
  row: Int,
  value_of: [Value?],
) {
  require are_numbered(value_of, names, glossary, words)
  require are_values_of(values, words_in(words.listings, row), value_of)
  claim are_stated(values, names, glossary, words, row)
}

proof fn values_are_found(
  variants: Variants,
  glossary: Glossary,
  words: RankedWords,
  reread: Rereading,
  value_of: ValueOf,
) {
  spec names = variants.names

  require variants.are_given, variants.attributes == glossary.attributes(), are_names(names)
  require variants.listings.all().size == words.listings.count()
  require are_rows_from(0, variants.listings.all(), words.listings, reread, value_of)
  require are_numbered(value_of.word, names, glossary, words)
  require are_numbered(value_of.reread_word, names, glossary, reread.words)

  claim variants.are_found_in(glossary, words, reread)

  prove every listing in 0..words.listings.count() {
    listing < reread.row_of.size
      and if reread.row_of[listing] is some(row) {
        are_stated(variants.stated_by(listing), names, glossary, reread.words, row)
      } else {
        are_stated(variants.stated_by(listing), names, glossary, words, listing)
      }
  } by {
    spec values = variants.stated_by(listing)
    if reread.row_of[listing] is some(row) {
      values_are_stated(values, names, glossary, reread.words, row, value_of.reread_word)
    } else {
      values_are_stated(values, names, glossary, words, listing, value_of.word)
    }
  }
}
