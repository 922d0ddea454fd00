// Why numbering each word's value, a part of the catalog at a time, finds what each listing states.
part of variants

spec fn are_named(meanings: [Meaning?], names: [Text]) -> Bool {
  every found in meanings {
    if found is some(meaning) { names.has(meaning.value) }
  }
}

spec fn is_numbered(number: Value?, found: Meaning?, names: [Text]) -> Bool {
  if number is some(value) { stands_for(value, found, names) } else { found is none }
}

spec fn are_values_of(values: [Value], words: [Int], value_of: [Value?]) -> Bool {
  opaque

  are_in_order(values)
    and (every value in values {
      any word in words { 0 <= word < value_of.size and value_of[word] == value }
    })
    and every word in words {
      0 <= word < value_of.size and if value_of[word] is some(value) { values.has(value) }
    }
}

spec fn are_rows_from(
  first: Int,
  rows: [List<Value>],
  wording: Wording,
  value_of: [Value?],
) -> Bool {
  every at, values in rows {
    are_values_of(values, wording.words_of(first + at), value_of)
  }
}

proof fn parts_are_joined(
  parts: [Rows<Value>],
  bounds: [Size],
  wording: Wording,
  value_of: [Value?],
) {
  require parts.size < bounds.size, bounds[0] == 0
  require every at, part in parts {
    part.all().size == bounds[at + 1] - bounds[at]
      and are_rows_from(bounds[at], part.all(), wording, value_of)
  }

  spec joined = parts.flat_map(part => part.all())
  claim joined.size == bounds[parts.size] and are_rows_from(0, joined, wording, value_of)

  if parts.size > 0 {
    parts_are_joined(parts[..parts.size - 1], bounds, wording, value_of)
  }
}

spec fn are_numbered(
  value_of: [Value?],
  names: [Text],
  glossary: Glossary,
  wording: Wording,
) -> Bool {
  every word, value in value_of {
    is_numbered(value, meaning_of(glossary, wording.spelling(word)), names)
  }
}

proof fn values_are_stated(
  values: [Value],
  names: [Text],
  glossary: Glossary,
  wording: Wording,
  listing: Int,
  value_of: [Value?],
) {
  require are_numbered(value_of, names, glossary, wording)
  require are_values_of(values, wording.words_of(listing), value_of)
  claim are_stated(values, names, glossary, wording.spelled(listing))

  commas.numbers_keep_spellings(wording, listing)
}

proof fn values_are_found(
  variants: Variants,
  glossary: Glossary,
  wording: Wording,
  value_of: [Value?],
) {
  spec names = variants.names

  require variants.are_given, variants.attributes == glossary.attributes(), are_names(names)
  require variants.listings.all().size == wording.listing_count()
  require are_rows_from(0, variants.listings.all(), wording, value_of)
  require are_numbered(value_of, names, glossary, wording)

  claim variants.are_found_in(glossary, wording)

  prove every listing in 0..wording.listing_count() {
    are_stated(variants.stated_by(listing), names, glossary, wording.spelled(listing))
  } by {
    values_are_stated(variants.stated_by(listing), names, glossary, wording, listing, value_of)
  }
}
