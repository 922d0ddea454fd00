// Finds the values that each listing's words state.
part proofs/variants

import parallel
import ./catalog { Catalog }
import ./commas { Wording }
import ./glossary { Glossary, Meaning }
import ./rarity { RankedWords }
import ./rows { Rows, even_bounds }
import ./values { Value, are_in_order, are_same, conflict, put_in_order }

// This only divides the work between cores.
const part_count = 16

pub type Variants {
  pub readonly are_given: Bool = false,  // Whether there's a variants' file.
  attributes: List<Text> = [],
  names: List<Text> = [],  // In order of code point.
  listings: Rows<Value> = Rows.new(),  // Without a file there are no rows, to save the memory.
  wording: ProofOnly<Wording?> = proof_only(none),  // The words that the values were found in.
}
  claim @are_given or @listings.count() == 0
  claim every values in @listings.all() { are_in_order(values) }

pub fn Variants.not_given() -> Variants { Variants {} }

// Whether each listing states just what the glossary says of its words.
spec fn Variants.are_found_in(self, glossary: Glossary, wording: Wording) -> Bool {
  opaque

  @are_given
    and @attributes == glossary.attributes()
    and are_names(@names)
    and every listing in 0..wording.listing_count() {
      are_stated(@stated_by(listing), @names, glossary, wording.spelled(listing))
    }
}

// Whether these values are just what the glossary says of some words.
spec fn are_stated(values: [Value], names: [Text], glossary: Glossary, words: [List<u8>]) -> Bool {
  opaque

  (every value in values {
    any word in words { stands_for(value, meaning_of(glossary, word), names) }
  })
    and every word in words {
      meaning_of(glossary, word) is none
        or any value in values { stands_for(value, meaning_of(glossary, word), names) }
    }
}

// They ascend, so two values are equal just if their attributes and their texts are.
spec fn are_names(names: [Text]) -> Bool {
  every later in 0..names.size {
    every earlier in 0..later { names[earlier] < names[later] }
  }
}

spec fn stands_for(value: Value, found: Meaning?, names: [Text]) -> Bool {
  found is some(meaning)
    and value.attribute == meaning.attribute
    and value.name < names.size
    and names[value.name] == meaning.value
}

fn Variants.find(glossary: Glossary, wording: Wording) -> Variants {
  claim identical(result.wording, some(wording)) and result.are_found_in(glossary, wording)

  meanings =
    parallel.filled_by(wording.word_count(), word => meaning_of(glossary, wording.spelling(word)))
  names = list_names(meanings)
  value_of = parallel.map(meanings, meaning => number(meaning, names))
  variants = Variants {
    are_given: true,
    attributes: glossary.attributes(),
    names,
    listings: find_values(wording, value_of),
    wording: proof_only(some(wording)),
  }

  proof values_are_found(variants, glossary, wording, value_of)
  variants
}

pub spec fn are_variants(
  variants: Variants,
  glossary: Glossary?,
  catalog: Catalog,
  words: RankedWords,
) -> Bool {
  opaque

  if glossary is some(given) {
    variants.wording is some(wording)
      and wording.is_for(catalog, words)
      and variants.are_found_in(given, wording)
  } else {
    not variants.are_given
  }
}

// Call this inside `python.with_workers`. `words` are those of the catalog.
pub fn find_variants(glossary: Glossary?, catalog: Catalog, words: RankedWords) -> Variants {
  claim if succeeds { are_variants(result, glossary, catalog, words) }

  given = glossary else return Variants.not_given()
  Variants.find(given, Wording.of(catalog, words))
}

fn meaning_of(glossary: Glossary, word: [u8]) -> Meaning? {
  glossary.look_up(word.utf8() else panic("a word is text"))
}

fn list_names(meanings: [Meaning?]) -> List<Text> {
  claim are_names(result) and are_named(meanings, result)

  var names = meanings.filter_map(meaning => meaning?.value)
  names.sort()
  names.dedup()
  names
}

fn number(found: Meaning?, names: [Text]) -> Value? {
  proved require are_names(names), if found is some(meaning) { names.has(meaning.value) }
  claim is_numbered(result, found, names)

  meaning = try found
  name = names.partition_point(other => other < meaning.value)
  Value { attribute: u32(meaning.attribute), name: u32(name) }
}

// Takes each word's value, and returns each listing's.
fn find_values(wording: Wording, value_of: [Value?]) -> Rows<Value> {
  claim result.all().size == wording.listing_count()
    and are_rows_from(0, result.all(), wording, value_of)

  bounds = even_bounds(wording.listing_count(), part_count)
  parts = parallel.filled_by(
    part_count,
    part => find_part(wording, value_of, bounds[part], bounds[part + 1]),
  )
  proof parts_are_joined(parts, bounds, wording, value_of)
  Rows.join(parts)
}

fn find_part(wording: Wording, value_of: [Value?], from: Size, to: Size) -> Rows<Value> {
  proved require from <= to
  claim result.all().size == to - from and are_rows_from(from, result.all(), wording, value_of)

  var rows = Rows.new<Value>()
  for listing in from..to { rows.add(values_in(wording, listing, value_of)) }
  rows
}

inline fn values_in(wording: Wording, listing: Size, value_of: [Value?]) -> List<Value> {
  claim are_values_of(result, wording.words_of(listing), value_of)

  (base, words) = wording.row(listing)
  var values = words.filter_map(word => value_of[base + word])
  put_in_order(edit values)
  values
}

pub spec fn Variants.stated_by(self, listing: Int) -> [Value] {
  opaque

  if 0 <= listing < @listings.all().size { @listings.all()[listing] } else { [] }
}

pub inline fn Variants.of(self, listing: Size) -> [Value] {
  claim result == @stated_by(listing) and are_in_order(result)

  if @are_given { @listings.row(listing) } else { [] }
}

pub spec fn Variants.have_conflict(self, a: Int, b: Int) -> Bool {
  opaque

  conflict(@stated_by(a), @stated_by(b))
}

// Whether each listing states just what its entry in `others` does.
pub spec fn Variants.state_same_as(self, others: [u32]) -> Bool {
  every listing, other in others { @stated_by(listing) == @stated_by(other) }
}

// Returns the listings that don't state just what their entry in `others` does.
pub fn Variants.find_unlike(self, others: [u32]) -> List<Size> {
  claim every listing in result { listing < others.size }
  claim every listing, other in others {
    result.has(listing) or @stated_by(listing) == @stated_by(other)
  }

  var unlike = List<Size>()
  if not @are_given { return unlike }
  for listing, other in others {
    if other != listing and @of(listing) != @of(other) { unlike.push(listing) }
  }

  unlike
}

// What's printed for some values, such as "color:black+white size:350ml".
pub spec fn Variants.description(self, values: [Value]) -> [u8] {
  last = values.last() else return []
  earlier = values[..values.size - 1]
  name = @names.get(last.name)?.bytes else []
  if earlier.last()?.attribute == last.attribute { return @description(earlier) + ['+'] + name }

  attribute = @attributes.get(last.attribute)?.bytes else []
  if earlier.size == 0 { return attribute + [':'] + name }
  @description(earlier) + [' '] + attribute + [':'] + name
}

pub fn Variants.describe(self, listing: Size, edit text: Text) {
  claim text.bytes == @description(@stated_by(listing))

  text.clear()
  values = @of(listing)
  for at, value in values {
    if at > 0 and values[at - 1].attribute == value.attribute {
      text.push('+')
    } else {
      if at > 0 { text.push(' ') }
      text.add(@attributes[value.attribute])
      text.push(':')
    }

    text.add(@names[value.name])
  }
}
