// Finds the values that each listing's words state.
part proofs/variants

import parallel
import ./glossary { Glossary, Meaning }
import ./rarity { RankedWords }
import ./rows { Rows, even_bounds }
import ./search_rules { words_in }
import ./values { Value, are_in_order, are_same, conflict, put_in_order }

// This only divides the work between cores.
const part_count = 16

pub type Variants {
  pub readonly are_given: Bool = false,  // Whether there's a variants' file.
  attributes: List<Text> = [],
  names: List<Text> = [],              // In order of code point.
  listings: Rows<Value> = Rows.new(),  // Without a file there are no rows, to save the memory.
}
  claim @are_given or @listings.count() == 0
  claim every values in @listings.all() { are_in_order(values) }

pub fn Variants.not_given() -> Variants { Variants {} }

// Whether each listing states just what the glossary says of its words.
pub spec fn Variants.are_found_in(self, glossary: Glossary, words: RankedWords) -> Bool {
  opaque

  @are_given
    and @attributes == glossary.attributes()
    and are_names(@names)
    and every listing in 0..words.listings.count() {
      (every value in @stated_by(listing) {
        any word in words_in(words.listings, listing) {
          stands_for(value, meaning_of(glossary, words, word), @names)
        }
      })
        and every word in words_in(words.listings, listing) {
          meaning_of(glossary, words, word) is none or any value in @stated_by(listing) {
            stands_for(value, meaning_of(glossary, words, word), @names)
          }
        }
    }
}

// They ascend, so two values are equal just if their attributes and their texts are.
spec fn are_names(names: [Text]) -> Bool {
  every later in 0..names.size {
    every earlier in 0..later { names[earlier] < names[later] }
  }
}

spec fn stands_for(value: Value, found: Meaning?, names: [Text]) -> Bool {
  found is some(meaning)
    and value.attribute == meaning.attribute
    and value.name < names.size
    and names[value.name] == meaning.value
}

// Whether listings that have the same words state the same values.
pub spec fn Variants.go_by_words(self, listings: Rows<u32>) -> Bool {
  every a in 0..listings.count() {
    every b in 0..listings.count() {
      if words_in(listings, a) == words_in(listings, b) { @stated_by(a) == @stated_by(b) }
    }
  }
}

pub fn Variants.find(glossary: Glossary, words: RankedWords) -> Variants {
  claim result.are_found_in(glossary, words)
  claim result.go_by_words(words.listings)

  meanings = parallel.filled_by(words.spellings.count(), word => meaning_of(glossary, words, word))
  names = list_names(meanings)
  value_of = parallel.map(meanings, meaning => number(meaning, names))
  listings = find_values(words.listings, value_of)
  variants = Variants { are_given: true, attributes: glossary.attributes(), names, listings }
  proof values_are_found(variants, glossary, words, value_of)
  proof values_go_by_words(variants, words.listings, value_of)
  variants
}

pub spec fn are_variants(variants: Variants, terms: Glossary?, words: RankedWords) -> Bool {
  if terms is some(given) { variants.are_found_in(given, words) } else { not variants.are_given }
}

pub fn find_variants(terms: Glossary?, words: RankedWords) -> Variants {
  claim are_variants(result, terms, words) and result.go_by_words(words.listings)

  if terms is some(given) { Variants.find(given, words) } else { Variants.not_given() }
}

fn meaning_of(glossary: Glossary, words: RankedWords, word: Size) -> Meaning? {
  glossary.look_up(words.spellings.row(word).utf8() else panic("a word is text"))
}

fn list_names(meanings: [Meaning?]) -> List<Text> {
  claim are_names(result)
  claim every found in meanings {
    if found is some(meaning) { result.has(meaning.value) }
  }

  var names = meanings.filter_map(meaning => meaning?.value)
  names.sort()
  names.dedup()
  names
}

fn number(found: Meaning?, names: [Text]) -> Value? {
  proved require are_names(names), if found is some(meaning) { names.has(meaning.value) }
  claim is_numbered(result, found, names)

  meaning = try found
  name = names.partition_point(other => other < meaning.value)
  Value { attribute: u32(meaning.attribute), name: u32(name) }
}

// Returns each listing's values. `value_of` has each word's.
fn find_values(listings: Rows<u32>, value_of: [Value?]) -> Rows<Value> {
  claim result.all().size == listings.count() and are_rows_from(0, result.all(), listings, value_of)

  bounds = even_bounds(listings.count(), part_count)
  parts = parallel.filled_by(
    part_count,
    part => find_part(listings, value_of, bounds[part], bounds[part + 1]),
  )
  proof parts_are_joined(parts, bounds, listings, value_of)
  Rows.join(parts)
}

fn find_part(listings: Rows<u32>, value_of: [Value?], from: Size, to: Size) -> Rows<Value> {
  proved require from <= to
  claim result.all().size == to - from and are_rows_from(from, result.all(), listings, value_of)

  var rows = Rows.new<Value>()
  for listing in from..to {
    var values = listings.row(listing).filter_map(word => value_of[word])
    put_in_order(edit values)
    prove are_values_of(values, words_in(listings, listing), value_of)
    rows.add(values)
  }

  rows
}

pub spec fn Variants.stated_by(self, listing: Int) -> [Value] {
  opaque

  if 0 <= listing < @listings.all().size { @listings.all()[listing] } else { [] }
}

pub inline fn Variants.of(self, listing: Size) -> [Value] {
  claim result == @stated_by(listing) and are_in_order(result)

  if @are_given { @listings.row(listing) } else { [] }
}

pub spec fn Variants.have_conflict(self, a: Int, b: Int) -> Bool {
  opaque

  conflict(@stated_by(a), @stated_by(b))
}

// Whether each listing states just what its entry in `others` does.
pub spec fn Variants.are_alike(self, others: [u32]) -> Bool {
  every listing, other in others { @stated_by(listing) == @stated_by(other) }
}

// Returns the listings that don't state just what their entry in `others` does.
pub fn Variants.find_unlike(self, others: [u32]) -> List<Size> {
  claim every listing in result { listing < others.size }
  claim every listing, other in others {
    result.has(listing) or @stated_by(listing) == @stated_by(other)
  }

  var unlike = List<Size>()
  if not @are_given { return unlike }
  for listing, other in others {
    if @of(listing) != @of(other) { unlike.push(listing) }
  }

  unlike
}

// What's printed for some values, such as "color:black+white size:350ml".
pub spec fn Variants.description(self, values: [Value]) -> [u8] {
  last = values.last() else return []
  earlier = values[..values.size - 1]
  name = @names.get(last.name)?.bytes else []
  if earlier.last()?.attribute == last.attribute { return @description(earlier) + ['+'] + name }

  attribute = @attributes.get(last.attribute)?.bytes else []
  if earlier.size == 0 { return attribute + [':'] + name }
  @description(earlier) + [' '] + attribute + [':'] + name
}

pub fn Variants.describe(self, listing: Size, edit text: Text) {
  claim text.bytes == @description(@stated_by(listing))

  text.clear()
  values = @of(listing)
  for at, value in values {
    if at > 0 and values[at - 1].attribute == value.attribute {
      text.push('+')
    } else {
      if at > 0 { text.push(' ') }
      text.add(@attributes[value.attribute])
      text.push(':')
    }

    text.add(@names[value.name])
  }
}
