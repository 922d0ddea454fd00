// Finds the values that each listing's words state.
import parallel
import ./glossary { Glossary, Meaning }
import ./rarity { RankedWords }
import ./rows { Rows, even_bounds }
import ./values { Value, are_in_order, are_same, conflict, put_in_order }

// This only divides the work between cores.
const part_count = 16

pub type Variants {
  pub readonly are_given: Bool = false,  // Whether there's a variants' file.
  attributes: List<Text> = [],
  names: List<Text> = [],              // In order of code point.
  listings: Rows<Value> = Rows.new(),  // Without a file there are no rows, to save the memory.
}
  claim @are_given or @listings.count() == 0
  claim every values in @listings.all() { are_in_order(values) }

pub fn Variants.not_given() -> Variants { Variants {} }

pub fn Variants.find(glossary: Glossary, words: RankedWords) -> Variants {
  meanings = parallel.filled_by(words.spellings.count(), word => meaning_of(glossary, words, word))
  var names = meanings.filter_map(meaning => meaning?.value)
  names.sort()
  names.dedup()
  value_of = parallel.map(meanings, found => found.map(meaning => number(meaning, names)))

  bounds = even_bounds(words.listings.count(), part_count)
  parts = parallel.filled_by(
    part_count,
    part => find_values(words.listings, value_of, bounds[part], bounds[part + 1]),
  )
  Variants { are_given: true, attributes: glossary.attributes(), names, listings: Rows.join(parts) }
}

fn meaning_of(glossary: Glossary, words: RankedWords, word: Size) -> Meaning? {
  glossary.look_up(words.spellings.row(word).utf8() else panic("a word is text"))
}

fn number(meaning: Meaning, names: [Text]) -> Value {
  name = names.partition_point(other => other < meaning.value)
  Value { attribute: u32(meaning.attribute), name: u32(name) }
}

// Returns the values of the listings from `from` up to `to`.
fn find_values(listings: Rows<u32>, value_of: [Value?], from: Size, to: Size) -> Rows<Value> {
  var rows = Rows.new<Value>()
  for listing in from..to {
    var values = listings.row(listing).filter_map(word => value_of[word])
    put_in_order(edit values)
    rows.add(values)
  }

  rows
}

pub spec fn Variants.stated_by(self, listing: Int) -> [Value] {
  opaque

  if 0 <= listing < @listings.all().size { @listings.all()[listing] } else { [] }
}

pub inline fn Variants.of(self, listing: Size) -> [Value] {
  claim result == @stated_by(listing) and are_in_order(result)

  if @are_given { @listings.row(listing) } else { [] }
}

pub spec fn Variants.have_conflict(self, a: Int, b: Int) -> Bool {
  conflict(@stated_by(a), @stated_by(b))
}

// Whether each listing states just what its entry in `others` does.
pub spec fn Variants.are_alike(self, others: [u32]) -> Bool {
  every listing, other in others { are_same(@stated_by(listing), @stated_by(other)) }
}

// Returns the listings that don't state just what their entry in `others` does.
pub fn Variants.find_unlike(self, others: [u32]) -> List<Size> {
  claim every listing in result { listing < others.size }
  claim every listing, other in others {
    result.has(listing) or @stated_by(listing) == @stated_by(other)
  }

  var unlike = List<Size>()
  if not @are_given { return unlike }
  for listing, other in others {
    if @of(listing) != @of(other) { unlike.push(listing) }
  }

  unlike
}

// What's printed for some values, such as "color:black+white size:350ml".
pub spec fn Variants.description(self, values: [Value]) -> [u8] {
  last = values.last() else return []
  earlier = values[..values.size - 1]
  name = @names.get(last.name)?.bytes else []
  if earlier.last()?.attribute == last.attribute { return @description(earlier) + ['+'] + name }

  attribute = @attributes.get(last.attribute)?.bytes else []
  if earlier.size == 0 { return attribute + [':'] + name }
  @description(earlier) + [' '] + attribute + [':'] + name
}

pub fn Variants.describe(self, listing: Size, edit text: Text) {
  claim text.bytes == @description(@stated_by(listing))

  text.clear()
  values = @of(listing)
  for at, value in values {
    invariant text.bytes == @description(values[..at])

    if at > 0 and values[at - 1].attribute == value.attribute {
      text.push('+')
    } else {
      if at > 0 { text.push(' ') }
      text.add(@attributes[value.attribute])
      text.push(':')
    }

    text.add(@names[value.name])
  }
}
