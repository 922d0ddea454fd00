// Helpers for the tests of several modules.
import ./catalog { Catalog, of_listings }
import ./glossary { Glossary }
import ./normalizing { normalize }
import ./partition { Partition }
import ./plain/catalog as plain { Listing }
import ./python
import ./rarity { RankedWords }
import ./similarity { Match }
import ./staff_pairs { Confirmation, Mark }
import ./values { Value }
import ./variants { Variants, find_variants }

// Returns the positions of the bits that are set, in ascending order. That turns any number into a
// set of words.
pub fn bits_in(number: Int) -> List<u32> {
  List.filled_by(32, bit => u32(bit)).filter(bit => ((number >> bit) & 1) == 1)
}

pub fn catalog_of(descriptions: [Text]) -> Catalog {
  of_listings(List.filled_by(descriptions.size, at => {
    Listing { id: "{at}", description: descriptions[at] }
  })).0
}

// Returns the words of some descriptions, and their variants under the rows of a variants' file.
pub fn variants_of(descriptions: [Text], rows: Str) -> (RankedWords, Variants) {
  python.with_workers(0, () => {
    catalog = catalog_of(descriptions)
    words = normalize(catalog)
    variants = find_variants(Glossary.parse("attribute,word,means\n{rows}"), catalog, words)
    (words, variants)
  })
}

pub fn no_values(size: Size) -> List<List<Value>> { List.filled(size, List<Value>()) }

// Returns each listing's label, after joining the confirmed pairs in order, and then the matches
// from best to worst.
pub fn model_labels(
  size: Size,
  matches: [Match],
  confirmed: [Confirmation],
  marks: [Mark],
  variants: Variants,
) -> List<Size> {
  var grouped = Partition.new(size, marks, List.filled_by(size, at => variants.of(at).list()))
  for pair in confirmed { grouped.join_if_allowed(pair.first, pair.second) }
  for pair in matches.sorted_by(pair => (-pair.score, pair.first, pair.second)) {
    grouped.join_if_allowed(pair.first, pair.second)
  }

  grouped.labels
}
