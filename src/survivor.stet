// Suggests which listing of a group to keep.
import ./rows { Rows }
import ./search_rules { words_in }
import ./values { attribute_count, count_attributes }
import ./variants { Variants }

// Whether `a` states more attributes than `b`, or as many and has at least as many words.
pub spec fn says_as_much(words: Rows<u32>, variants: Variants, a: Int, b: Int) -> Bool {
  more = attribute_count(variants.stated_by(a)) - attribute_count(variants.stated_by(b))
  more > 0 or more == 0 and words_in(words, a).size >= words_in(words, b).size
}

// Returns the member whose description says the most. Of several that tie, it's the first.
pub fn suggest(group: [u32], words: Rows<u32>, variants: Variants) -> u32 {
  require not group.is_empty()
  claim group.has(result)
  claim every member in group { says_as_much(words, variants, result, member) }

  group.max_by(member => (count_attributes(variants.of(member)), words.size_of(member)))
    else panic("a group has a member")
}
