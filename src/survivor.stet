// Suggests which listing of a group to keep.
import ./rows { Rows }

// Returns the member whose description says the most. Of several that tie, it's the first.
pub fn suggest(group: [u32], words: Rows<u32>) -> u32 {
  require not group.is_empty()
  claim group.has(result)
  claim every member in group { words.size_of(member) <= words.size_of(result) }

  group.max_by(member => words.size_of(member)) else panic("a group has a member")
}

test "the fullest description in the group survives, or the first of the fullest" {
  words = Rows.of<u32>([[5], [0, 1, 2], [3, 5], [4, 5], []])
  expect suggest([0, 2, 3], words) == 2
  expect suggest([4], words) == 4
}
