// Suggests which listing of a group to keep.
import ./old_module { Words }

// Returns the member whose description says the most. Of several that tie, it's the first.
pub fn suggest(group: [Size], words: [Words]) -> Size {
  require not group.is_empty()
  claim group.has(result)
  claim every member in group { words[member].size <= words[result].size }

  group.max_by(member => words[member].size) else panic("a group has a member")
}

test "the fullest description in the group survives, or the first of the fullest" {
  words: List<Words> = [["mug"], ["a", "b", "c"], ["mug", "red"], ["blue", "mug"], []]
  expect suggest([0, 2, 3], words) == 2
  expect suggest([4], words) == 4
}
