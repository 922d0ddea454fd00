fn index_of(threshold: Threshold, listings: List<List<Size>>) -> WordIndex {
  var index = WordIndex.new(threshold)
  for words in listings { index.add(words) }
  index
}

test "a listing that shares several rare words is a candidate once" {
  expect index_of(0.5, [[1, 2, 3, 4], [5, 6], [1, 2, 3, 9]]).candidates([1, 2, 3, 4]) == [0, 2]
}

test "a listing that shares only common words is skipped" {
  expect index_of(0.5, [[1, 2, 8, 9]]).candidates([3, 4, 8, 9]) == []
}

test "one shared rare word makes a candidate only if one word could make a match" {
  expect index_of(0.5, [[1, 2, 3, 4]]).candidates([1, 5, 6, 7]) == []
  expect index_of(0.4, [[1], [1, 2]]).candidates([1, 5]) == [0]
}

test "a listing that's too long or too short is skipped, though it shares the rarest word" {
  expect index_of(0.5, [[1], [1, 2], [1, 2, 3, 4, 5], [1, 2, 3, 4, 5, 6]]).candidates([1, 2, 3])
    == [1, 2]
}

test "a listing is skipped if too few words follow the rarest shared one" {
  expect index_of(0.6, [[1, 3, 8, 9]]).candidates([2, 3, 8, 9]) == []
  expect index_of(0.5999, [[1, 3, 8, 9]]).candidates([2, 3, 8, 9]) == [0]
}

test "at a threshold of 0, any shared word makes a candidate" {
  expect index_of(0, [[1, 2, 9], [], [3]]).candidates([4, 5, 9]) == [0]
  expect index_of(0, [[1, 2, 9], [], [3]]).candidates([]) == []
}
