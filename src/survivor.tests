import ./samples { variants_of }

test "the fullest description in the group survives, or the first of the fullest" {
  words = Rows.of<u32>([[5], [0, 1, 2], [3, 5], [4, 5], []])
  expect suggest([0, 2, 3], words, Variants.not_given()) == 2
  expect suggest([4], words, Variants.not_given()) == 4
}

test "stating more attributes beats having more words, or more values" {
  descriptions: List<Text> = [
    "big old tea mug", "red blue mug", "red 1l", "red 1l mug", "red 1l cup",
  ]
  (words, variants) = variants_of(descriptions, "color,red,\ncolor,blue,\nsize,#l,\n")
  expect suggest([0, 1], words.listings, variants) == 1
  expect suggest([0, 1, 2], words.listings, variants) == 2
  expect suggest([0, 1, 2, 3, 4], words.listings, variants) == 3
}
