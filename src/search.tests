// These tests call the real Python, and hold the search to the plain one.
import ./python

// With so few words, descriptions often overlap, and are often equally rare.
type Word = red | blue | tea | mug | pot | lid | large | the

test "the search finds what the plain one does, in any number of waves" (
  listings: List<List<Word>>,
  threshold: Threshold,
  max_in_task: u8,
) {
  descriptions = listings.map(words => words.map(word => word.name).join(" "))
  expect python.with_workers(0, () => find_matches(descriptions, threshold, max_in_task))
    == plain_search.find_matches(descriptions, threshold)
}
