# Notes

## Open questions
None.

## Rules that must always hold
1. The new search finds exactly the pairs that the old one does: none is lost, and none is added.
2. Two listings that we marked as different never share a group, even through a third.
3. Every listing belongs to exactly one group.
4. Listings share a group only if a chain of matches links them.
5. Two listings that match are in different groups only if one of our marks stands between those groups.
6. A group's suggested survivor is one of its own listings.
7. No catalog with a second header gives an answer, whatever its size.
8. The groups, survivors and matching pairs are those that scoring every pair would give, however many listings have the same words.

## Other rules
- A score that equals the threshold doesn't match.
- The survivor has the most words, and is the earliest if several tie.
- A mark with an unknown id refuses the run.
- Python scores every candidate, and may be asked just once about the same two sets of words. It may normalize by pieces, as long as the words are the same.
- An edited scorer gives a warning, and has every pair scored. It isn't refused for being edited.
- The normalizer stays as it is, even where it misreads a number.
- Matches are joined from the best score to the worst, and in catalog order if scores tie. So a listing that matches both sides of a mark goes with the one that it's more like.
- Ids are compared exactly, including case and spaces. A blank or repeated id is refused, and so is a listing that's marked as different from itself.
- A second header is a later row that has one cell that's exactly `id` and another that's exactly `description`, in any columns. A byte-order mark at the row's start is ignored, even inside the first cell's quotes. A row with only one of the two is a listing. The message names the file and the line of the first such row.
- A mark works in both directions, and may be repeated. Marks don't change what `--pairs` prints.
- When groups are printed, listings that have the same set of words cost time and memory in proportion to their number, even if other listings match them and up to 1,000 marks name them.
- A description with no words matches nothing, not even another like it.
- The normalizer drops "and", "for", "of", "the" and "with", and counts a repeated word once. It splits only at spaces and punctuation, so it doesn't find the words in Chinese or Japanese.
- Groups are numbered in the order of their first listings, and their rows are in catalog order.
- `--pairs` prints scores to four places, and rounds a half up.
- A cell that a spreadsheet would run as a formula is printed with a ' before it, even if it's an id. So is such a line inside a cell, as in a list whose lines begin with "- ". The output is UTF-8 with no byte-order mark.
