# Notes

## Open questions
- May an edited normalizer that keeps a cache in a variable of its own be slower than it was? The program can't tell such a cache from a memory that changes the words, so rule 1 has it normalize the catalog again in one process, which takes over four times as long. Trusting it would be as quick as before, but could give wrong pairs with exit 0. For now rule 1 wins.

## Rules that must always hold
1. The new search finds exactly the pairs that the old one does: none is lost, and none is added. After an edit to the normalizer or the scorer, a run either does that or prints no rows and exits with 4.
2. Two listings that we marked as different never share a group, even through a third.
3. Every listing belongs to exactly one group.
4. Listings share a group only if a chain of matches and confirmed pairs links them.
5. Two listings that match are in different groups only if one of our marks, or a conflict, stands between those groups.
6. A group's suggested survivor is one of its own listings.
7. No catalog with a second header gives an answer, whatever its size.
8. The groups, survivors and matching pairs are those that scoring every pair would give, however many listings have the same words.
9. Two listings that conflict never share a group, even through a third. They conflict if both state some attribute of the variants' file, and their sets of values for it aren't equal. They may conflict even if they score 1.
10. The two listings of a confirmed pair share a group, whatever their score, unless that pair and the confirmed pairs that were joined before it would break rule 2 or 9.
11. The matching pairs are the same with `--same` as without it.

## Other rules
- A score that equals the threshold doesn't match.
- The survivor states the most attributes. Ties go to the most words, and then to the earliest.
- A mark with an unknown id refuses the run.
- Python scores every candidate, and may be asked just once about the same two sets of words. It may normalize by pieces, as long as the words are the same.
- An edited scorer gives a warning, and has every pair scored. It isn't refused for being edited.
- A refusal of an edited module is one line, with no stack trace. If several listings would cause one, it may be about any of them.
- The normalizer stays as it is, even where it misreads a number.
- Confirmed pairs are joined first, in their file's order. Then matches are joined from the best score to the worst, and in catalog order if scores tie. So a listing that matches both sides of a mark or a conflict goes with the one that it's more like.
- Ids are compared exactly, including case and spaces. A blank or repeated id is refused, and so is a listing that's marked as different from itself.
- A second header is a later row that has one cell that's exactly `id` and another that's exactly `description`, in any columns. A byte-order mark at the row's start is ignored, even inside the first cell's quotes. A row with only one of the two is a listing. The message names the file and the line of the first such row.
- A mark works in both directions, and may be repeated. Marks don't change what `--pairs` prints.
- When groups are printed, listings that have the same set of words cost time and memory in proportion to their number, even if other listings match them and up to 1,000 marks name them. Confirmed pairs may name them too, though the variants that those or their commas divide them into cost by the square.
- On four cores, listings that share a long text take less time than the old search, even with 1,000 shared words, and twice as many take at most about four times as long.
- A description with no words matches nothing, not even another like it.
- The normalizer drops "and", "for", "of", "the" and "with", and counts a repeated word once. It splits only at spaces and punctuation, so it doesn't find the words in Chinese or Japanese.
- Groups are numbered in the order of their first listings, and their rows are in catalog order.
- `--pairs` prints scores to four places, and rounds a half up.
- A cell that a spreadsheet would run as a formula is printed with a ' before it, even if it's an id. So is such a line inside a cell, as in a list whose lines begin with "- ". The output is UTF-8 with no byte-order mark.
- In the variants' file, `word` and `means` are normalized as descriptions are, and each must give exactly one word. A `means` is only empty if it has no characters, so one that's just spaces is refused. A value isn't looked up again.
- For the variants, a comma is read as a point only if both its neighbors are digits 0 to 9, before normalizing. Each comma of "8,10,12" is, but not that of "2, 5" or of digits in other scripts.
- A unit is `#` and then letters a to z, in either case, with nothing around them. It covers a word that's a number and then exactly those letters. A number is digits 0 to 9, with single points or slashes between them. A row for the word itself outranks its unit's, even if it has another attribute.
- Attributes are compared exactly, as ids are. The variants' rows may be repeated, and there may be none. A row whose cells are all empty is skipped, as it is in the catalog, the marks and the confirmed pairs.
- A variants' file is refused, with its name and a line, for a missing or repeated column, a blank attribute, a cell that doesn't give one word, a bad unit, a unit with a `means`, or a word or unit that's given again with another attribute or value. `--pairs` checks it too.
- The `variant` column has the listing's own values. Attributes are in the order of their first rows in the file, and values in order of code point, each once.
- A matching pair in two groups counts for the marks if a mark stands between those groups, and otherwise for variants. That count and the `variant` column are printed whenever `--variants` is given, even if its file has no rows.
- Variants change no score and no match, and so no row of `--pairs`.
- 500,000 listings with 10,000 marks and 500 rows of variants take less than twice as long as without the variants.
- A confirmed pair works in both directions and may be repeated, and there may be none. It isn't a match, so it's in no count of matching pairs and no row of `--pairs`.
- A file of confirmed pairs is refused, with its name, for a missing or repeated column, a blank or unknown id, or a listing that's paired with itself. `--pairs` checks it too, and its summary counts the same groups.
- A confirmed pair that contradicts a mark or the variants is skipped, and the run exits with 0. Each pair that's left in two groups gets one warning, before the summary and in the file's order, however often it's repeated.
- 10,000 confirmed pairs add little to the time for 500,000 listings, unless they divide listings that have the same words into thousands of variants.
