# Notes

## Rules that must always hold
1. The matching pairs are exactly those that the old search finds, whatever the marks, variants and confirmed pairs. The groups and survivors are those that scoring every pair would give, however many listings have the same words. After an edit to the normalizer or the scorer, a run either does all this or prints no rows and exits with 4. This rule comes before speed.
2. Every listing belongs to exactly one group, and a group's survivor is one of its own listings.
3. Two listings that are marked as different, or that conflict, never share a group, even through a third, and even if they score 1. They conflict if both state some attribute, and their sets of values for it aren't equal.
4. Listings share a group only if a chain of matches and confirmed pairs links them.
5. Two listings that match are in different groups only if a mark or a conflict stands between those groups. The listings of a confirmed pair share a group, whatever their score, unless that pair and the confirmed pairs that were joined before it would break rule 3.
6. No catalog with a second header gives an answer, whatever its size.

## Other rules
These are the ones that neither SPEC.md nor README.md gives.

### The files
- Ids are compared exactly, including case and spaces. A blank id is refused in any file.
- A row whose cells are all empty is skipped. The files of marks, confirmed pairs and variants may repeat a row, or have none. A mark or a confirmed pair works in both directions.
- A second header is a later row of the catalog that has one cell that's exactly `id` and another that's exactly `description`, in any columns. A byte-order mark at the row's start is ignored, even inside the first cell's quotes. A row with only one of the two is a listing.
- A file with a missing column is refused, even if it has no rows. Every refusal of a file names it, and `--pairs` checks all the files too. The message also gives the line of the first second header, or of a mistake in the variants' file.

### Words and scores
- The normalizer drops "and", "for", "of", "the" and "with", and counts a repeated word once. It splits only at spaces and punctuation, so it doesn't find the words in Chinese or Japanese.
- A description with no words matches nothing, not even another like it.
- Python scores every candidate, but may be asked just once about the same two sets of words.
- A refusal of an edited module is one line, with no stack trace. If several listings would cause one, it may be about any of them.

### Variants
- A unit is `#` and then letters a to z, in either case, with nothing around them. The number before it in a word is digits 0 to 9, with single points or slashes between them. A row for the word itself outranks its unit's, even if it has another attribute.
- A `means` is only empty if it has no characters, so one that's just spaces is refused. A value isn't looked up again.
- The variants' file is refused for a blank attribute, a bad unit, a unit with a `means`, or a word or unit that's given again with another attribute or value.
- A comma is read as a point before normalizing, and only if both its neighbors are digits 0 to 9. So that of "2, 5" isn't, and nor is one between digits of another script.

### The report
- Matches that have the same score are joined in catalog order, and the earliest of several equal listings is the survivor.
- Groups are numbered in the order of their first listings, and their rows are in catalog order.
- In a `variant` cell, attributes are in the order of their first rows in the file, and values are in order of code point. That column and the variants' count are printed whenever `--variants` is given, even if its file has no rows.
- A matching pair in two groups counts for the marks if a mark stands between those groups, and otherwise for the variants. A confirmed pair is in no count of matching pairs, unless it also matches.
- Each confirmed pair that's left in two groups gets one warning, in the file's order, however often it's repeated.
- `--pairs` prints scores to four places, and rounds a half up. Its summary counts the same groups as a run without it.
- A line inside a cell gets a ' too if a spreadsheet would run it as a formula, as in a list whose lines begin with "- ". The output is UTF-8 with no byte-order mark.

### Speed
- When groups are printed, listings that have the same words cost time and memory in proportion to their number, even if other listings match them, and confirmed pairs or up to 1,000 marks name them. README.md lists the exceptions.
- On four cores, listings that share a long text take less time than the old search, even with 1,000 shared words, and twice as many take at most about four times as long.
- 500,000 listings with 10,000 marks take less than twice as long with 500 rows of variants as without them, and 10,000 confirmed pairs add little.
