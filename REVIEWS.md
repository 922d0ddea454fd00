# Reviews

## 2027-01-07, at 0a7c45b
Two bugs: one slow case and one wrong refusal. I saw no wrong group, match or count.

### What I tried
- About 1,700 random catalogs of up to 900 listings, against a model of my own on the old search, with marks, confirmed pairs, variants, seven thresholds and `--pairs`. They had many ties and repeats, and odd numbers, units and Unicode outside the 256 listings that the program samples. The groups, survivors, values, pairs, counts of matches and number of warnings all agreed.
- Empty, headerless, ragged and joined files, byte-order marks, odd ids and thresholds, a pipe as the catalog, a full disk, and the output fed back in as each of the catalog, the marks and the confirmed pairs.
- The 500,000 listings of bench/make_load.py with each option, which take about what README.md says. Also 10,000 warnings, 500,000 blank descriptions, and descriptions of up to 300,000 words.
- I didn't try edits to the old module.

### Bugs
**1. Listings that share a long text take minutes, over five times as long as the old search.** A supplier may well put the same care instructions or warranty in each description. This catalog is 4.6 MB:

    python3 -c "
    print('id,description')
    for i in range(2000): print(f'{i},item{i}', *(f'word{j}' for j in range(300)))" > catalog.csv
    tmp/main catalog.csv

It should take seconds, and no longer than the search that it replaces, which scores all the same pairs on one core. README.md says that listings which all match cost by the square, but gives 18 s for 10,000 of them, and only warns of memory for long descriptions. The program took 143 s on four cores, and then printed the right counts. Doubling the listings took 11 times as long, not 4.

| Listings | Shared words | The program, on four cores | `dedupe.find_duplicates`, on one |
|-|-|-|-|
| 500 | 300 | 3.6 s | 1.6 s |
| 1,000 | 300 | 13 s | about 7 s, from a sample |
| 2,000 | 300 | 144 s | 26 s |
| 1,000 | 1,000 | 143 s | 23 s |

**2. A file is refused if two of the columns that it should ignore have the same name.** Staff might keep each listing's description beside its id:

    $ cat catalog.csv
    id,description
    A,Red ceramic tea mug big
    B,Blue ceramic tea mug big
    $ cat same.csv
    first,description,second,description
    A,Red mug,B,Blue mug
    $ tmp/main catalog.csv --same same.csv
    duplicates: same.csv: two columns have the same name, on line 1

It should confirm the pair and exit with 0. The ticket says "Other columns are ignored", and neither it nor NOTES.md lists this refusal. It exits with 1 and prints no groups. The same happens to `--different`, to `--variants` with `attribute,word,note,note`, and to a catalog with `id,description,tag,tag`, though README.md says that the catalog's other columns are ignored.

### For the owner to decide
These follow the rules as they're written, or are gaps that README.md or NOTES.md names. I tried each, and each could hurt a user.
- **Confirming two placeholders merges unrelated products, with no warning.** If one "No description available" is confirmed as "Oak board" and another as "Desk lamp", all four share a group. Its suggested survivor is a placeholder, since that has the most words.
- **Different sizes share a group, even with `--variants`.** With `#l`, `#oz` and `#in` as sizes, kettles of "1,5 L" and "2,5 L" are one group, and both are printed as `size:5l`. So are ".5 oz" and "5 oz", as `size:5oz`, and pans of "10 in" and "12 in", with no size.
- **A second header in the variants' file isn't refused,** as one in the catalog is. If `attribute,word` and `color,red` are followed by `word,attribute` and `blue,color`, blue is silently no color, and the red and blue mugs above share a group.
- **A confirmed pair that conflicts is left apart, and the run exits with 0.** "Red mug" and "Blue mug" get a warning, which a script that checks only the exit code would miss. This is the open question in NOTES.md.
- **Confirmed pairs can take gigabytes.** 10,000 placeholders, each confirmed as a product of a different size, take 11 s and 4.7 GB in a catalog of 20,000 listings. Without `--same` it's 0.1 s and 15 MB. The ticket asks that 10,000 pairs add little.
- **An id that's printed with a ' can't be pasted back.** `-7A` is printed as `'-7A`, so rows of `--pairs` that have it are refused as a file for `--same`.

## 2027-01-07, at 6c61b01
Two more bugs: a wrong answer and a panic. Both need an edit to the old module, which README.md provides for. With the module as it's committed, I found nothing new. The code hasn't changed since the review above, so its two bugs are still open.

### What I tried
- About 40 edits to legacy/dedupe.py, each rebuilt in a scratch clone, and nearly all compared with that module's own `find_duplicates`. Stemming, synonyms, keeping case, empty words, words with spaces, debug prints and a data file that's listed in requirements.txt all gave its pairs. Three other ways of scoring exited with 4.
- Every Unicode character but the unassigned and private ones, in six places around a number and a unit, and words of up to 3,000,000 characters. The groups were those that the old normalizer's words give.
- 200,000 listings whose cells are full of quotes, line breaks, NULs and text like a header, with `STET_CORES` from 1 to 256. None was lost or put in the wrong group.
- Killing a Python process or the program in mid-run, which printed no rows and left no process behind. Also cutting the catalog short during a run, six runs at once, an empty environment, and running it through a link.
- For time alone: 705,000 listings with 200,000 placeholders and all three files (1.6 s), 200,000 rows of variants (2 s), and 100,000 descriptions of 200 words (60 s). The 500,000 load takes 6 s at a threshold of 0.4 and 45 s at 0.3, and I stopped it after 100 s at 0.2.

### Bugs
**1. If the old module is edited to count repeated words, the program loses a match and adds a false one, and exits with 0.** Make this edit to legacy/dedupe.py, and run `stet build`:

     import re
    +from collections import Counter
    ...
    -    return frozenset(text.split()) - FILLER_WORDS
    +    return [w for w in text.split() if w not in FILLER_WORDS]
    ...
    -    shared = len(first & second)
    +    shared = sum((Counter(first) & Counter(second)).values())

Then:

    $ cat catalog.csv
    id,description
    A,Shelf 30 x 30 x 30 oak
    B,Shelf 30 x 30 x 30 white pine
    C,Tile 10 x 20
    D,Tile 10 x 10 x 20 x 20
    $ tmp/main catalog.csv --pairs
    duplicates: the Python scorer has been edited, so every pair has to be scored
    first,second,score
    C,D,1.0000
    Listings: 4
    Comparisons: 6 of 6
    ...

The edited module's `find_duplicates` gives just A and B, at 0.6667, and scores C and D at 4/7. So the program should print that pair, by SPEC.md and rule 1 of NOTES.md, or else exit with 4, as README.md promises "if any score isn't the one that's described above". Its notice makes the answer look checked. Without `--pairs`, it groups C with D, and leaves A and B apart.

**2. An edit that the old search handles makes the program panic.** This one has the normalizer add pairs of neighboring words, and leaves the scorer alone:

    -    return frozenset(text.split()) - FILLER_WORDS
    +    words = text.split()
    +    return frozenset([*words, *zip(words, words[1:])]) - FILLER_WORDS

After `stet build`, `tmp/main example/catalog.csv --pairs` should print the three pairs that `find_duplicates` gives: A2 and B2, A2 and C1, and B2 and C1. README.md says that an edited normalizer only costs time, and names no limit on what it returns. At the least, it should be refused with a plain message and one of the listed exit codes. It exits with 101, after two stack traces:

    src/worker: BadGlue: argument 1 of a function that Stet passed is wrong at ._0[0][1]: str is wanted, and not tuple
    stopped: Panic at src/python.stet:104 "a Python process only stops when it's told to"

It also panics if the normalizer turns numbers into `int`s, so that "007" equals "7". And it panics, where it should exit with 4, if bug 1's scorer is written as `sum(min(first.count(w), second.count(w)) for w in set(first))`.

### For the owner to decide
These follow the rules as they're written, or are gaps that README.md or NOTES.md names, and the review above doesn't list them. I tried each.
- **An edit to `find_duplicates` is ignored with no notice.** With `>=` for its `>`, the old search matches "Red ceramic tea mug" and "Blue ceramic tea mug", and the program doesn't.
- **A data file that's left out of requirements.txt can lose matches.** If the normalizer loads its synonyms "if the file exists", the built program goes without them, and exits with 0.
- **A harmless addition to the old module ends all the savings.** An `if __name__ == "__main__":` block or a logger is reported as an edit to the scorer. With the block, 20,000 listings take 162 s on four cores, and the old search takes 152 s on one.
- **A placeholder with a code in it can take minutes and gigabytes.** 20,000 of "Product details coming soon SKU1", "… SKU2" and so on take 87 s and 3.5 GB, and all land in one group.
- **A slip of case in the variants' file silently changes the groups.** With `color,red` and `Color,blue`, red and blue mugs share a group. A column named `Means` is ignored, so grey and gray conflict.
- **A second header in another case is read as a listing.** After `Description,ID`, the joined file's rows have their ids and descriptions swapped, and the run exits with 0.
- **Some models and sizes can't be told apart by `--variants`.** "Samsung Galaxy S24 128GB" and "… S24+ 128GB" score 1, and rows for `S24` and `S24+` are accepted as the same value. `#ml` gives "2x500 ml" and "2x750 ml" no size, and reads both "1,000 ml" and "2,000 ml" as `size:000ml`.
- **A stray opening quote can swallow listings.** If one row is `A,"steel pan` and a later one ends in `12"`, the rows from the one to the other become A's description. That's valid CSV, so there's no warning.
