# Reviews

## 2027-01-07, at 0a7c45b
Two bugs: one slow case and one wrong refusal. I saw no wrong group, match or count.

### What I tried
- About 1,700 random catalogs of up to 900 listings, against a model of my own on the old search, with marks, confirmed pairs, variants, seven thresholds and `--pairs`. They had many ties and repeats, and odd numbers, units and Unicode outside the 256 listings that the program samples. The groups, survivors, values, pairs, counts of matches and number of warnings all agreed.
- Empty, headerless, ragged and joined files, byte-order marks, odd ids and thresholds, a pipe as the catalog, a full disk, and the output fed back in as each of the catalog, the marks and the confirmed pairs.
- The 500,000 listings of bench/make_load.py with each option, which take about what README.md says. Also 10,000 warnings, 500,000 blank descriptions, and descriptions of up to 300,000 words.
- I didn't try edits to the old module.

### Bugs
**1. Listings that share a long text take minutes, over five times as long as the old search.** A supplier may well put the same care instructions or warranty in each description. This catalog is 4.6 MB:

    python3 -c "
    print('id,description')
    for i in range(2000): print(f'{i},item{i}', *(f'word{j}' for j in range(300)))" > catalog.csv
    tmp/main catalog.csv

It should take seconds, and no longer than the search that it replaces, which scores all the same pairs on one core. README.md says that listings which all match cost by the square, but gives 18 s for 10,000 of them, and only warns of memory for long descriptions. The program took 143 s on four cores, and then printed the right counts. Doubling the listings took 11 times as long, not 4.

| Listings | Shared words | The program, on four cores | `dedupe.find_duplicates`, on one |
|-|-|-|-|
| 500 | 300 | 3.6 s | 1.6 s |
| 1,000 | 300 | 13 s | about 7 s, from a sample |
| 2,000 | 300 | 144 s | 26 s |
| 1,000 | 1,000 | 143 s | 23 s |

**2. A file is refused if two of the columns that it should ignore have the same name.** Staff might keep each listing's description beside its id:

    $ cat catalog.csv
    id,description
    A,Red ceramic tea mug big
    B,Blue ceramic tea mug big
    $ cat same.csv
    first,description,second,description
    A,Red mug,B,Blue mug
    $ tmp/main catalog.csv --same same.csv
    duplicates: same.csv: two columns have the same name, on line 1

It should confirm the pair and exit with 0. The ticket says "Other columns are ignored", and neither it nor NOTES.md lists this refusal. It exits with 1 and prints no groups. The same happens to `--different`, to `--variants` with `attribute,word,note,note`, and to a catalog with `id,description,tag,tag`, though README.md says that the catalog's other columns are ignored.

### For the owner to decide
These follow the rules as they're written, or are gaps that README.md or NOTES.md names. I tried each, and each could hurt a user.
- **Confirming two placeholders merges unrelated products, with no warning.** If one "No description available" is confirmed as "Oak board" and another as "Desk lamp", all four share a group. Its suggested survivor is a placeholder, since that has the most words.
- **Different sizes share a group, even with `--variants`.** With `#l`, `#oz` and `#in` as sizes, kettles of "1,5 L" and "2,5 L" are one group, and both are printed as `size:5l`. So are ".5 oz" and "5 oz", as `size:5oz`, and pans of "10 in" and "12 in", with no size.
- **A second header in the variants' file isn't refused,** as one in the catalog is. If `attribute,word` and `color,red` are followed by `word,attribute` and `blue,color`, blue is silently no color, and the red and blue mugs above share a group.
- **A confirmed pair that conflicts is left apart, and the run exits with 0.** "Red mug" and "Blue mug" get a warning, which a script that checks only the exit code would miss. This is the open question in NOTES.md.
- **Confirmed pairs can take gigabytes.** 10,000 placeholders, each confirmed as a product of a different size, take 11 s and 4.7 GB in a catalog of 20,000 listings. Without `--same` it's 0.1 s and 15 MB. The ticket asks that 10,000 pairs add little.
- **An id that's printed with a ' can't be pasted back.** `-7A` is printed as `'-7A`, so rows of `--pairs` that have it are refused as a file for `--same`.
