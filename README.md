# Duplicates
After supplier catalogs are merged, one product is often listed in several ways. This command finds those listings, puts them in groups, and suggests one listing of each group to keep.

It replaces the search in an old Python module, legacy/dedupe.py, which compares every pair of listings. It finds the same pairs with the same normalizer and scorer, but skips the pairs that can't match, so 500,000 listings take under two seconds.

## Finding duplicates
Run `stet build`, which needs Python 3.11 or later and a C compiler. It writes the program, tmp/main, and a folder that has to stay beside it, tmp/main.foreign.

Give the program a catalog with the columns `id` and `description`. If staff have marked some pairs as different products, give it those too, in the columns `first` and `second`.

    $ cat example/catalog.csv
    id,description
    A1,Acme steel kettle 1.5 L
    A2,Red ceramic tea mug 350 ml
    A3,Oak cutting board
    B1,"KETTLE, steel, cordless, 1.5L (Acme)"
    B2,Ceramic tea mug 350ml
    C1,Blue ceramic tea mug 350 ml
    $ cat example/different.csv
    first,second
    A2,C1
    $ tmp/main example/catalog.csv --different example/different.csv
    group,size,survivor,id,description
    1,2,B1,A1,Acme steel kettle 1.5 L
    1,2,B1,B1,"KETTLE, steel, cordless, 1.5L (Acme)"
    2,2,A2,A2,Red ceramic tea mug 350 ml
    2,2,A2,B2,Ceramic tea mug 350ml
    3,1,A3,A3,Oak cutting board
    4,1,C1,C1,Blue ceramic tea mug 350 ml
    Listings: 6
    Comparisons: 4 of 15
    Comparisons saved: 11 (73.33%)
    Matching pairs: 4
    Matching pairs kept apart by marks: 2
    Groups: 4 (2 with duplicates)

The rows go to standard output, and the summary goes to standard error.

A pair's score is the number of words in both descriptions, divided by the number in either. Two listings *match* if they score above the threshold. Matches are joined into groups from the best to the worst, unless that would unite a marked pair, even through a third listing. So the red and blue mugs stay apart, though both match B2. The *survivor* is the listing to keep, which is the one with the most words.

"Comparisons" counts the pairs that were scored. Listings that have the same words need few comparisons unless `--pairs` is given, but the counts of matching pairs always include every pair.

| Option | What it does |
|-|-|
| `--different FILE` | Keeps the pairs in the file apart. |
| `--same FILE` | Puts the pairs in the file together. |
| `--variants FILE` | Keeps colors, sizes and other variants apart. |
| `--threshold SCORE` | Replaces the default of 0.6. It must be at least 0 and less than 1, with up to four places. |
| `--pairs` | Prints the matching pairs and their scores in place of the groups. |

Each option can be given once. All the files are CSV in UTF-8. Other columns are ignored and may share a name, but a column that's read can't be repeated. A catalog is refused if it repeats an id, or has a second header, as files that were joined end to end do. A file of pairs is refused if it has an unknown id, or pairs a listing with itself.

The program exits with 1 for a mistake in a file, 2 for a wrong option or a file that can't be read as text, 3 if output was lost, and 4 if the old module has been edited in a way that it can't follow.

## Keeping variants apart
A red and a blue mug share most of their words, so they match. A file of variants keeps them apart without a mark for each pair.

    $ cat example/variants.csv
    attribute,word,means
    color,red,
    color,blue,
    color,grey,
    color,gray,grey
    size,#ml,
    size,#l,
    size,1000 ml,1 L
    $ tmp/main example/catalog.csv --variants example/variants.csv 2>/dev/null
    group,size,survivor,id,description,variant
    1,2,B1,A1,Acme steel kettle 1.5 L,size:1.5l
    1,2,B1,B1,"KETTLE, steel, cordless, 1.5L (Acme)",size:1.5l
    2,2,A2,A2,Red ceramic tea mug 350 ml,color:red size:350ml
    2,2,A2,B2,Ceramic tea mug 350ml,size:350ml
    3,1,A3,A3,Oak cutting board,
    4,1,C1,C1,Blue ceramic tea mug 350 ml,color:blue size:350ml

Each row gives a word a value for an attribute. The value is `means`, or the word itself if that's empty or there's no such column. A unit, such as `#ml`, covers every word that's a number and then those letters. A comma between two digits is read as a point, in descriptions and in this file, so "1,5 L" states `1.5l`.

Two listings *conflict* if both state some attribute, and their sets of values for it differ. So "black/white" conflicts with "black", but not with "white and black", or with a listing that names no color. Listings that conflict never share a group. The survivor is the listing that states the most attributes, and then the one with the most words. Variants and the comma rule change no score or count of words, so `gray` and `grey` are still different words.

## Confirming that two listings are the same
Some duplicates share too few words to match. `--same` puts the pairs that staff have confirmed in one group, whatever their score.

    $ cat example/same.csv
    first,second
    A1,B1
    $ tmp/main example/kettles.csv --same example/same.csv 2>/dev/null
    group,size,survivor,id,description
    1,3,A1,A1,Acme steel kettle 1.5 L
    1,3,A1,B1,Wasserkocher Edelstahl
    1,3,A1,C1,Acme Wasserkocher Edelstahl
    2,1,A2,A2,Oak cutting board

Confirmed pairs are joined first, in the file's order, and then the matches, so C1 comes along with B1. A pair isn't joined if it would unite two listings that are marked as different or that conflict, even through earlier pairs. The run then names that pair above the summary, and still exits with 0.

## Limits
These can give a wrong group with no warning.
- The old normalizer misreads some numbers. It reads ".5 oz" as "5 oz" and "1½" as "11/2". It also reads "1,5 L" as "1" and "5l", which `--variants` makes up for.
- Placeholders that are confirmed as different products merge those products. If one "No description" is confirmed as a lamp and another as a board, all four share a group.
- Names of columns and attributes are exact. So `Color` and `color` are two attributes, a column named `Means` is ignored, and a second header in another case is read as a listing. A second header in the variants' file isn't noticed at all.
- A stray opening quote can swallow rows, since all that follows it, up to the next quote, is one cell.

Variants have limits of their own.
- They don't tell apart "2x500 ml" and "2x750 ml", or "S24" and "S24+".
- Units aren't converted. `1l`, `1.0l` and `1000ml` are three values, unless rows say that they mean the same.
- The comma rule can't tell a decimal comma from a thousands' comma or a list. "1,000 ml" states `1.000ml` unless a row gives it another meaning, and "8,10,12 mm" is one size.
- A value can't be a phrase. `word` and `means` are normalized as descriptions are, and each has to give one word, so "navy blue" is refused.
- A number is only joined to its unit across a space for mm, cm, m, ml, l, g, kg, oz, lb, v, w, gb and tb. So `#in` covers "12in", but not "12 in".

A cell that a spreadsheet would run as a formula is printed with a ' before it. An id that's printed that way, such as `'-7A`, can't be pasted back into a file of pairs.

## Speed
The program uses every core, with a Python process on each, unless `STET_CORES` sets how many. These figures are for made-up catalogs on four cores, and the memory includes Python's.

| Listings | Time | Memory |
|-|-|-|
| 5,000 | 0.1 s, where the old search takes 7 s | 43 MB |
| 100,000 | 0.4 s | 83 MB |
| 500,000 | 1.3 s, or 3.8 s on one core | 175 MB |
| 500,000, with 10,000 marks and 500 rows of variants | 1.45 s | 220 MB |
| Either of those, with 10,000 confirmed pairs | 3% to 8% longer | 30 to 40 MB more |
| 1,000,000 | 2.9 s | 310 MB |
| 500,000, of which 200,000 have the same words | 0.8 s | 155 MB |
| 2,000 that share 300 words | 7 s, where the old search takes 25 s | 135 MB |

It slows down if the threshold is low, or if no words are rare. With `--variants`, it takes half as long again if nearly every listing has a comma in a number. Very long descriptions take a lot of memory, such as 530 MB for 800 that have 1,350 words each.

In these cases, twice as many listings take four times as long.
- They all match each other, but have different words. 10,000 take 18 s and 1 GB, and more if they share a long text, or if marks or variants divide them.
- They nearly match each other, as a placeholder with a different code in each may. 50,000 take 3.5 s.
- They have the same words, but confirmed pairs or commas divide them into many variants. 10,000 placeholders that are confirmed as 3,500 variants add 3 s and 520 MB.
- They have the same words, and `--pairs` prints every pair. 5,000 take 2 s and 410 MB.

## What's proved
These rules are proved of what the program prints, for every run that finishes without an error. The proofs start from the listings that were read, the words that were found for each, and what each word means in the variants' file. Getting those three right is only tested.
- Two listings match exactly when they score above the threshold. `--pairs` prints one row for each match, and no others.
- No two listings have the same id. Each is printed in exactly one group, with its id, its description and its group's size. Text that a spreadsheet would run as a formula gets a ' before it.
- Two listings that are marked as different never share a group, even through a third. Nor do two that conflict.
- Listings share a group only if a chain of matches and confirmed pairs links them.
- Two listings that match, or are confirmed as the same, share a group unless joining their groups would unite two listings that are marked as different or that conflict.
- A listing's `variant` cell has the values of its own words and no others, in order and each once. If it has a comma between two digits, those are the words that were found by reading it again.
- A survivor is a member of its group. No member states more attributes, and none that states as many has more words.

The proofs don't show that valid input is accepted, or that a run finishes. They don't cover the Python, and they take Stet's own libraries as given.

## What's checked on every run
- Each score that Python returns is worked out again, and the run stops if the two differ, or fall on different sides of the threshold. That's what makes the printed scores right.
- The normalizer has to give sets of text. If a shortcut is used to find the words, 256 descriptions are also normalized without it, and the shortcut is dropped if any comes out differently.
- The proofs rest on a few checks that would stop the run with a panic, such as that there's one set of words for each listing.

## What's only tested
- Reading the files is only tested. That covers finding every row and column, giving each word its meaning, and refusing a second header or another mistake.
- Finding the words is only tested. That covers giving a listing the words that Python gives its whole description, reading commas as points, and noticing an edit to the old module.
- The order of the joins is only tested. It decides who goes where when a mark or a conflict divides some listings.
- The rest of the report is only tested. That covers the order of the rows, the choice among equal survivors, the warnings, the summary's counts and the exit codes.

The tests compare the pairs and scores with the old search's, on generated catalogs of up to 2,000 listings and with many edits to the old module. They compare the whole report with a model that's built on the old search, and they try 500,000 listings with each kind of file. They also bound what repeated descriptions and shared texts cost, but the times above were measured by hand.

## For programmers
Start at src/main.stet, whose claims on `read_and_search` and `run` state what's proved. Check a change with `stet prove --thorough`, and then `stet test --thorough --scripts`. NOTES.md has the rules that a change has to keep.

| To see | Read |
|-|-|
| How the files are read | src/catalog.stet, src/staff_pairs.stet and src/glossary.stet |
| How the words are found | src/normalizing.stet, and src/commas.stet for the variants |
| How the matches are found | src/search.stet, src/stand_ins.stet, src/candidates.stet and src/scoring.stet |
| How the groups are formed and printed | src/grouping.stet and src/report.stet |
| How Python is called | src/python.stet and src/jobs.py |
| What's checked after an edit to the old module | src/edits.stet |
| The plain, slower versions, which check the fast code and take its odd cases | src/plain |
| The tests of the whole command | src/command, and the scripts in test |

bench/make_load.py writes a large catalog, and bench/measure.py measures a run. src/main.counts guides the optimizer. After a large change, take it again with `stet build --profile -- sh SCRIPT`, where the script runs tmp/main on that catalog twice: with `--different`, and with all three files.

### Editing the old module
After an edit to the normalizer or the scorer, a run either gives the pairs that the old search would, or prints no rows, says what it can't follow and exits with 4. It can follow an edit that keeps to these rules.
- The normalizer gives a `set` or `frozenset` of `str`. A list is refused, so repeated words can't be counted. So is a subclass that changes how the sets or words compare.
- The words depend on the description alone, since several processes share the catalog. A cache is fine, but a normalizer that numbers the words it meets may be refused.
- The scorer gives the share of words that's described above, since another way of scoring would need new bounds.
- The module raises no error.

The shortcuts only suit the Python that they were written for. So the source of `normalize` and of `score`, each with all that it uses, is compared with a fingerprint in src/known_code.stet. Even a new comment inside one of them counts as an edit. New code that runs as the module is loaded counts as an edit to both, and so does a new or changed file that's listed in requirements.txt. So even a harmless addition, such as a `__main__` block, can end the savings.
- If the normalizer was edited, every description is normalized whole, and 500,000 listings take about 5 s.
- If the scorer was edited, the program says so and scores every pair. That's as slow as the old search, and every matching pair takes memory.
- If the module's variables also change as it runs, as a hand-made cache's do, one process does the work again to check it. Normalizing 500,000 listings then takes over 20 s and 1.2 GB. `functools.cache` and `lru_cache` avoid that. An edited scorer is also checked in one process if the module gives anything but frozensets and plain numbers.

After an edit, a test fails and shows the new fingerprint. Only copy that in once you know that the shortcut still holds, as the top of src/normalizing.stet describes it.

Some changes aren't noticed or aren't handled.
- The old module goes without any data file that isn't listed in requirements.txt.
- The program never calls `find_duplicates`, so a rule that's added there has no effect.
- A fingerprint doesn't cover Python itself, or installed packages.
- Words that depend on something outside the module, such as `hash` or the clock, are only noticed if they're in a sample of 256 descriptions.
- If the module ends its own process, as `os._exit` does, the program panics.
