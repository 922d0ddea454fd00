# Duplicates
Finds the near-duplicate listings in a catalog, groups them, and suggests one of each group to keep. It replaces the search in the old Python module, legacy/dedupe.py, which compares every pair. It still calls that module's normalizer and scorer, but only scores the pairs whose rarest words and lengths leave room for a match.

## Running it
`stet build` writes tmp/main, which needs the folder tmp/main.foreign beside it. Building takes Python 3.11 or later and a C compiler.

    $ tmp/main example/catalog.csv --different example/different.csv
    group,size,survivor,id,description
    1,2,B1,A1,Acme steel kettle 1.5 L
    1,2,B1,B1,"KETTLE, steel, cordless, 1.5L (Acme)"
    2,2,A2,A2,Red ceramic tea mug 350 ml
    2,2,A2,B2,Ceramic tea mug 350ml
    3,1,A3,A3,Oak cutting board
    4,1,C1,C1,Blue ceramic tea mug 350 ml
    Listings: 6
    Comparisons: 4 of 15
    Comparisons saved: 11 (73.33%)
    Matching pairs: 4
    Matching pairs kept apart by marks: 2
    Groups: 4 (2 with duplicates)

The rows go to standard output, and the summary to standard error. Staff marked the red and blue mugs as different, so they stay apart, though both match B2.

"Comparisons" counts the pairs of listings that were given a score, and "saved" counts all the other pairs. When groups are printed, a listing that has the same words as an earlier one is compared with just that one, which stands in for it from then on. Marks, confirmed pairs and commas in numbers can make several stand-ins for the same words, and each is searched. With `--pairs` every listing is searched, so there may be more comparisons. The counts of matching pairs always include every pair, whether it was compared or not.

- The catalog is CSV in UTF-8, with the columns `id` and `description`. Other columns are ignored, and may share a name, here and in the other three files. A column that's read can't be repeated. A second header, as in files that were joined end to end, is refused.
- `--different FILE` reads the pairs that staff have marked, from CSV with the columns `first` and `second`. They have to be in one file, since an option that's given twice is refused.
- `--same FILE` reads the pairs that staff have confirmed as the same, from CSV with the same two columns (see below).
- `--variants FILE` reads the words that tell the variants of a product apart (see below).
- `--threshold SCORE` is 0.6 by default. It's at least 0 and less than 1, with up to four places. A pair's score is the number of words in both descriptions, divided by the number in either, and the pair matches if that's above the threshold.
- `--pairs` prints the matching pairs and their scores in place of the groups.

The old normalizer misreads some numbers, which can put different sizes in one group. It reads ".5 oz" as "5 oz", "1½" as "11/2", and "1,5 L" as "1" and "5l". `--variants` makes up for the last of those (see below).

It exits with 1 for a mistake in a file, 2 for a wrong option or a file that can't be read as text, 3 if output was lost, and 4 if the old Python module has been edited in a way that it can't follow (see below).

## Colors, sizes and other variants
A red and a blue mug share most of their words, so they match. `--variants` keeps them apart without a mark for each pair.

    $ cat example/variants.csv
    attribute,word,means
    color,red,
    color,blue,
    color,grey,
    color,gray,grey
    size,#ml,
    size,#l,
    size,1000 ml,1 L
    $ tmp/main example/catalog.csv --variants example/variants.csv
    group,size,survivor,id,description,variant
    1,2,B1,A1,Acme steel kettle 1.5 L,size:1.5l
    1,2,B1,B1,"KETTLE, steel, cordless, 1.5L (Acme)",size:1.5l
    2,2,A2,A2,Red ceramic tea mug 350 ml,color:red size:350ml
    2,2,A2,B2,Ceramic tea mug 350ml,size:350ml
    3,1,A3,A3,Oak cutting board,
    4,1,C1,C1,Blue ceramic tea mug 350 ml,color:blue size:350ml
    Listings: 6
    Comparisons: 4 of 15
    Comparisons saved: 11 (73.33%)
    Matching pairs: 4
    Matching pairs kept apart by marks: 0
    Matching pairs kept apart by variants: 2
    Groups: 4 (2 with duplicates)

Each row gives a word a value for an attribute. The value is `means`, or the word itself if that's empty or there's no such column. A unit, such as `#ml`, covers every word that's a number and then those letters, unless the word has a row of its own.

Two listings conflict if both state some attribute, and their sets of values for it differ. So "black/white" conflicts with "black", but not with "white and black", or with a listing that names no color. Listings that conflict never share a group, and a group's survivor is the member that states the most attributes. Scores and matches don't change, so `gray` and `grey` are still different words.

- **Units aren't converted.** `1l`, `1.0l` and `1000ml` are three values, unless rows say that they mean the same.
- **A comma between two digits is read as a point,** in descriptions, `word` and `means`, so "1,5 L" states `1.5l`. That's for variants only: scores, printed descriptions and a survivor's count of words keep the comma. The rule can't tell a decimal comma from a thousands' comma or from a list. So "1,000 ml" states `1.000ml`, unless a row gives it another meaning, and "8,10,12 mm" is the one size `8.10.12mm`.
- **A value can't be a phrase.** `word` and `means` are normalized as descriptions are, and each has to give one word, so "navy blue" is refused.
- The normalizer only joins a number to a unit across a space for mm, cm, m, ml, l, g, kg, oz, lb, v, w, gb and tb. So `#in` covers "12in", but not "12 in".

## Confirming that two listings are the same
Some duplicates share too few words to match. `--same` puts the pairs that staff have confirmed in one group, whatever their score.

    $ cat example/same.csv
    first,second
    A1,B1
    $ tmp/main example/kettles.csv --same example/same.csv
    group,size,survivor,id,description
    1,3,A1,A1,Acme steel kettle 1.5 L
    1,3,A1,B1,Wasserkocher Edelstahl
    1,3,A1,C1,Acme Wasserkocher Edelstahl
    2,1,A2,A2,Oak cutting board
    Listings: 4
    Comparisons: 1 of 6
    Comparisons saved: 5 (83.33%)
    Matching pairs: 1
    Matching pairs kept apart by marks: 0
    Groups: 2 (1 with duplicates)

Confirmed pairs are joined first, in the file's order, and then the matches, so C1 comes along with B1. Confirming a pair doesn't make it a match, and doesn't change the rows of `--pairs`. An id that isn't in the catalog is refused, and so is a listing that's paired with itself.

**Marks and variants outrank a confirmed pair.** If a pair would unite two listings that are marked as different or that conflict, even through earlier confirmed pairs, it isn't joined. The run still succeeds, and names the pair above the summary:

    duplicates: a mark or a variant keeps the confirmed pair A2 and C1 apart

## Speed
It uses every core, with a Python process on each. `STET_CORES` sets how many. These figures are for made-up catalogs on four cores, and the memory includes Python's.

| Listings | Time | Memory |
|-|-|-|
| 6 | 0.05 s | 16 MB |
| 5,000 | 0.1 s, where the old search takes 7 s | 43 MB |
| 100,000 | 0.4 s | 83 MB |
| 500,000 | 1.3 s, or 3.8 s on one core | 175 MB |
| 500,000, with 10,000 marks and 500 rows of variants | 1.45 s, or 4.4 s on one core | 220 MB |
| Either of those, with 10,000 confirmed pairs | 3% to 8% longer | 30 to 40 MB more |
| 1,000,000 | 2.9 s | 310 MB |
| 500,000, of which 200,000 have the same words, with 1,000 marks on those | 0.8 s | 155 MB |
| 2,000 that share 300 words, and all match | 7 s, where the old search takes 25 s | 135 MB |
| 1,000 that share 1,000 words | 5 s, where the old search takes 22 s | 160 MB |

Over half of the time goes to Python's scorer. It slows down if the threshold is low, or if no words are rare. Very long descriptions take a lot of memory: 800 that have 1,350 words each take 530 MB. With `--variants`, listings that have a comma in a number are normalized twice, and if nearly all do, a run takes half as long again as without variants.

Listings that have the same words, such as a placeholder, cost in proportion to their number when groups are printed. These still cost by the square:
- Listings that all match each other but have different words. 10,000 take 18 s and 1 GB, and more if a mark divides them or their variants differ. A long shared text costs in proportion to its length, too.
- Listings that nearly match each other, such as a placeholder with a different code in each. That only costs time: 50,000 take 3.5 s.
- Listings that have the same words, but are confirmed as products that conflict with each other. Each such variant needs a stand-in: 10,000 placeholders that are confirmed as some 3,500 variants add 3 s and 520 MB. The same goes if their commas make them that many variants.
- `--pairs` on listings that have the same words, since it prints every pair. 5,000 take 2 s and 410 MB.
- Any run with an edited scorer (see below).

bench/make_load.py writes such a catalog, and bench/measure.py measures a run. src/main.counts guides the optimizer. After a large change, take it again with `stet build --profile -- sh SCRIPT`, where the script runs tmp/main on that catalog twice: with `--different`, and with all three files.

## Editing the old module
After an edit to the normalizer or the scorer, a run either gives the pairs that the old search would, or prints no rows, says what it can't follow and exits with 4.

    duplicates: the Python normalizer gave a value of type list, where a plain set of words is needed

- **The normalizer has to give a set of text words:** a `set` or `frozenset` of `str`. A list is refused, so repeated words can't be counted, and so are tuples or numbers as words, and a subclass that changes how the sets or words compare.
- **The words have to depend on the description alone,** since several processes share the catalog. A cache is fine. A normalizer that numbers the words it meets, or uses Python's `hash`, may be refused.
- **The scorer has to give the share of words** that's described above, since a new way of scoring needs new bounds.
- **An error that the module raises** is reported in one line, even as it's loaded. If it ends its own process, as `os._exit` does, the program panics.

The shortcuts only suit the Python that they were written for. So the program compares the source of `normalize` and of `score`, each with all that it uses in legacy/dedupe.py, with the fingerprints in src/known_code.stet. Even a new comment inside one of them counts as an edit. New code that runs as the module is loaded, such as a decorator, counts as an edit to both, and so does a new or changed file that's added to requirements.txt.
- **If the normalizer was edited,** every description is normalized whole, and 500,000 listings take about 5 s. Otherwise a catalog of more than 256 listings is cut at its spaces, and Python normalizes each different piece once, keeping a number together with a unit that may follow it. That relies on the normalizer ignoring ASCII case, and having no other rule that looks across a space.
- **If the scorer was edited,** the program says so, and has Python score every pair, which is as slow as the old search. No listing stands in for another, so every matching pair takes memory too.
- **If the module's variables change as it runs,** as a hand-made cache's do, one process normalizes the whole catalog again, in order, and the words have to be the same. 500,000 listings then take over 20 s and 1.2 GB. `functools.cache` and `lru_cache` avoid that.
- **If the scorer was edited, and the module also does that,** or gives anything but frozensets and plain numbers, one process scores every pair just as the old search does, and the matches have to be the same.

After an edit, a test fails and shows the new fingerprint. Only copy that in once you know that the shortcut still holds. A fingerprint doesn't cover Python itself or installed packages. The program never calls `find_duplicates`, so a rule that's added there has no effect on it.

## What's proved
These hold for every run that finishes without an error. They're proved of what the program prints, by the claims on `read_and_search` and `run` in src/main.stet. They start from the listings that were read, the words that were found for each, and what each word means in the variants' file. Getting those three right is only tested.
- Two listings match exactly when they score above the threshold, with or without confirmed pairs. `--pairs` prints one row for each match, and no others.
- No two listings have the same id. Each is printed in exactly one group, with its id, its description and its group's size. Text that a spreadsheet would run as a formula gets a ' before it.
- Two listings that are marked as different never share a group, even through a third. Nor do two that conflict.
- A listing's `variant` cell has the values of its own words and no others, in order and each once. If it has a comma between two digits, those are the words that were found by reading it again.
- Listings share a group only if a chain of matches and confirmed pairs links them.
- Two listings that match, or are confirmed as the same, share a group unless joining their groups would unite two listings that are marked as different or that conflict. Which join wins in that case is only tested, including that a confirmed pair outranks a match.
- A survivor is a member of its group. No member states more attributes, and none that states as many has more words.

The proofs don't show that valid input is accepted, or that a run finishes. They don't cover the Python, and they take the claims of Stet's own libraries as given, such as that a row which `csv` writes reads back as its cells.

## What's checked on every run
- Each score that Python returns is worked out again, and the run stops if the two differ, or fall on different sides of the threshold. That's also what makes the printed scores right.
- If the catalog is normalized by pieces, 256 descriptions are also normalized whole, and if any comes out differently, they all are.
- What the normalizer gives is a set of text. If it was edited, and the catalog is shared between processes, 256 descriptions are normalized again, or all of them if the module's variables have changed. So words that depend on something outside the module, such as `hash` or the clock, are only noticed if they're in that sample.
- The proofs rest on a few checks that would stop the run with a panic: there's one set of words for each listing, each word gets one rank, and lists that were sized in advance are filled exactly.

## What's only tested
- **Reading the files:** that every row of the catalog is found, with its right columns, that the variants' file gives each word its meaning and the attributes their order, and that a second header or another mistake is refused.
- **Finding the words:** that a listing gets the words that Python gives its whole description, or for the variants its description with points for commas, and that an edit to the old module is noticed.
- **The order of the joins:** confirmed pairs first, in their file's order, then the best matches, with ties in catalog order. Also that stand-ins change no group.
- **The rest of the report:** the order of the rows, which of several equal survivors is suggested, the warnings, the summary's counts, the options and the exit codes.
- **What repeated descriptions and shared texts cost.** That variants take less than twice as long, that confirmed pairs add little, and that a shared text takes less time than the old search and four times as long for twice the listings, was measured by hand.

The old search and the new one are both run on generated catalogs of up to 2,000 listings, and with many edits to the old module, to check that they find the same pairs and scores, or that the edit is refused. The whole report is compared with a model that's built on the old search, with and without variants and confirmed pairs.

The program's reading, normalizing, search and grouping are each compared on generated input with a plain, slower version, in src/plain and src/groups.stet, which has proofs of its own. The program also uses that version to read an irregular catalog, and to divide the listings that matches link across a mark or different variants.

Three scripts try 500,000 listings. One checks that the output is the same as the plain version's was, apart from the count of comparisons when groups are printed. One works out each listing's variant again, and checks the conflicts, marks and counts. The third checks the groups and counts with 10,000 confirmed pairs.
