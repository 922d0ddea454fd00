# Duplicates
Finds the near-duplicate listings in a catalog, groups them, and suggests one of each group to keep. It replaces the search in the old Python module, legacy/dedupe.py, which compares every pair. It still calls that module's normalizer and scorer, but only scores the pairs whose rarest words and lengths leave room for a match.

## Running it
`stet build` writes tmp/main, which needs the folder tmp/main.foreign beside it. Building takes Python 3.11 or later and a C compiler.

    $ tmp/main example/catalog.csv --different example/different.csv
    group,size,survivor,id,description
    1,2,B1,A1,Acme steel kettle 1.5 L
    1,2,B1,B1,"KETTLE, steel, cordless, 1.5L (Acme)"
    2,2,A2,A2,Red ceramic tea mug 350 ml
    2,2,A2,B2,Ceramic tea mug 350ml
    3,1,A3,A3,Oak cutting board
    4,1,C1,C1,Blue ceramic tea mug 350 ml
    Listings: 6
    Comparisons: 4 of 15
    Comparisons saved: 11 (73.33%)
    Matching pairs: 4
    Matching pairs kept apart by marks: 2
    Groups: 4 (2 with duplicates)

The rows go to standard output, and the summary to standard error. Staff marked the red and blue mugs as different, so they stay apart, though both match B2.

- The catalog is CSV in UTF-8, with the columns `id` and `description`. Other columns are ignored.
- `--different FILE` reads the pairs that staff have marked, from CSV with the columns `first` and `second`.
- `--threshold SCORE` is 0.6 by default. It's at least 0 and less than 1, with up to four places. A pair's score is the number of words in both descriptions, divided by the number in either, and the pair matches if that's above the threshold.
- `--pairs` prints the matching pairs and their scores in place of the groups.

It exits with 1 for a mistake in a file, 2 for a wrong option or a file that can't be read as text, 3 if output was lost, and 4 if the Python scorer has changed (see below).

## Speed
It uses every core, with a Python process on each. `STET_CORES` sets how many. These figures are for made-up catalogs on four cores, and the memory includes Python's.

| Listings | Time | Memory |
|-|-|-|
| 6 | 0.05 s | 16 MB |
| 5,000 | 0.1 s, where the old search takes 7 s | 43 MB |
| 100,000 | 0.4 s | 83 MB |
| 500,000 | 1.3 s, or 3.8 s on one core | 175 MB |
| 1,000,000 | 2.9 s | 310 MB |

Over half of the time goes to Python's scorer. It slows down if the threshold is low, if no words are rare, or if thousands of listings all match each other. Very long descriptions take a lot of memory: 800 that have 1,350 words each take 530 MB.

bench/make_load.py writes such a catalog, and bench/measure.py measures a run. src/main.counts guides the optimizer. After a large change, take it again with `stet build --profile -- tmp/main catalog.csv --different different.csv`.

## What's proved
For the program as it runs, just this is proved: a survivor is a member of its group, and no member has more words.

The other rules are proved of a plain, slower version, in src/plain and src/groups.stet. **That the program gives the same answers as that version is only tested.** The program does use the plain version to read an irregular catalog, and to divide the listings that matches link across a mark.
- Given the words that the normalizer returns, the rare-word and length bounds never skip a pair that scores above the threshold. A search that finishes returns exactly those pairs, each once.
- Two listings that are marked as different never share a group, even through a third. Each row that's read from the marks becomes a mark on the two listings that it names.
- Every listing is in exactly one group.
- Listings share a group only if a chain of matches links them, and a match is split only if a mark stands between its two groups.

## What's checked on every run
The bounds only hold for the score that's described above. So each score that Python returns is worked out again, and the run stops if the two differ, or fall on different sides of the threshold. Pairs that are skipped aren't checked, so a new way of scoring needs new bounds.

A catalog of more than 256 listings isn't normalized a description at a time. The descriptions are cut at their spaces, and Python normalizes each different piece once, keeping a number together with a unit that may follow it. That relies on the normalizer ignoring ASCII case, and having no other rule that looks across a space. So 256 descriptions are also normalized whole, and if any comes out differently, they all are. A new rule that changes none of those 256 would go unnoticed, so if you add such a rule to the normalizer, change src/normalizing.stet too.

## What's only tested
The program's reading, normalizing, search and grouping are each compared with the plain version, on generated input. Three rules are also stated on the program's own code, as claims that the tests check: the matches are just the pairs above the threshold, marked listings never share a group, and every listing is in exactly one group. A script checks that the output for 500,000 listings is the same as the plain version's was.

Nothing is proved about the Python. That the old search finds the same pairs, with the same scores, is tested by running both, on generated catalogs of up to 2,000 listings. Also only tested are that the best matches are joined first, how ties are broken, the counts in the summary, reading and writing CSV, and the command that connects these parts.
