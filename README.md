# Duplicates
Finds the near-duplicate listings in a catalog, groups them, and suggests one of each group to keep. It replaces the search in the old Python module, legacy/dedupe.py, which compares every pair. It still calls that module's normalizer and scorer, but only scores the pairs whose rarest words and lengths leave room for a match.

## Running it
`stet build` writes tmp/main, which needs the folder tmp/main.foreign beside it. Building takes Python 3.11 or later and a C compiler.

    $ tmp/main example/catalog.csv --different example/different.csv
    group,size,survivor,id,description
    1,2,B1,A1,Acme steel kettle 1.5 L
    1,2,B1,B1,"KETTLE, steel, cordless, 1.5L (Acme)"
    2,2,A2,A2,Red ceramic tea mug 350 ml
    2,2,A2,B2,Ceramic tea mug 350ml
    3,1,A3,A3,Oak cutting board
    4,1,C1,C1,Blue ceramic tea mug 350 ml
    Listings: 6
    Comparisons: 4 of 15
    Comparisons saved: 11 (73.33%)
    Matching pairs: 4
    Matching pairs kept apart by marks: 2
    Groups: 4 (2 with duplicates)

The rows go to standard output, and the summary to standard error. Staff marked the red and blue mugs as different, so they stay apart, though both match B2.

- The catalog is CSV in UTF-8, with the columns `id` and `description`. Other columns are ignored.
- `--different FILE` reads the pairs that staff have marked, from CSV with the columns `first` and `second`.
- `--threshold SCORE` is 0.6 by default. It's at least 0 and less than 1, with up to four places. A pair's score is the number of words in both descriptions, divided by the number in either, and the pair matches if that's above the threshold.
- `--pairs` prints the matching pairs and their scores in place of the groups.

It exits with 1 for a mistake in a file, 2 for a wrong option or a file that can't be read as text, 3 if output was lost, and 4 if the Python scorer has changed (see below).

On made-up catalogs, 5,000 listings take 0.2 seconds, where the old search takes 6. 100,000 take 3 seconds, and a million take 80 seconds and over a gigabyte. It slows down if the threshold is low, if no words are rare, or if thousands of listings all match each other.

## What's proved
- Given the words that the normalizer returns, the rare-word and length bounds never skip a pair that scores above the threshold. A search that finishes returns exactly those pairs, each once.
- Two listings that are marked as different never share a group, even through a third. Each row that's read from the marks becomes a mark on the two listings that it names.
- Every listing is in exactly one group.
- Listings share a group only if a chain of matches links them, and a match is split only if a mark stands between its two groups.
- A survivor is a member of its group, and no member has more words.

## What's checked on every run
The bounds only hold for the score that's described above. So each score that Python returns is worked out again, and the run stops if the two differ, or fall on different sides of the threshold. Pairs that are skipped aren't checked, so a new way of scoring needs new bounds.

## What's only tested
Nothing is proved about the Python. That the old search finds the same pairs, with the same scores, is tested by running both, on generated catalogs of up to 2,000 listings. Also only tested are that the best matches are joined first, how ties are broken, the counts in the summary, reading and writing CSV, and the command that connects these parts.
