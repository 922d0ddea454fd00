#!/usr/bin/env python3
"""Runs the built program, $PROGRAM, on made-up supplier catalogs. It starts in an empty folder."""

import collections
import csv
import io
import itertools
import os
import pathlib
import random
import subprocess
import sys
import unittest

sys.dont_write_bytecode = True
sys.path.insert(0, str(pathlib.Path(__file__).resolve().parent.parent / "legacy"))

import dedupe

# As in real text, a few words are very common and most are rare.
VOCABULARY = [f"word{number}" for number in range(50_000)]
WEIGHTS = list(itertools.accumulate(1 / rank for rank in range(1, len(VOCABULARY) + 1)))


def make_descriptions(count):
    """Lists each product up to four times, with words reordered, dropped and added."""
    rng = random.Random(count)
    descriptions = []
    while len(descriptions) < count:
        product = rng.choices(VOCABULARY, cum_weights=WEIGHTS, k=rng.randint(3, 14))
        for _ in range(rng.randint(1, 4)):
            words = [word for word in product if rng.random() > 0.1]
            words += rng.choices(VOCABULARY, cum_weights=WEIGHTS, k=rng.randint(0, 2))
            rng.shuffle(words)
            descriptions.append(rng.choice([str.upper, str.title, str])(rng.choice([" ", ", "]).join(words)))
    rng.shuffle(descriptions)
    return descriptions[:count]


def write_csv(name, header, rows):
    with open(name, "w", newline="", encoding="utf-8") as file:
        csv.writer(file).writerows([header, *rows])


def run(*options):
    """Returns the rows that the program prints, and its summary."""
    done = subprocess.run([os.environ["PROGRAM"], "catalog.csv", *options], capture_output=True, text=True, check=True)
    summary = dict(line.split(": ") for line in done.stderr.splitlines())
    return list(csv.DictReader(io.StringIO(done.stdout))), summary


def find_pairs(*options):
    rows, _ = run("--pairs", *options)
    return [(int(row["first"]), int(row["second"]), float(row["score"])) for row in rows]


def model_groups(count, pairs, marks):
    """Takes the pairs from best to worst, and skips each join that would break a mark."""
    group_of = [{listing} for listing in range(count)]
    for first, second, _ in sorted(pairs, key=lambda pair: -pair[2]):
        joined = group_of[first] | group_of[second]
        if not any(a in joined and b in joined for a, b in marks):
            for listing in joined:
                group_of[listing] = joined
    return sorted({tuple(sorted(group)) for group in group_of})


class MergedCatalogs(unittest.TestCase):
    def test_the_whole_report_is_that_of_a_model_on_the_old_search(self):
        count = 1500
        descriptions = make_descriptions(count)
        ids = [[f"A{at}", f'{at}"', f"{at},b", f'"{at}""'][at % 4] for at in range(count)]
        pairs = dedupe.find_duplicates(descriptions, 0.5)
        rng = random.Random(count)
        marks = [rng.sample(group, 2) for group in model_groups(count, pairs, []) for _ in range(len(group) // 3)]
        write_csv("catalog.csv", ["id", "description"], zip(ids, descriptions))
        write_csv("marks.csv", ["first", "second"], [(ids[a], ids[b]) for a, b in marks])
        rows, summary = run("--different", "marks.csv", "--threshold", "0.5")

        groups, expected = model_groups(count, pairs, marks), []
        for number, group in enumerate(groups, 1):
            survivor = max(group, key=lambda listing: len(dedupe.normalize(descriptions[listing])))
            expected += [[str(number), str(len(group)), ids[survivor], ids[at], descriptions[at]] for at in group]
        for row, expected_row in zip(rows, expected, strict=True):
            self.assertEqual(list(row.values()), expected_row)

        split = sum(not any(a in group and b in group for group in groups) for a, b, _ in pairs)
        with_duplicates = sum(len(group) > 1 for group in groups)
        self.assertGreater(split, 100)
        self.assertEqual(summary["Matching pairs"], f"{len(pairs):,}")
        self.assertEqual(summary["Matching pairs kept apart by marks"], f"{split:,}")
        self.assertEqual(summary["Groups"], f"{len(groups):,} ({with_duplicates:,} with duplicates)")

    def test_the_pairs_are_the_old_modules(self):
        descriptions = make_descriptions(2000)
        write_csv("catalog.csv", ["id", "description"], enumerate(descriptions))
        for threshold in ["0", "0.25", "0.6", "0.9"]:
            old_pairs = dedupe.find_duplicates(descriptions, float(threshold))
            expected = [(first, second, round(score, 4)) for first, second, score in old_pairs]
            self.assertGreater(len(expected), 100)
            self.assertTrue(find_pairs("--threshold", threshold) == expected, f"they differ at {threshold}")

    def test_a_large_catalog_keeps_the_rules(self):
        count = 100_000
        write_csv("catalog.csv", ["id", "description"], enumerate(make_descriptions(count)))
        marks = [(first, second) for first, second, _ in find_pairs()[::10]]
        write_csv("marks.csv", ["first", "second"], marks)
        rows, summary = run("--different", "marks.csv")

        self.assertTrue(sorted(int(row["id"]) for row in rows) == list(range(count)))
        group_of = {int(row["id"]): row["group"] for row in rows}
        sizes = collections.Counter(group_of.values())
        for row in rows:
            self.assertEqual(group_of[int(row["survivor"])], row["group"])
            self.assertEqual(int(row["size"]), sizes[row["group"]])
        self.assertGreater(len(marks), 1000)
        for first, second in marks:
            self.assertNotEqual(group_of[first], group_of[second])

        # The search would be just as right, but useless, if it scored most of the pairs.
        compared, all_pairs = (int(number.replace(",", "")) for number in summary["Comparisons"].split(" of "))
        self.assertLess(compared, all_pairs // 10_000)


if __name__ == "__main__":
    unittest.main()
