#!/usr/bin/env python3
"""Runs the built program, $PROGRAM, on made-up supplier catalogs. It starts in an empty folder."""

import collections
import random
import sys
import unittest

sys.dont_write_bytecode = True

import support  # This puts legacy/, bench/ and src/ on Python's path.
import dedupe
from support.catalogs import make_descriptions
from support.models import model_groups
from support.program import WITH_MARKS, find_pairs, run, write_catalog, write_csv


class MergedCatalogs(unittest.TestCase):
    def test_the_whole_report_is_that_of_a_model_on_the_old_search(self):
        count = 1500
        descriptions = make_descriptions(count)
        ids = [[f"A{at}", f'{at}"', f"{at},b", f'"{at}""'][at % 4] for at in range(count)]
        pairs = dedupe.find_duplicates(descriptions, 0.5)
        rng = random.Random(count)
        marks = [rng.sample(group, 2) for group in model_groups(count, pairs, []) for _ in range(len(group) // 3)]
        write_csv("catalog.csv", ["id", "description"], zip(ids, descriptions))
        write_csv("different.csv", ["first", "second"], [(ids[a], ids[b]) for a, b in marks])
        report = run(*WITH_MARKS, "--threshold", "0.5", timeout=None)

        groups, expected = model_groups(count, pairs, marks), []
        for number, group in enumerate(groups, 1):
            survivor = max(group, key=lambda listing: len(dedupe.normalize(descriptions[listing])))
            expected += [[str(number), str(len(group)), ids[survivor], ids[at], descriptions[at]] for at in group]
        for row, expected_row in zip(report.rows, expected, strict=True):
            self.assertEqual(row, expected_row)

        split = sum(not any(a in group and b in group for group in groups) for a, b, _ in pairs)
        with_duplicates = sum(len(group) > 1 for group in groups)
        self.assertGreater(split, 100)
        self.assertEqual(report.summary["Matching pairs"], f"{len(pairs):,}")
        self.assertEqual(report.summary["Matching pairs kept apart by marks"], f"{split:,}")
        self.assertEqual(report.summary["Groups"], f"{len(groups):,} ({with_duplicates:,} with duplicates)")

    def test_the_pairs_are_the_old_modules(self):
        descriptions = make_descriptions(2000)
        write_catalog(descriptions)
        for threshold in ["0", "0.25", "0.6", "0.9"]:
            old_pairs = dedupe.find_duplicates(descriptions, float(threshold))
            expected = [(first, second, round(score, 4)) for first, second, score in old_pairs]
            self.assertGreater(len(expected), 100)
            self.assertTrue(find_pairs("--threshold", threshold) == expected, f"they differ at {threshold}")

    def test_a_large_catalog_keeps_the_rules(self):
        count = 100_000
        write_catalog(make_descriptions(count))
        marks = [(first, second) for first, second, _ in find_pairs()[::10]]
        write_csv("different.csv", ["first", "second"], marks)
        report = run(*WITH_MARKS, timeout=None)
        rows = report.named_rows()

        self.assertTrue(sorted(int(row["id"]) for row in rows) == list(range(count)))
        group_of = {int(row["id"]): row["group"] for row in rows}
        sizes = collections.Counter(group_of.values())
        for row in rows:
            self.assertEqual(group_of[int(row["survivor"])], row["group"])
            self.assertEqual(int(row["size"]), sizes[row["group"]])
        self.assertGreater(len(marks), 1000)
        for first, second in marks:
            self.assertNotEqual(group_of[first], group_of[second])

        # The search would be just as right, but useless, if it scored most of the pairs.
        compared, all_pairs = (int(number.replace(",", "")) for number in report.summary["Comparisons"].split(" of "))
        self.assertLess(compared, all_pairs // 10_000)


if __name__ == "__main__":
    unittest.main()
