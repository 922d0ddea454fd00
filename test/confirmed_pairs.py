#!/usr/bin/env python3
"""Runs the built program, $PROGRAM, with a file of confirmed pairs. It starts in an empty folder."""

import collections
import random
import sys
import unittest

sys.dont_write_bytecode = True

import support  # This puts legacy/, bench/ and src/ on Python's path.
import dedupe
from make_load import write_load
from support.catalogs import PLACEHOLDER, VARIANTS, respell
from support.models import model_report
from support.program import WITH_CONFIRMED, WITH_MARKS, WITH_VARIANTS, read_csv, run, write_csv, write_files

PAIR_FILES = [*WITH_MARKS, *WITH_CONFIRMED]
ALL_FILES = [*PAIR_FILES, *WITH_VARIANTS]


def warnings_for(confirmed, rows):
    group_of, split = {row[3]: row[0] for row in rows}, {}
    for a, b in confirmed:
        if group_of[str(a)] != group_of[str(b)]:
            split.setdefault(frozenset([a, b]), f"a mark or a variant keeps the confirmed pair {a} and {b} apart")
    return list(split.values())


class ConfirmedPairs(unittest.TestCase):
    def test_the_whole_report_is_that_of_a_model_on_the_old_search(self):
        for seed in range(60):
            with self.subTest(seed=seed):
                rng = random.Random(seed)
                count = rng.choice([10, 40, 120])
                products = ["", PLACEHOLDER, *(f"brand{at} kind{at} model{at}" for at in range(count // 10))]
                details = ["", "", "", "red", "blue", "1 L", "90ml", "new", "new red"]
                details += ["2 1,5 L", "1 2,5 L", "1 2 5 L", "1,2 5 kg", "1 2,5 kg"]
                descriptions = [f"{rng.choice(products)} {rng.choice(details)}" for _ in range(count)]
                marks = [rng.sample(range(count), 2) for _ in range(rng.choice([0, count // 10, count]))]
                confirmed = [rng.sample(range(count), 2) for _ in range(rng.choice([1, count // 4, count]))]
                rows = rng.choice([[], VARIANTS])
                write_files(descriptions, marks, rows)
                write_csv("same.csv", ["first", "second"], confirmed)

                expected, counts = model_report(descriptions, marks, rows, 0.6, confirmed)
                old_pairs = [[str(a), str(b)] for a, b, _ in dedupe.find_duplicates(descriptions, 0.6)]
                groups, pairs = run(*ALL_FILES), run(*ALL_FILES, "--pairs")
                self.assertEqual(groups.rows, expected)
                self.assertEqual([row[:2] for row in pairs.rows], old_pairs)
                for report in [groups, pairs]:
                    self.assertEqual(report.warnings, warnings_for(confirmed, expected))
                    self.assertEqual(report.count("Matching pairs"), len(old_pairs))
                    self.assertEqual(report.kept_apart(), counts)
                    self.assertEqual(report.count("Groups"), int(expected[-1][0]))

    def test_confirmed_listings_with_the_same_words_cost_in_proportion_to_their_number(self):
        rng = random.Random(0)
        products = [f"item{at} {['red', 'blue'][at % 2]}" for at in range(10_000)]
        write_files([respell(rng, PLACEHOLDER) for _ in range(200_000)] + products, [], VARIANTS)
        write_csv("same.csv", ["first", "second"], [(20 * at, 200_000 + at) for at in range(10_000)])
        report = run(*ALL_FILES)

        # The first placeholder is confirmed as red, and takes all that aren't confirmed as blue.
        self.assertEqual(
            collections.Counter((row[0], row[5]) for row in report.rows),
            {("1", ""): 195_000, ("1", "color:red"): 5000, ("2", ""): 5000, ("2", "color:blue"): 5000},
        )
        self.assertEqual(report.warnings, [])
        self.assertLess(report.count("Comparisons"), 2 * len(report.rows))

    def test_the_full_load_has_the_groups_that_listing_every_pair_gives(self):
        write_load(500_000)
        confirmed = read_csv("same.csv")
        groups, pairs = run(*PAIR_FILES), run(*PAIR_FILES, "--pairs")

        self.assertTrue(sorted(row[3] for row in groups.rows) == sorted(row[0] for row in read_csv("catalog.csv")))
        group_of = {row[3]: row[0] for row in groups.rows}
        self.assertTrue(all(group_of[row[2]] == row[0] for row in groups.rows))
        self.assertTrue(all(group_of[a] != group_of[b] for a, b in read_csv("different.csv")))

        # Each of these pairs is within one variant of a product, so no mark contradicts it.
        self.assertEqual(len(confirmed), 10_000)
        self.assertTrue(all(group_of[a] == group_of[b] for a, b in confirmed))
        self.assertEqual((groups.warnings, pairs.warnings), ([], []))

        self.assertEqual((len(pairs.rows), groups.count("Matching pairs")), (644_147, 644_147))
        split = sum(group_of[a] != group_of[b] for a, b, _ in pairs.rows)
        for report in [groups, pairs]:
            self.assertEqual(report.count("Matching pairs kept apart by marks"), split)
            self.assertEqual(report.count("Groups"), int(groups.rows[-1][0]))


if __name__ == "__main__":
    unittest.main()
