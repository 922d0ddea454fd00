#!/usr/bin/env python3
"""Runs the built program, $PROGRAM, with a file of confirmed pairs. It starts in an empty folder."""

import collections
import csv
import io
import os
import random
import subprocess
import sys
import unittest

sys.dont_write_bytecode = True

from full_load_with_variants import read_csv, write_load
from merged_catalogs import dedupe, write_csv
from repeated_descriptions import MAX_SECONDS, PLACEHOLDER, number, respell
from variants import VARIANTS, kept_apart, model, write_files

WITH_VARIANTS = ["--variants", "variants.csv"]


def run(*options):
    """Returns the rows that the program prints, its warnings and its summary."""
    command = [os.environ["PROGRAM"], "catalog.csv", "-d", "different.csv", "--same", "same.csv", *options]
    done = subprocess.run(command, capture_output=True, encoding="utf-8", check=True, timeout=MAX_SECONDS)
    lines = [line.split(": ") for line in done.stderr.splitlines()]
    warnings = [text for name, text in lines if name == "duplicates"]
    summary = {name: number(text) for name, text in lines if name != "duplicates"}
    return list(csv.reader(io.StringIO(done.stdout)))[1:], warnings, summary


def warnings_for(confirmed, report):
    group_of, split = {row[3]: row[0] for row in report}, {}
    for a, b in confirmed:
        if group_of[str(a)] != group_of[str(b)]:
            split.setdefault(frozenset([a, b]), f"a mark or a variant keeps the confirmed pair {a} and {b} apart")
    return list(split.values())


class ConfirmedPairs(unittest.TestCase):
    def test_the_whole_report_is_that_of_a_model_on_the_old_search(self):
        for seed in range(60):
            with self.subTest(seed=seed):
                rng = random.Random(seed)
                count = rng.choice([10, 40, 120])
                products = ["", PLACEHOLDER, *(f"brand{at} kind{at} model{at}" for at in range(count // 10))]
                details = ["", "", "", "red", "blue", "1 L", "90ml", "new", "new red"]
                details += ["2 1,5 L", "1 2,5 L", "1 2 5 L", "1,2 5 kg", "1 2,5 kg"]
                descriptions = [f"{rng.choice(products)} {rng.choice(details)}" for _ in range(count)]
                marks = [rng.sample(range(count), 2) for _ in range(rng.choice([0, count // 10, count]))]
                confirmed = [rng.sample(range(count), 2) for _ in range(rng.choice([1, count // 4, count]))]
                rows = rng.choice([[], VARIANTS])
                write_files(descriptions, marks, rows)
                write_csv("same.csv", ["first", "second"], confirmed)

                expected, counts = model(descriptions, marks, rows, 0.6, confirmed)
                old_pairs = [[str(a), str(b)] for a, b, _ in dedupe.find_duplicates(descriptions, 0.6)]
                groups, pairs = run(*WITH_VARIANTS), run(*WITH_VARIANTS, "--pairs")
                self.assertEqual(groups[0], expected)
                self.assertEqual([row[:2] for row in pairs[0]], old_pairs)
                for _, warnings, summary in [groups, pairs]:
                    self.assertEqual(warnings, warnings_for(confirmed, expected))
                    self.assertEqual(summary["Matching pairs"], len(old_pairs))
                    self.assertEqual(kept_apart(summary), counts)
                    self.assertEqual(summary["Groups"], int(expected[-1][0]))

    def test_confirmed_listings_with_the_same_words_cost_in_proportion_to_their_number(self):
        rng = random.Random(0)
        products = [f"item{at} {['red', 'blue'][at % 2]}" for at in range(10_000)]
        write_files([respell(rng, PLACEHOLDER) for _ in range(200_000)] + products, [], VARIANTS)
        write_csv("same.csv", ["first", "second"], [(20 * at, 200_000 + at) for at in range(10_000)])
        report, warnings, summary = run(*WITH_VARIANTS)

        # The first placeholder is confirmed as red, and takes all that aren't confirmed as blue.
        self.assertEqual(
            collections.Counter((row[0], row[5]) for row in report),
            {("1", ""): 195_000, ("1", "color:red"): 5000, ("2", ""): 5000, ("2", "color:blue"): 5000},
        )
        self.assertEqual(warnings, [])
        self.assertLess(summary["Comparisons"], 2 * len(report))

    def test_the_full_load_has_the_groups_that_listing_every_pair_gives(self):
        write_load(500_000)
        confirmed = read_csv("same.csv")
        report, warnings, summary = run()
        pairs, *messages = run("--pairs")

        self.assertTrue(sorted(row[3] for row in report) == sorted(row[0] for row in read_csv("catalog.csv")))
        group_of = {row[3]: row[0] for row in report}
        self.assertTrue(all(group_of[row[2]] == row[0] for row in report))
        self.assertTrue(all(group_of[a] != group_of[b] for a, b in read_csv("different.csv")))

        # Each of these pairs is within one variant of a product, so no mark contradicts it.
        self.assertEqual(len(confirmed), 10_000)
        self.assertTrue(all(group_of[a] == group_of[b] for a, b in confirmed))
        self.assertEqual((warnings, messages[0]), ([], []))

        self.assertEqual((len(pairs), summary["Matching pairs"]), (644_147, 644_147))
        split = sum(group_of[a] != group_of[b] for a, b, _ in pairs)
        for counts in [summary, messages[1]]:
            self.assertEqual(counts["Matching pairs kept apart by marks"], split)
            self.assertEqual(counts["Groups"], int(report[-1][0]))


if __name__ == "__main__":
    unittest.main()
