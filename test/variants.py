#!/usr/bin/env python3
"""Runs the built program, $PROGRAM, with a file of variants. It starts in an empty folder."""

import collections
import random
import sys
import unittest

sys.dont_write_bytecode = True

import support  # This puts legacy/, bench/ and src/ on Python's path.
import dedupe
from support.catalogs import PLACEHOLDER, VARIANTS, respell
from support.models import model_report
from support.program import WITH_MARKS, WITH_VARIANTS, run, write_files

FILES = [*WITH_MARKS, *WITH_VARIANTS]
DETAILS = [
    *["red", "blue", "red/blue", "grey", "gray", "crimson", "синий", "tan", "xl", "large", "new"],
    *["1 L", "1.0l", "½ l", "1000ml", "90 ml", "٣ ml", "x5ml", "5mls", "5 g", "6g", "5 kg"],
    *["1,5 L", "1.5l", "1,000 ml", "1500ml", "8,10,12 g", "٣,5 l", "1,٣ g", "1,,5 l"],
    *["2 1,5 L", "1 2,5 L", "1 2, 5 L", "1,2 5 L", "1 2 ,5 L"],  # To the scorer, these are the same words.
]


class Variants(unittest.TestCase):
    def test_the_whole_report_is_that_of_a_model_on_the_old_search(self):
        for seed in range(40):
            with self.subTest(seed=seed):
                rng = random.Random(seed)
                count, threshold = rng.choice([10, 60, 300]), rng.choice([0.3, 0.5, 0.6])
                descriptions = []
                for _ in range(count):
                    product = rng.randrange(1 + count // 15)
                    details = rng.choices(DETAILS, k=rng.choice([0, 1, 1, 2, 3]))
                    descriptions.append(" ".join([f"brand{product} kind{product} model{product // 2}", *details]))
                marks = [rng.sample(range(count), 2) for _ in range(rng.choice([0, count // 3]))]
                rows = rng.choices(VARIANTS, k=seed)
                write_files(descriptions, marks, rows)

                report = run(*FILES, "--threshold", str(threshold))
                expected, counts = model_report(descriptions, marks, rows, threshold)
                self.assertEqual(report.rows, expected)
                self.assertEqual(report.kept_apart(), counts)
                pairs = run(*FILES, "--threshold", str(threshold), "--pairs")
                old_pairs = dedupe.find_duplicates(descriptions, threshold)
                self.assertEqual([row[:2] for row in pairs.rows], [[str(a), str(b)] for a, b, _ in old_pairs])
                self.assertEqual(pairs.kept_apart(), counts)

    def test_no_group_has_two_sizes_however_their_numbers_are_written(self):
        for seed in range(20):
            with self.subTest(seed=seed):
                rng = random.Random(seed)
                sizes = [rng.choices(["1", "2", "5", "000"], k=rng.randint(1, 3)) for _ in range(rng.choice([9, 400]))]
                descriptions = []
                for parts in sizes:
                    written = parts[0] + "".join(rng.choice(",,.") + part for part in parts[1:])
                    words = ["Spring water", "pack of 1", "2", "5", "000", written + rng.choice(["l", " L"])]
                    descriptions.append(rng.choice([" ", ", "]).join(rng.sample(words, len(words))))
                write_files(descriptions, [], [("size", "#l", "")])

                size_in = {}
                for group, _, _, listing, _, variant in run(*FILES).rows:
                    size = ".".join(sizes[int(listing)])
                    self.assertEqual(variant, f"size:{size}l")
                    self.assertEqual(size_in.setdefault(group, size), size)

    def test_listings_with_the_same_words_cost_in_proportion_to_their_number(self):
        rng = random.Random(0)
        descriptions = [respell(rng, f"{PLACEHOLDER} yet {['red', 'blue', ''][at % 3]}") for at in range(210_000)]
        write_files(descriptions, [], VARIANTS)
        report = run(*FILES)

        # Those with no color match the red and the blue equally well, and the red come first.
        self.assertEqual(
            collections.Counter((row[0], row[2], row[5]) for row in report.rows),
            {("1", "0", "color:red"): 70_000, ("1", "0", ""): 70_000, ("2", "1", "color:blue"): 70_000},
        )
        self.assertEqual(report.kept_apart(), (0, 2 * 70_000**2))
        self.assertLess(report.count("Comparisons"), 2 * len(descriptions))

    def test_listings_whose_commas_give_them_different_sizes_cost_in_proportion_to_their_number(self):
        descriptions = ["Water 1,5 L pack of 2", "Water 2,5 L pack of 1", "Water 1 pack of 2, 5 L"] * 70_000
        write_files(descriptions, [], VARIANTS)
        report = run(*FILES)
        self.assertEqual(
            collections.Counter((row[0], row[5]) for row in report.rows),
            {("1", "size:1.5l"): 70_000, ("2", "size:2.5l"): 70_000, ("3", "size:5l"): 70_000},
        )
        self.assertEqual(report.kept_apart(), (0, 3 * 70_000**2))
        self.assertLess(report.count("Comparisons"), 2 * len(descriptions))


if __name__ == "__main__":
    unittest.main()
