#!/usr/bin/env python3
"""Runs the built program, $PROGRAM, on listings that have the same words. It starts in an empty folder."""

import csv
import io
import itertools
import os
import random
import subprocess
import sys
import unittest

sys.dont_write_bytecode = True

from merged_catalogs import dedupe, make_descriptions, model_groups, write_csv

PLACEHOLDER = "No description available"

# This leaves room for a slow machine, but not for a cost that goes by the square.
MAX_SECONDS = 20


def respell(rng, description):
    words = description.split() + rng.choice([[], ["the"], description.split()[:1]])
    rng.shuffle(words)
    return rng.choice([str, str.upper, str.title])(rng.choice([" ", ", "]).join(words))


def draw_catalog(rng, repeats, others, mark_count):
    """Returns descriptions and marks. A few sets of words are repeated, and some others match them."""
    sets = [PLACEHOLDER, *rng.sample([f"{PLACEHOLDER} yet", f"{PLACEHOLDER} here yet", "tbd", "-"], rng.randint(0, 4))]
    descriptions = [respell(rng, rng.choice(sets)) for _ in range(repeats)]
    descriptions += [f"{rng.choice(sets)} x{at}" for at in range(others)]
    rng.shuffle(descriptions)

    # The marks may be scattered, or so close together that they make many groups.
    among = rng.choice([len(descriptions), int((2 * mark_count) ** 0.5) + 2])
    named = rng.sample(range(len(descriptions)), among)
    return descriptions, [rng.sample(named, 2) for _ in range(mark_count)]


def number(text):
    return int(text.split()[0].replace(",", ""))


class RepeatedDescriptions(unittest.TestCase):
    def find_groups(self, descriptions, marks):
        """Returns the rows and the summary. Listings are named from P1 on, and marks are positions."""
        write_csv("catalog.csv", ["id", "description"], ((f"P{at}", text) for at, text in enumerate(descriptions, 1)))
        write_csv("marks.csv", ["first", "second"], ((f"P{a + 1}", f"P{b + 1}") for a, b in marks))
        command = [os.environ["PROGRAM"], "catalog.csv", "--different", "marks.csv"]
        done = subprocess.run(command, capture_output=True, text=True, check=True, timeout=MAX_SECONDS)
        summary = dict(line.split(": ") for line in done.stderr.splitlines())
        all_pairs = len(descriptions) * (len(descriptions) - 1) // 2
        self.assertEqual(number(summary["Comparisons"]) + number(summary["Comparisons saved"]), all_pairs)
        return list(csv.reader(io.StringIO(done.stdout)))[1:], summary

    def test_a_placeholder_with_one_mark(self):
        rows, summary = self.find_groups([PLACEHOLDER] * 20_000, [(0, 1)])
        expected = [["1", "19999", "P1", f"P{at}", PLACEHOLDER] for at in range(1, 20_001) if at != 2]
        self.assertTrue(rows == [*expected, ["2", "1", "P2", "P2", PLACEHOLDER]])
        self.assertEqual(summary["Matching pairs"], "199,990,000")
        self.assertEqual(summary["Matching pairs kept apart by marks"], "19,999")

    def test_the_answers_are_those_of_a_model_on_the_old_search(self):
        for seed in range(40):
            with self.subTest(seed=seed):
                rng = random.Random(seed)
                descriptions, marks = draw_catalog(rng, repeats=40, others=rng.randint(0, 9), mark_count=seed)
                rows, summary = self.find_groups(descriptions, marks)

                pairs = dedupe.find_duplicates(descriptions, 0.6)
                groups, expected = model_groups(len(descriptions), pairs, marks), []
                for at, group in enumerate(groups, 1):
                    survivor = max(group, key=lambda listing: len(dedupe.normalize(descriptions[listing])))
                    expected += [[str(at), str(len(group)), f"P{survivor + 1}", f"P{one + 1}"] for one in group]
                self.assertEqual([row[:4] for row in rows], expected)
                split = sum(not any(a in group and b in group for group in groups) for a, b, _ in pairs)
                self.assertEqual(number(summary["Matching pairs"]), len(pairs))
                self.assertEqual(number(summary["Matching pairs kept apart by marks"]), split)

    def test_the_work_is_in_proportion_to_the_listings(self):
        # Each pair that's compared is held in memory, so their number stands for that too.
        for seed, (others, mark_count) in enumerate(itertools.product([0, 200], [0, 30, 1000, 1000, 1000])):
            with self.subTest(seed=seed):
                descriptions, marks = draw_catalog(random.Random(seed), 5000, others, mark_count)
                _, summary = self.find_groups(descriptions, marks)
                self.assertLess(number(summary["Comparisons"]), 4 * len(descriptions))

    def test_200_000_among_300_000_others(self):
        rng = random.Random(0)
        descriptions = [respell(rng, PLACEHOLDER) for _ in range(200_000)] + make_descriptions(298_000)
        descriptions += [f"{PLACEHOLDER} x{at}" for at in range(2000)]
        places = rng.sample(range(len(descriptions)), len(descriptions))
        marks = [(places[2 * at], places[2 * at + 1]) for at in range(1000)]
        rows, _ = self.find_groups([text for _, text in sorted(zip(places, descriptions))], marks)

        # The later listing of each mark is left out of the first one's group, and they make another.
        size_of = {row[3]: row[1] for row in rows}
        self.assertEqual(len(size_of), 500_000)
        self.assertEqual({(size_of[f"P{min(mark) + 1}"], size_of[f"P{max(mark) + 1}"]) for mark in marks}, {("201000", "1000")})


if __name__ == "__main__":
    unittest.main()
