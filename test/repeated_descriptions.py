#!/usr/bin/env python3
"""Runs the built program, $PROGRAM, on listings that have the same words. It starts in an empty folder."""

import itertools
import random
import sys
import unittest

sys.dont_write_bytecode = True

import support  # This puts legacy/, bench/ and src/ on Python's path.
import dedupe
from support.catalogs import PLACEHOLDER, make_descriptions, respell
from support.models import model_groups
from support.program import WITH_MARKS, run, write_csv


def draw_catalog(rng, repeats, others, mark_count):
    """Returns descriptions and marks. A few sets of words are repeated, and some others match them."""
    sets = [PLACEHOLDER, *rng.sample([f"{PLACEHOLDER} yet", f"{PLACEHOLDER} here yet", "tbd", "-"], rng.randint(0, 4))]
    descriptions = [respell(rng, rng.choice(sets)) for _ in range(repeats)]
    descriptions += [f"{rng.choice(sets)} x{at}" for at in range(others)]
    rng.shuffle(descriptions)

    # The marks may be scattered, or so close together that they make many groups.
    among = rng.choice([len(descriptions), int((2 * mark_count) ** 0.5) + 2])
    named = rng.sample(range(len(descriptions)), among)
    return descriptions, [rng.sample(named, 2) for _ in range(mark_count)]


class RepeatedDescriptions(unittest.TestCase):
    def find_groups(self, descriptions, marks):
        """Returns the report. Listings are named from P1 on, and marks are positions."""
        write_csv("catalog.csv", ["id", "description"], ((f"P{at}", text) for at, text in enumerate(descriptions, 1)))
        write_csv("different.csv", ["first", "second"], ((f"P{a + 1}", f"P{b + 1}") for a, b in marks))
        report = run(*WITH_MARKS)
        all_pairs = len(descriptions) * (len(descriptions) - 1) // 2
        self.assertEqual(report.count("Comparisons") + report.count("Comparisons saved"), all_pairs)
        return report

    def test_a_placeholder_with_one_mark(self):
        report = self.find_groups([PLACEHOLDER] * 20_000, [(0, 1)])
        expected = [["1", "19999", "P1", f"P{at}", PLACEHOLDER] for at in range(1, 20_001) if at != 2]
        self.assertTrue(report.rows == [*expected, ["2", "1", "P2", "P2", PLACEHOLDER]])
        self.assertEqual(report.summary["Matching pairs"], "199,990,000")
        self.assertEqual(report.summary["Matching pairs kept apart by marks"], "19,999")

    def test_the_answers_are_those_of_a_model_on_the_old_search(self):
        for seed in range(40):
            with self.subTest(seed=seed):
                rng = random.Random(seed)
                descriptions, marks = draw_catalog(rng, repeats=40, others=rng.randint(0, 9), mark_count=seed)
                report = self.find_groups(descriptions, marks)

                pairs = dedupe.find_duplicates(descriptions, 0.6)
                groups, expected = model_groups(len(descriptions), pairs, marks), []
                for at, group in enumerate(groups, 1):
                    survivor = max(group, key=lambda listing: len(dedupe.normalize(descriptions[listing])))
                    expected += [[str(at), str(len(group)), f"P{survivor + 1}", f"P{one + 1}"] for one in group]
                self.assertEqual([row[:4] for row in report.rows], expected)
                split = sum(not any(a in group and b in group for group in groups) for a, b, _ in pairs)
                self.assertEqual(report.count("Matching pairs"), len(pairs))
                self.assertEqual(report.count("Matching pairs kept apart by marks"), split)

    def test_the_work_is_in_proportion_to_the_listings(self):
        # Each pair that's compared is held in memory, so their number stands for that too.
        for seed, (others, mark_count) in enumerate(itertools.product([0, 200], [0, 30, 1000, 1000, 1000])):
            with self.subTest(seed=seed):
                descriptions, marks = draw_catalog(random.Random(seed), 5000, others, mark_count)
                report = self.find_groups(descriptions, marks)
                self.assertLess(report.count("Comparisons"), 4 * len(descriptions))

    def test_200_000_among_300_000_others(self):
        rng = random.Random(0)
        descriptions = [respell(rng, PLACEHOLDER) for _ in range(200_000)] + make_descriptions(298_000)
        descriptions += [f"{PLACEHOLDER} x{at}" for at in range(2000)]
        places = rng.sample(range(len(descriptions)), len(descriptions))
        marks = [(places[2 * at], places[2 * at + 1]) for at in range(1000)]
        report = self.find_groups([text for _, text in sorted(zip(places, descriptions))], marks)

        # The later listing of each mark is left out of the first one's group, and they make another.
        size_of = {row[3]: row[1] for row in report.rows}
        self.assertEqual(len(size_of), 500_000)
        self.assertEqual({(size_of[f"P{min(mark) + 1}"], size_of[f"P{max(mark) + 1}"]) for mark in marks}, {("201000", "1000")})


if __name__ == "__main__":
    unittest.main()
