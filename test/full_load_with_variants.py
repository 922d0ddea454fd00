#!/usr/bin/env python3
"""Runs the built program, $PROGRAM, on the full load with its variants. It starts in an empty folder."""

import collections
import csv
import pathlib
import sys
import unittest

sys.dont_write_bytecode = True
sys.path.insert(0, str(pathlib.Path(__file__).resolve().parent.parent / "bench"))

from make_load import write_load
from variants import conflict, describe, kept_apart, read_variants, run, stated_by


def read_csv(name):
    with open(name, newline="", encoding="utf-8") as file:
        return list(csv.reader(file))[1:]


class FullLoadWithVariants(unittest.TestCase):
    def test_the_groups_keep_the_rules(self):
        write_load(500_000)
        rows = [(attribute, word, "") for attribute, word in read_csv("variants.csv")]
        variants, attributes = read_variants(rows), dict.fromkeys(row[0] for row in rows)
        report, summary = run()
        self.assertTrue(sorted(row[3] for row in report) == sorted(row[0] for row in read_csv("catalog.csv")))

        group_of, stated_in = {}, collections.defaultdict(dict)
        for group, _, _, listing, description, variant in report:
            stated = stated_by(description, variants)
            self.assertEqual(variant, describe(stated, attributes))
            self.assertFalse(conflict(stated, stated_in[group]), listing)
            group_of[listing] = group
            stated_in[group].update(stated)

        marked = {frozenset([group_of[a], group_of[b]]) for a, b in read_csv("different.csv")}
        self.assertEqual({len(groups) for groups in marked}, {2})

        sides = (frozenset([group_of[a], group_of[b]]) for a, b, _ in run("--pairs")[0])
        split = [groups for groups in sides if len(groups) == 2]
        unmarked = [groups for groups in split if groups not in marked]
        self.assertTrue(all(conflict(stated_in[a], stated_in[b]) for a, b in unmarked))
        self.assertEqual(kept_apart(summary), (len(split) - len(unmarked), len(unmarked)))
        self.assertEqual(summary["Matching pairs"], 644_147)
        self.assertGreater(len(unmarked), 200_000)


if __name__ == "__main__":
    unittest.main()
