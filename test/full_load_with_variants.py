#!/usr/bin/env python3
"""Runs the built program, $PROGRAM, on the full load with its variants. It starts in an empty folder."""

import collections
import sys
import unittest

sys.dont_write_bytecode = True

import support  # This puts legacy/, bench/ and src/ on Python's path.
from make_load import write_load
from support.models import conflict, describe, read_variants, stated_by
from support.program import WITH_MARKS, WITH_VARIANTS, read_csv, run

FILES = [*WITH_MARKS, *WITH_VARIANTS]


class FullLoadWithVariants(unittest.TestCase):
    def test_the_groups_keep_the_rules(self):
        write_load(500_000)
        rows = [(attribute, word, "") for attribute, word in read_csv("variants.csv")]
        variants, attributes = read_variants(rows), dict.fromkeys(row[0] for row in rows)
        report = run(*FILES)
        self.assertTrue(sorted(row[3] for row in report.rows) == sorted(row[0] for row in read_csv("catalog.csv")))

        group_of, stated_in = {}, collections.defaultdict(dict)
        for group, _, _, listing, description, variant in report.rows:
            stated = stated_by(description, variants)
            self.assertEqual(variant, describe(stated, attributes))
            self.assertFalse(conflict(stated, stated_in[group]), listing)
            group_of[listing] = group
            stated_in[group].update(stated)

        marked = {frozenset([group_of[a], group_of[b]]) for a, b in read_csv("different.csv")}
        self.assertEqual({len(groups) for groups in marked}, {2})

        sides = (frozenset([group_of[a], group_of[b]]) for a, b, _ in run(*FILES, "--pairs").rows)
        split = [groups for groups in sides if len(groups) == 2]
        unmarked = [groups for groups in split if groups not in marked]
        self.assertTrue(all(conflict(stated_in[a], stated_in[b]) for a, b in unmarked))
        self.assertEqual(report.kept_apart(), (len(split) - len(unmarked), len(unmarked)))
        self.assertEqual(report.count("Matching pairs"), 644_147)
        self.assertGreater(len(unmarked), 200_000)


if __name__ == "__main__":
    unittest.main()
