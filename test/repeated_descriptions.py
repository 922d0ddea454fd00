#!/usr/bin/env python3
"""Runs the built program, $PROGRAM, on listings that have the same words. It starts in an empty folder."""

import csv
import io
import os
import subprocess
import unittest

PLACEHOLDER = "No description available"

# This leaves room for a slow machine, but not for a cost that goes by the square.
MAX_SECONDS = 20


def write_csv(name, header, rows):
    with open(name, "w", newline="", encoding="utf-8") as file:
        csv.writer(file).writerows([header, *rows])


class RepeatedDescriptions(unittest.TestCase):
    def find_groups(self, descriptions, marks):
        """Returns the rows and the summary. Listings are named from P1 on, and marks are positions."""
        write_csv("catalog.csv", ["id", "description"], ((f"P{at}", text) for at, text in enumerate(descriptions, 1)))
        write_csv("marks.csv", ["first", "second"], ((f"P{a + 1}", f"P{b + 1}") for a, b in marks))
        command = [os.environ["PROGRAM"], "catalog.csv", "--different", "marks.csv"]
        done = subprocess.run(command, capture_output=True, text=True, check=True, timeout=MAX_SECONDS)
        summary = dict(line.split(": ") for line in done.stderr.splitlines())
        return list(csv.reader(io.StringIO(done.stdout)))[1:], summary

    def test_a_placeholder_with_one_mark(self):
        rows, summary = self.find_groups([PLACEHOLDER] * 20_000, [(0, 1)])
        expected = [["1", "19999", "P1", f"P{number}", PLACEHOLDER] for number in range(1, 20_001) if number != 2]
        self.assertTrue(rows == [*expected, ["2", "1", "P2", "P2", PLACEHOLDER]])
        self.assertEqual(summary["Matching pairs"], "199,990,000")
        self.assertEqual(summary["Matching pairs kept apart by marks"], "19,999")


if __name__ == "__main__":
    unittest.main()
