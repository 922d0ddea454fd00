#!/usr/bin/env python3
"""Runs the built program, $PROGRAM, on the load that it's tuned for. It starts in an empty folder."""

import hashlib
import os
import pathlib
import subprocess
import sys
import unittest

sys.dont_write_bytecode = True

import support  # This puts legacy/, bench/ and src/ on Python's path.
from make_load import write_load

# These are from the program as it was before it was tuned, when it ran the code in src/plain.
GROUPS_SHA256 = "d13ab82de5fb438762a6c0750dc85dfcbef37cd66fa942a4a2c3102802a5655e"
PAIRS_SHA256 = "9d5462487d84ab3127fda637db234e3bdb81a980ab02e26918422ccc1b4c968a"
SUMMARY = """\
Listings: 500,000
Comparisons: {comparisons:,} of 124,999,750,000
Comparisons saved: {saved:,} (99.99%)
Matching pairs: 644,147
Matching pairs kept apart by marks: 21,183
Groups: 191,384 (87,790 with duplicates)
"""
PAIRS_COMPARISONS = 1_503_785

# The groups take fewer, since a listing with the same words as an earlier one is only compared with that.
GROUPS_COMPARISONS = 1_466_094


class FullLoad(unittest.TestCase):
    @classmethod
    def setUpClass(cls):
        write_load(500_000)

    def check(self, options, cores, expected_sha256, comparisons):
        command = [os.environ["PROGRAM"], "catalog.csv", "--different", "different.csv", *options]
        done = subprocess.run(command, capture_output=True, check=True, env={**os.environ, "STET_CORES": cores})
        self.assertEqual(done.stderr.decode(), SUMMARY.format(comparisons=comparisons, saved=124_999_750_000 - comparisons))
        self.assertEqual(hashlib.sha256(done.stdout).hexdigest(), expected_sha256)

    def test_the_groups_are_the_same_on_any_number_of_cores(self):
        for cores in ["1", "3", "8"]:
            with self.subTest(cores=cores):
                self.check([], cores, GROUPS_SHA256, GROUPS_COMPARISONS)

    def test_the_pairs_are_the_same(self):
        self.check(["--pairs"], "4", PAIRS_SHA256, PAIRS_COMPARISONS)

    def test_a_second_header_is_found_anywhere(self):
        lines = pathlib.Path("catalog.csv").read_bytes().splitlines(keepends=True)
        for at in [1, len(lines) // 2, len(lines)]:
            pathlib.Path("joined.csv").write_bytes(b"".join([*lines[:at], lines[0], *lines[at:]]))
            done = subprocess.run([os.environ["PROGRAM"], "joined.csv"], capture_output=True, text=True)
            self.assertEqual((done.returncode, len(done.stdout)), (1, 0))
            self.assertEqual(done.stderr, f"duplicates: joined.csv: there's a second header on line {at + 1}\n")


if __name__ == "__main__":
    unittest.main()
