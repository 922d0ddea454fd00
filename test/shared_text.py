#!/usr/bin/env python3
"""Runs the built program, $PROGRAM, on listings that share a long text. It starts in an empty folder."""

import os
import random
import sys
import time
import unittest

sys.dont_write_bytecode = True

import support  # This puts legacy/, bench/ and src/ on Python's path.
import dedupe
from support.program import find_pairs, write_catalog


def text(name, size):
    return [f"{name}x{at}" for at in range(size)]


def processor_seconds_of_runs():
    """Unlike the clock, this doesn't depend on the number of cores, or on the scripts that share them."""
    return os.times().children_user + os.times().children_system


class SharedText(unittest.TestCase):
    def check(self, listings):
        descriptions = [" ".join(words) for words in listings]
        write_catalog(descriptions)
        before = processor_seconds_of_runs()
        pairs = find_pairs()
        seconds = processor_seconds_of_runs() - before

        before = time.process_time()
        old_pairs = dedupe.find_duplicates(descriptions, 0.6)
        old_seconds = time.process_time() - before
        self.assertTrue([pair[:2] for pair in pairs] == [pair[:2] for pair in old_pairs])

        # That leaves out the Python processes, which share no more pairs than the old search scores.
        self.assertLess(seconds, old_seconds / 2)

    def test_listings_with_one_word_of_their_own(self):
        for count, size in [(700, 300), (300, 1000)]:
            with self.subTest(size=size):
                self.check([f"item{at}", *text("care", size)] for at in range(count))

    def test_however_the_text_is_shared(self):
        rng = random.Random(0)
        care, warranty = text("care", 1000), text("warranty", 1000)
        shapes = {
            "with words left out": lambda at: rng.sample(care, rng.randint(850, 950)),
            "too little to match": lambda at: text(at, 300) + care[:800],
            "cut short": lambda at: [f"item{at}", *care[: rng.randint(700, 1000)]],
            "two that overlap": lambda at: [f"item{at}", *[care, care[:600] + warranty[:400]][at % 2]],
            "among others": lambda at: [f"item{at}", *(care if at % 5 else rng.sample(care + warranty, 1000))],
        }
        for name, shape in shapes.items():
            with self.subTest(name):
                self.check(map(shape, range(250)))


if __name__ == "__main__":
    unittest.main()
