#!/usr/bin/env python3
"""Runs the built program, $PROGRAM, with a file of variants. It starts in an empty folder."""

import collections
import csv
import io
import os
import random
import re
import subprocess
import sys
import unittest

sys.dont_write_bytecode = True

from merged_catalogs import dedupe, write_csv
from repeated_descriptions import MAX_SECONDS, PLACEHOLDER, number, respell

VARIANTS = [
    ("color", "red", ""),
    ("color", "Blue", ""),
    ("color", "grey", ""),
    ("color", "gray", "Grey"),
    ("color", "crimson", "gray"),
    ("color", "синий", ""),
    ("size", "#ML", ""),
    ("size", "#l", ""),
    ("size", "1000 ml", "1 L"),
    ("size", "1,000 ml", "1 L"),
    ("size", "1500 ml", "1,5 L"),
    ("size", "XL", ""),
    ("weight", "#g", ""),
    ("network", "5G", ""),
    ("Color", "tan", "red"),
]
DETAILS = [
    *["red", "blue", "red/blue", "grey", "gray", "crimson", "синий", "tan", "xl", "large", "new"],
    *["1 L", "1.0l", "½ l", "1000ml", "90 ml", "٣ ml", "x5ml", "5mls", "5 g", "6g", "5 kg"],
    *["1,5 L", "1.5l", "1,000 ml", "1500ml", "8,10,12 g", "٣,5 l", "1,٣ g", "1,,5 l"],
    *["2 1,5 L", "1 2,5 L", "1 2, 5 L", "1,2 5 L", "1 2 ,5 L"],  # To the scorer, these are the same words.
]


def variant_words(text):
    return dedupe.normalize(re.sub("(?<=[0-9]),(?=[0-9])", ".", text))


def stated_by(description, variants):
    """Returns the set of values for each attribute that a description states."""
    stated = collections.defaultdict(set)
    for word in variant_words(description):
        if word in variants:
            attribute, value = variants[word]
            stated[attribute].add(value)
        elif (sized := re.fullmatch(r"[0-9]+(?:[./][0-9]+)*([a-z]+)", word)) and f"#{sized[1]}" in variants:
            stated[variants[f"#{sized[1]}"]].add(word)
    return stated


def read_variants(rows):
    """Returns each unit's attribute, and each word's attribute and value."""
    variants = {}
    for attribute, word, means in rows:
        if word.startswith("#"):
            variants[word.lower()] = attribute
        else:
            [key], [value] = variant_words(word), variant_words(means or word)
            variants[key] = attribute, value
    return variants


def describe(stated, attributes):
    return " ".join(f"{name}:{'+'.join(sorted(stated[name]))}" for name in attributes if name in stated)


def conflict(a, b):
    return any(a[attribute] != b[attribute] for attribute in a.keys() & b.keys())


def model(descriptions, marks, rows, threshold, confirmed=()):
    """Returns the rows of the report, and how many matches the marks and the variants keep apart."""
    stated = [stated_by(description, read_variants(rows)) for description in descriptions]
    pairs = dedupe.find_duplicates(descriptions, threshold)
    group_of = [{listing} for listing in range(len(descriptions))]

    def is_marked(a, b):
        return any({x, y} <= a | b for x, y in marks)

    for first, second, *_ in [*confirmed, *sorted(pairs, key=lambda pair: -pair[2])]:
        a, b = group_of[first], group_of[second]
        if a != b and not is_marked(a, b) and not any(conflict(stated[x], stated[y]) for x in a for y in b):
            for listing in a | b:
                group_of[listing] = a | b

    report, attributes = [], dict.fromkeys(row[0] for row in rows)
    for at, group in enumerate(sorted({tuple(sorted(group)) for group in group_of}), 1):
        survivor = max(group, key=lambda one: (len(stated[one]), len(dedupe.normalize(descriptions[one])), -one))
        for one in group:
            cells = [at, len(group), survivor, one, descriptions[one], describe(stated[one], attributes)]
            report.append([str(cell) for cell in cells])

    split = [is_marked(group_of[a], group_of[b]) for a, b, _ in pairs if group_of[a] != group_of[b]]
    return report, (split.count(True), split.count(False))


def write_files(descriptions, marks, rows):
    write_csv("catalog.csv", ["id", "description"], enumerate(descriptions))
    write_csv("different.csv", ["first", "second"], marks)
    write_csv("variants.csv", ["attribute", "word", "means"], rows)


def run(*options):
    """Returns the rows that the program prints, and its summary."""
    command = [os.environ["PROGRAM"], "catalog.csv", "-d", "different.csv", "--variants", "variants.csv", *options]
    done = subprocess.run(command, capture_output=True, encoding="utf-8", check=True, timeout=MAX_SECONDS)
    summary = {name: number(text) for name, text in (line.split(": ") for line in done.stderr.splitlines())}
    return list(csv.reader(io.StringIO(done.stdout)))[1:], summary


def kept_apart(summary):
    return summary["Matching pairs kept apart by marks"], summary["Matching pairs kept apart by variants"]


class Variants(unittest.TestCase):
    def test_the_whole_report_is_that_of_a_model_on_the_old_search(self):
        for seed in range(40):
            with self.subTest(seed=seed):
                rng = random.Random(seed)
                count, threshold = rng.choice([10, 60, 300]), rng.choice([0.3, 0.5, 0.6])
                descriptions = []
                for _ in range(count):
                    product = rng.randrange(1 + count // 15)
                    details = rng.choices(DETAILS, k=rng.choice([0, 1, 1, 2, 3]))
                    descriptions.append(" ".join([f"brand{product} kind{product} model{product // 2}", *details]))
                marks = [rng.sample(range(count), 2) for _ in range(rng.choice([0, count // 3]))]
                rows = rng.choices(VARIANTS, k=seed)
                write_files(descriptions, marks, rows)

                report, summary = run("--threshold", str(threshold))
                expected, counts = model(descriptions, marks, rows, threshold)
                self.assertEqual(report, expected)
                self.assertEqual(kept_apart(summary), counts)
                pairs, summary = run("--threshold", str(threshold), "--pairs")
                old_pairs = dedupe.find_duplicates(descriptions, threshold)
                self.assertEqual([row[:2] for row in pairs], [[str(a), str(b)] for a, b, _ in old_pairs])
                self.assertEqual(kept_apart(summary), counts)

    def test_no_group_has_two_sizes_however_their_numbers_are_written(self):
        for seed in range(20):
            with self.subTest(seed=seed):
                rng = random.Random(seed)
                sizes = [rng.choices(["1", "2", "5", "000"], k=rng.randint(1, 3)) for _ in range(rng.choice([9, 400]))]
                descriptions = []
                for parts in sizes:
                    written = parts[0] + "".join(rng.choice(",,.") + part for part in parts[1:])
                    words = ["Spring water", "pack of 1", "2", "5", "000", written + rng.choice(["l", " L"])]
                    descriptions.append(rng.choice([" ", ", "]).join(rng.sample(words, len(words))))
                write_files(descriptions, [], [("size", "#l", "")])

                size_in = {}
                for group, _, _, listing, _, variant in run()[0]:
                    size = ".".join(sizes[int(listing)])
                    self.assertEqual(variant, f"size:{size}l")
                    self.assertEqual(size_in.setdefault(group, size), size)

    def test_listings_with_the_same_words_cost_in_proportion_to_their_number(self):
        rng = random.Random(0)
        descriptions = [respell(rng, f"{PLACEHOLDER} yet {['red', 'blue', ''][at % 3]}") for at in range(210_000)]
        write_files(descriptions, [], VARIANTS)
        report, summary = run()

        # Those with no color match the red and the blue equally well, and the red come first.
        self.assertEqual(
            collections.Counter((row[0], row[2], row[5]) for row in report),
            {("1", "0", "color:red"): 70_000, ("1", "0", ""): 70_000, ("2", "1", "color:blue"): 70_000},
        )
        self.assertEqual(kept_apart(summary), (0, 2 * 70_000**2))
        self.assertLess(summary["Comparisons"], 2 * len(descriptions))

    def test_so_do_those_whose_commas_give_them_different_sizes(self):
        descriptions = ["Water 1,5 L pack of 2", "Water 2,5 L pack of 1", "Water 1 pack of 2, 5 L"] * 70_000
        write_files(descriptions, [], VARIANTS)
        report, summary = run()
        self.assertEqual(
            collections.Counter((row[0], row[5]) for row in report),
            {("1", "size:1.5l"): 70_000, ("2", "size:2.5l"): 70_000, ("3", "size:5l"): 70_000},
        )
        self.assertEqual(kept_apart(summary), (0, 3 * 70_000**2))
        self.assertLess(summary["Comparisons"], 2 * len(descriptions))


if __name__ == "__main__":
    unittest.main()
