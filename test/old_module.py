#!/usr/bin/env python3
"""Tests the old Python module by itself."""

import sys
import unittest

sys.dont_write_bytecode = True

import support  # This puts legacy/, bench/ and src/ on Python's path.
from dedupe import find_duplicates, normalize, score


class Normalize(unittest.TestCase):
    def check(self, description, words):
        self.assertEqual(normalize(description), set(words.split()))

    def test_case_accents_and_punctuation_are_ignored(self):
        self.check("CAFÉ-Crème, (Große) Acme™ mug.", "cafe creme grosse acme mug")
        self.check("cafe\u0301 ＭＵＧ", "cafe mug")
        self.check("Men's men’s MENS", "mens")

    def test_filler_and_repeats_are_dropped(self):
        self.check("The mug with the lid, for tea and tea", "mug lid tea")
        self.check("Vitamin A without zinc", "vitamin a without zinc")

    def test_a_number_keeps_its_point_and_its_unit(self):
        self.check("1.5 L, 500-ml, 500ML", "1.5l 500ml")
        self.check("1/2 ½ red/blue No.7", "1/2 red blue no 7")
        self.check("2 lids", "2 lids")

    def test_words_in_other_scripts_stay_whole(self):
        self.check("Чашка किताब", "чашка किताब")

    def test_a_description_may_have_no_words(self):
        self.check("", "")
        self.check(" -- the ... ", "")


class Score(unittest.TestCase):
    def test_it_is_the_share_of_words_in_both(self):
        self.assertEqual(score({"a", "b", "c"}, {"b", "c", "d"}), 0.5)
        self.assertEqual(score({"a"}, {"a"}), 1)
        self.assertEqual(score({"a"}, {"b"}), 0)

    def test_empty_descriptions_are_not_alike(self):
        self.assertEqual(score(set(), set()), 0)


class FindDuplicates(unittest.TestCase):
    descriptions = ["red tea mug", "kettle", "Mug, tea (red)", "blue tea mug"]

    def test_pairs_come_in_catalog_order(self):
        self.assertEqual(find_duplicates(self.descriptions, 0.4), [(0, 2, 1), (0, 3, 0.5), (2, 3, 0.5)])

    def test_a_score_that_equals_the_threshold_is_not_above_it(self):
        self.assertEqual(find_duplicates(self.descriptions, 0.5), [(0, 2, 1)])


unittest.main()
