#!/usr/bin/env python3
"""Checks that the built program, $PROGRAM, notices an edit to the old module, and drops the shortcuts that it spoils.

The edits are hidden where no sample of the module's answers would show them. It starts in an empty folder.
"""

import itertools
import pathlib
import subprocess
import sys
import unittest

sys.dont_write_bytecode = True

import support  # This puts legacy/, bench/ and src/ on Python's path.
from definitions import other_files
from support.editing import RETURN_WORDS, SOURCE, copy_program, edited, install, old_pairs, run_edited


def setUpModule():
    copy_program()


def hidden_in_catalog(a, b):
    """Puts two descriptions where the normalizer's sample doesn't look."""
    descriptions = [f"word{at}" for at in range(512)]
    descriptions[1], descriptions[3] = a, b
    return descriptions


class EditedNormalizer(unittest.TestCase):
    def check(self, source, a, b, comparisons="1"):
        descriptions = hidden_in_catalog(a, b)
        self.assertEqual(old_pairs(source, descriptions), ["1,3,1.0000"])
        done = run_edited(source, descriptions)
        self.assertEqual((done.returncode, done.stdout), (0, "first,second,score\n1,3,1.0000\n"))
        self.assertIn(f"Comparisons: {comparisons} of 130,816\n", done.stderr)

    def test_a_rule_that_looks_across_a_space_loses_no_match(self):
        self.check(edited("text.split()", 'text.replace("t shirt", "tshirt").split()'), "navy t shirt", "navy tshirt")

    def test_a_rule_in_a_constant_loses_no_match(self):
        self.check(edited(r'r"(?<=\d) +', r'r"(?<=t) (?=shirt)|(?<=\d) +'), "navy t shirt", "navy tshirt")

    def test_a_helper_that_minds_case_loses_no_match(self):
        self.check(edited("in _APOSTROPHES:", 'in _APOSTROPHES + "X":'), "navy Xshirt", "navy shirt")

    # These three run code as the module is loaded, which could change the scorer too.
    def test_a_decorator_loses_no_match(self):
        decorator = '@lambda plain: lambda text: plain(text.replace("t shirt", "tshirt"))\n'
        source = edited("def normalize", decorator + "def normalize")
        self.check(source, "navy t shirt", "navy tshirt", comparisons="130,816")

    def test_a_later_statement_loses_no_match(self):
        self.check(SOURCE + '_APOSTROPHES += "X"\n', "navy Xshirt", "navy shirt", comparisons="130,816")

    def test_a_rule_that_a_decorator_installs_loses_no_match(self):
        rule = """
def before_normalizing(rule):
    global normalize
    plain = normalize
    normalize = lambda text: plain(rule(text))

@before_normalizing
def join_t_shirt(text):
    return text.replace("t shirt", "tshirt")
"""
        self.check(SOURCE + rule, "navy t shirt", "navy tshirt", comparisons="130,816")


class EditedScorer(unittest.TestCase):
    notice = "duplicates: the Python scorer has been edited, so every pair has to be scored\n"

    def test_a_match_that_the_bounds_skip_stops_the_run(self):
        line = "    shared = len(first & second)\n"
        source = edited(line, '    if "sofa" in first and "couch" in second:\n        return 1.0\n' + line)
        for first, second in [(0, 1), (1, 3), (0, 511), (510, 511)]:
            descriptions = [f"word{at}" for at in range(512)]
            descriptions[first], descriptions[second] = "sofa", "couch"
            self.assertEqual(old_pairs(source, descriptions), [f"{first},{second},1.0000"])
            done = run_edited(source, descriptions)
            refusal = f"the Python score of {first} and {second} isn't their share of words, so matches could be lost"
            self.assertEqual((done.returncode, done.stdout), (4, ""))
            self.assertEqual(done.stderr, f"{self.notice}duplicates: {refusal}\n")

    def test_an_edit_that_keeps_the_scores_only_costs_time(self):
        source = edited("len(first & second)", "len(second & first)")
        done = run_edited(source, hidden_in_catalog("red mug", "Mug (red)")[:-2] + ["", "the"])
        self.assertEqual((done.returncode, done.stdout), (0, "first,second,score\n1,3,1.0000\n"))
        self.assertIn(f"{self.notice}Listings: 512\nComparisons: 130,816 of 130,816\n", done.stderr)


class SavedAgain(unittest.TestCase):
    def test_another_encoding_or_line_ending_is_not_an_edit(self):
        for source, encoding in [
            (SOURCE, "utf-8-sig"),
            (SOURCE.replace("\n", "\r\n"), "utf-8-sig"),
            (f"# coding: cp1252\n{SOURCE}", "cp1252"),
        ]:
            with self.subTest(encoding=encoding):
                done = run_edited(source, hidden_in_catalog("red mug", "Mug (red)"), encoding=encoding)
                self.assertEqual((done.returncode, done.stdout), (0, "first,second,score\n1,3,1.0000\n"))
                self.assertIn("Comparisons: 1 of 130,816\n", done.stderr)


class AnyEdit(unittest.TestCase):
    """However a change comes about, the program prints the old search's pairs, or stops with 4."""

    # Each is the body of a function that makes the old search match two descriptions.
    changes = [
        (
            'global normalize; plain = normalize; normalize = lambda text: plain(text.replace("t shirt", "tshirt"))',
            ("navy t shirt", "navy tshirt"),
        ),
        ('global _APOSTROPHES; _APOSTROPHES += "X"', ("navy Xshirt", "navy shirt")),
        (
            'global score; plain = score; score = lambda a, b: 1.0 if {"sofa", "couch"} == a | b else plain(a, b)',
            ("sofa", "couch"),
        ),
    ]

    # The ways in which loading the module can call that function, with any file that they import.
    triggers = [
        ("change()", None),
        ("DONE = change()", None),
        ("DONE: bool = change()", None),
        ("DONE = frozenset({change()})", None),
        ("DONE = [step() for step in [change]]", None),
        ("DONE = [*map(change, [1])]", None),
        ('DONE = f"{change()}"', None),
        ("@change\ndef unused(): pass", None),
        ("@functools.cache\n@change\ndef unused(): pass", None),
        ("def unused(done=change()): pass", None),
        ("def unused(*, done=change()): pass", None),
        ("class Unused:\n    change()", None),
        ("if True:\n    change()", None),
        ("import house_rules", "import dedupe\ndedupe.change()"),
        ("from house_rules import DONE", "import dedupe\nDONE = dedupe.change()"),
    ]

    def check(self, source, pair, helper=None):
        descriptions = hidden_in_catalog(*pair)
        self.assertEqual(old_pairs(source, descriptions, helper), ["1,3,1.0000"])
        done = run_edited(source, descriptions, helper)
        expected = (4, "") if "sofa" in pair else (0, "first,second,score\n1,3,1.0000\n")
        self.assertEqual((done.returncode, done.stdout), expected)

    def test_code_that_runs_as_the_module_is_loaded(self):
        for (body, pair), (trigger, helper) in itertools.product(self.changes, self.triggers):
            with self.subTest(trigger=trigger, pair=pair):
                self.check(f"{SOURCE}def change(_=None):\n    {body}\n    return change\n{trigger}\n", pair, helper)

    def test_a_name_that_is_bound_inside_another_definition(self):
        binding = "(_APOSTROPHES := _APOSTROPHES + 'X')"
        for definition in [f"UNUSED = {binding}", f"def unused(default={binding}): pass"]:
            with self.subTest(definition=definition):
                self.check(f"{SOURCE}{definition}\n", ("navy Xshirt", "navy shirt"))

    def test_a_file_that_the_module_could_read_counts_by_its_contents(self):
        rules = pathlib.Path("project/rules/synonyms.txt")
        rules.parent.mkdir(parents=True)
        rules.write_text("sofa couch")
        before = other_files("project", known=set())
        rules.write_text("sofa bench")
        self.assertNotEqual(other_files("project", known=set()), before)


class Remembering(unittest.TestCase):
    """A module that remembers anything has its answers checked again, so one that doesn't mustn't seem to."""

    def remembers(self, definitions, statement, helper=None):
        source = edited(RETURN_WORDS, f"{statement}\n    {RETURN_WORDS}") + definitions + "\n"
        script = "import loading; loading.load().normalize('Red café'); print(loading.has_remembered())"
        return subprocess.check_output([sys.executable, "-B", "-c", script], cwd=install(source, helper)) == b"True\n"

    def test_a_change_is_seen_wherever_it_is_kept(self):
        for definitions, statement in [
            ("SEEN = set()", "SEEN.add(text)"),
            ("SEEN = ({'deep': []},)", "SEEN[0]['deep'].append(text)"),
            ("NUMBERS = itertools.count()", "next(NUMBERS)"),
            ("NUMBERS = (n for n in range(9))", "next(NUMBERS)"),
            ("def keep(text, seen=[]): seen.append(text)", "keep(text)"),
            ("keep = (lambda seen: lambda text: seen.append(text))([])", "keep(text)"),
            ("class Rules: last = ''", "Rules.last = text"),
            ("class Rules: pass\nRULES = Rules()", "RULES.last = text"),
            ("import house_rules", "house_rules.SEEN.append(text)"),
        ]:
            with self.subTest(definitions=definitions):
                self.assertTrue(self.remembers(definitions, statement, helper="SEEN = []"))

    def test_tables_caches_and_libraries_do_not_count(self):
        for definitions, statement in [
            ("", "pass"),
            ("SYNONYMS = {'red': 'crimson'}", "text = SYNONYMS.get(text, text)"),
            ("@functools.lru_cache(9)\ndef stem(word): return word", "stem(text)"),
            ("import logging\nLOG = logging.getLogger()", "LOG.debug(re.sub('e+', 'e', text))"),
            ("class Rules:\n    @property\n    def units(self): return []\nRULES = Rules()", "RULES.units"),
        ]:
            with self.subTest(definitions=definitions):
                self.assertFalse(self.remembers(definitions, statement))


if __name__ == "__main__":
    unittest.main()
