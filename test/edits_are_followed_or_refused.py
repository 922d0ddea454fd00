#!/usr/bin/env python3
"""Checks what the built program, $PROGRAM, does if the old module's functions are edited to give other things.

Whatever the edit, a run prints the pairs of the edited module's own search, or says why not and exits with 4. It starts
in an empty folder.
"""

import itertools
import pathlib
import random
import sys
import textwrap
import unittest

sys.dont_write_bytecode = True

from support.editing import RETURN_WORDS, SOURCE, copy_program, edited, old_pairs, run_edited

COUNT_SHARED = "len(first & second)"

# Each of these ends the normalizer. It has the list `words`, and the module has `KEPT` and `NUMBER`.
PLAIN_WORDS = "return frozenset(words)"
A_SET = "return set(words)"
STEADY_NORMALIZERS = [
    PLAIN_WORDS,
    A_SET,
    "return dict.fromkeys(words).keys()",
    'return frozenset(word.rstrip("s") for word in words)',
    'return type("Words", (frozenset,), {})(words)',
    'return frozenset(map(type("Word", (str,), {}), words))',
    "return KEPT.setdefault(description, frozenset(words))",
]
NORMALIZERS_WITH_A_PAST = [
    'return frozenset(KEPT.setdefault(word, f"w{len(KEPT)}") for word in words)',
    'return frozenset(KEPT.setdefault(word.rstrip("s"), word) for word in words)',
    'global NUMBER; NUMBER += 1; return frozenset(words or [f"blank{NUMBER}"])',
    'return frozenset(words or [str(next(vars(normalize).setdefault("blanks", itertools.count())))])',
    "return frozenset(str(hash(word)) for word in words)",
]
OTHER_NORMALIZERS = [
    "return words",
    "return sorted(set(words))",
    "return iter(words)",
    "return text",
    "return frozenset(words) or None",
    "return __import__('collections').Counter(words)",
    "return frozenset(map(str.encode, words))",
    r'return frozenset(word + "\ud800" for word in words)',
    'return type("Words", (frozenset,), {"__len__": lambda self: len(words)})(words)',
    'return type("Words", (frozenset,), {"__and__": lambda a, b: {w for w in a if w in b and w != "x"}})(words)',
    'return frozenset(map(type("Word", (str,), {"__hash__": object.__hash__}), words))',
    'all = KEPT.setdefault("all", set()); all.clear(); all.update(words); return all',
    "return frozenset([words[0], *words])",
    "raise SystemExit",
    "raise StopIteration",
    r'raise KeyboardInterrupt("two\nlines \ud800")',
]

# Each of these ends the scorer. It has the usual score as `share`.
PLAIN_SCORE = "return share"
STEADY_SCORERS = [
    PLAIN_SCORE,
    "return share or 0",
    "return KEPT.setdefault((frozenset(first), frozenset(second)), share)",
]
OTHER_SCORERS = [
    "first -= second; return share",
    "return share if isinstance(first, frozenset) else 0.0",
    "return share and __import__('fractions').Fraction(shared, len(first | second))",
    "return share if share <= 0.6 or KEPT.setdefault(frozenset(first), id(second)) == id(second) else 0.0",
    "return share if NUMBER else 0.0",
    "return share or None",
    "return str(share)",
    "return share or 10**400",
    "return shared / len(first | second)",
]


def setUpModule():
    copy_program()


def module_with(normalizer, scorer):
    source = SOURCE.replace("FILLER_WORDS =", "KEPT = {}\nNUMBER = 0\nFILLER_WORDS =")
    ending = f"words = [word for word in text.split() if word not in FILLER_WORDS]\n{normalizer}"
    source = source.replace(f"    {RETURN_WORDS}", textwrap.indent(ending, "    "))
    if scorer == PLAIN_SCORE:
        return source
    return source.replace("return shared /", "share = shared /").replace("else 0.0\n", f"else 0.0\n    {scorer}\n")


def draw_descriptions(rng, count):
    """They have repeated words, repeated descriptions, blanks and scores that equal the threshold."""
    words = "shelf oak pine tile tiles x 10 30".split()
    drawn = [" ".join(rng.choices(words, k=rng.randint(2, 7))) for _ in range(count)]
    return rng.sample([*drawn, drawn[0], drawn[0], "", "the", "a b c d", "a b c e"], count + 6)


class Refused(unittest.TestCase):
    """The program says what it can't follow, and nothing else."""

    descriptions = ["Shelf 30 x 30 x 30 oak", "Shelf 30 x 30 x 30 white pine", "Tile 10 x 20", "Tile 10 x 10 x 20 x 20"]
    with_list = edited(RETURN_WORDS, "return [word for word in text.split() if word not in FILLER_WORDS]")

    def check(self, source, reason, descriptions=descriptions, options=()):
        done = run_edited(source, descriptions, options=options)
        self.assertEqual((done.returncode, done.stdout, done.stderr), (4, "", f"duplicates: {reason}\n"))

    def test_counting_repeated_words(self):
        source = self.with_list.replace(COUNT_SHARED, "sum((Counter(first) & Counter(second)).values())")
        source = source.replace("import re\n", "import re\nfrom collections import Counter\n")
        self.assertEqual(old_pairs(source, self.descriptions), ["0,1,0.6667"])
        self.check(source, "the Python normalizer gave a value of type list, where a plain set of words is needed")

    def test_counting_repeated_words_with_a_method_of_lists(self):
        source = self.with_list.replace(COUNT_SHARED, "sum(min(first.count(w), second.count(w)) for w in set(first))")
        self.check(source, "the Python normalizer gave a value of type list, where a plain set of words is needed")

    def test_words_that_are_not_text(self):
        for words, kind in [
            ("[*text.split(), *itertools.pairwise(text.split())]", "tuple"),
            ("int(word) if word.isdigit() else word for word in text.split()", "int"),
        ]:
            reason = f"the Python normalizer gave a word of type {kind}, where plain text is needed"
            self.check(edited(RETURN_WORDS, f"return frozenset({words})"), reason)

    def test_an_error_in_the_edited_code(self):
        self.check(edited(RETURN_WORDS, "return {}[text[:4]]"), "the Python normalizer raised KeyError: 'shel'")
        self.check(edited(COUNT_SHARED, "1 // 0"), "the Python scorer raised ZeroDivisionError: integer division or modulo by zero")
        self.check(SOURCE + "import rules\n", "the old Python module raised ModuleNotFoundError: No module named 'rules'")

    def test_an_error_while_other_processes_are_at_work(self):
        descriptions = [f"item{at // 20} kind{at // 20} red tea mug {at}" for at in range(30_000)]
        for word in ["7", "15007", "29999"]:
            source = edited(RETURN_WORDS, f'assert "{word}" not in text.split()\n    {RETURN_WORDS}')
            self.check(source, "the Python normalizer raised AssertionError", descriptions)
            source = edited(COUNT_SHARED, f'{COUNT_SHARED}\n    assert "{word}" not in second')
            self.check(source, "the Python scorer raised AssertionError", descriptions)

    def test_the_variants_file_does_not_get_the_blame(self):
        pathlib.Path("variants.csv").write_text("attribute,word\ncolor,red\n")
        source = edited(RETURN_WORDS, 'raise ValueError("no")')
        self.check(source, "the Python normalizer raised ValueError: no", options=["--variants", "variants.csv"])


class AnyAnswers(unittest.TestCase):
    def check(self, normalizer, scorer, descriptions, may_refuse):
        with self.subTest(normalizer=normalizer, scorer=scorer):
            source = module_with(normalizer, scorer)
            done = run_edited(source, descriptions)
            if may_refuse and done.returncode == 4:
                self.assertEqual(done.stdout, "")
                self.assertRegex(done.stderr, r"\A(duplicates: the (old )?Python .*\n){1,2}\Z")
            else:
                self.assertEqual(done.returncode, 0)
                self.assertEqual(done.stdout.split()[1:], old_pairs(source, descriptions))

    def test_edits_that_keep_to_sets_of_words_and_their_share_are_followed(self):
        rng = random.Random(0)
        for normalizer, scorer in itertools.product(STEADY_NORMALIZERS, STEADY_SCORERS):
            self.check(normalizer, scorer, draw_descriptions(rng, 12), may_refuse=False)
        for normalizer in NORMALIZERS_WITH_A_PAST:
            self.check(normalizer, PLAIN_SCORE, draw_descriptions(rng, 12), may_refuse=False)

    def test_any_other_edit_is_followed_or_refused(self):
        rng = random.Random(0)
        for normalizer, scorer in [
            *itertools.product(OTHER_NORMALIZERS, [PLAIN_SCORE, "return share or 0"]),
            *itertools.product([PLAIN_WORDS, A_SET], OTHER_SCORERS),
        ]:
            self.check(normalizer, scorer, draw_descriptions(rng, 12), may_refuse=True)

    def test_a_normalizer_that_changes_the_scores_of_pairs_that_the_bounds_skip(self):
        for change, scorer in [("NUMBER = 1", "return NUMBER or share"), ("score = lambda a, b: 1.0", PLAIN_SCORE)]:
            normalizer = f"global NUMBER, score; {change}; {PLAIN_WORDS}"
            self.check(normalizer, scorer, ["oak shelf", "pine tile"], may_refuse=True)

    def test_sharing_a_catalog_between_processes_changes_no_pair(self):
        # The filler takes long enough for every process to start.
        descriptions = [f"item{at} " + "the " * 40 for at in range(4200)]
        descriptions[::300] = ["oak tiles", "", "oak tile", "pine shelf", "", "tile oak", "shelf pine"] * 2
        self.check(STEADY_NORMALIZERS[-1], PLAIN_SCORE, descriptions, may_refuse=False)
        for normalizer in NORMALIZERS_WITH_A_PAST:
            self.check(normalizer, PLAIN_SCORE, descriptions, may_refuse=True)


if __name__ == "__main__":
    unittest.main()
