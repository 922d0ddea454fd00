"""The old duplicate finder, which scores every pair of descriptions by the words they share."""

import functools
import itertools
import re
import unicodedata

FILLER_WORDS = frozenset({"and", "for", "of", "the", "with"})

_APOSTROPHES = "'\u2019"
_ACCENT = re.compile("[\u0300-\u036f]")
_MARK_OUTSIDE_NUMBER = re.compile(r"(?<!\d)[./]|[./](?!\d)")
_SPACE_BEFORE_UNIT = re.compile(r"(?<=\d) +(?=(?:mm|cm|m|ml|l|g|kg|oz|lb|v|w|gb|tb)(?: |$))")


@functools.cache
def _fold(character):
    """Returns what a character counts as: its plain lower-case form, a space or nothing."""
    if character in _APOSTROPHES:
        return ""
    if character in "./":
        return character
    if unicodedata.category(character)[0] not in "LMN":
        return " "
    plain = unicodedata.normalize("NFKD", character).casefold()
    return _ACCENT.sub("", plain).replace("\u2044", "/")  # The slash in a fraction such as ½.


def normalize(description):
    """Returns the set of words in a description, without case, accents, punctuation or filler.

    A number keeps its point or slash and its unit, so "1.5 L" is the one word "1.5l".
    """
    text = "".join(map(_fold, description))
    text = _MARK_OUTSIDE_NUMBER.sub(" ", text)
    text = _SPACE_BEFORE_UNIT.sub("", text)
    return frozenset(text.split()) - FILLER_WORDS


def score(first, second):
    """Returns the share of two sets' words that are in both, from 0 to 1. With no words, it's 0."""
    shared = len(first & second)
    return shared / (len(first) + len(second) - shared) if shared else 0.0


def find_duplicates(descriptions, threshold):
    """Returns (first position, second position, score) for each pair above the threshold."""
    listings = enumerate(map(normalize, descriptions))
    pairs = []
    for (first, first_words), (second, second_words) in itertools.combinations(listings, 2):
        pair_score = score(first_words, second_words)
        if pair_score > threshold:
            pairs.append((first, second, pair_score))
    return pairs
