"""The Python side of old_module.stet. It only passes calls on to the old module."""

import dedupe
from stet import Match


class Normalized:
    def __init__(self, word_sets):
        self._word_sets = word_sets

    @staticmethod
    def of(descriptions):
        return Normalized([dedupe.normalize(description) for description in descriptions])

    def words(self):
        return [sorted(words) for words in self._word_sets]

    def scores(self, listing, others):
        word_sets = self._word_sets
        return [dedupe.score(word_sets[other], word_sets[listing]) for other in others]


def compare_every_pair(descriptions, threshold):
    return [Match(*pair) for pair in dedupe.find_duplicates(descriptions, threshold)]
