"""Slow, plain models of the program, which are built on the old module and share no code with src/."""

import collections
import re

import dedupe


def model_groups(count, pairs, marks):
    """Takes the pairs from best to worst, and skips each join that would break a mark."""
    group_of = [{listing} for listing in range(count)]
    for first, second, _ in sorted(pairs, key=lambda pair: -pair[2]):
        joined = group_of[first] | group_of[second]
        if not any(a in joined and b in joined for a, b in marks):
            for listing in joined:
                group_of[listing] = joined
    return sorted({tuple(sorted(group)) for group in group_of})


def variant_words(text):
    return dedupe.normalize(re.sub("(?<=[0-9]),(?=[0-9])", ".", text))


def stated_by(description, variants):
    """Returns the set of values for each attribute that a description states."""
    stated = collections.defaultdict(set)
    for word in variant_words(description):
        if word in variants:
            attribute, value = variants[word]
            stated[attribute].add(value)
        elif (sized := re.fullmatch(r"[0-9]+(?:[./][0-9]+)*([a-z]+)", word)) and f"#{sized[1]}" in variants:
            stated[variants[f"#{sized[1]}"]].add(word)
    return stated


def read_variants(rows):
    """Returns each unit's attribute, and each word's attribute and value."""
    variants = {}
    for attribute, word, means in rows:
        if word.startswith("#"):
            variants[word.lower()] = attribute
        else:
            [key], [value] = variant_words(word), variant_words(means or word)
            variants[key] = attribute, value
    return variants


def describe(stated, attributes):
    return " ".join(f"{name}:{'+'.join(sorted(stated[name]))}" for name in attributes if name in stated)


def conflict(a, b):
    return any(a[attribute] != b[attribute] for attribute in a.keys() & b.keys())


def model_report(descriptions, marks, rows, threshold, confirmed=()):
    """Returns the rows of the report, and how many matches the marks and the variants keep apart."""
    stated = [stated_by(description, read_variants(rows)) for description in descriptions]
    pairs = dedupe.find_duplicates(descriptions, threshold)
    group_of = [{listing} for listing in range(len(descriptions))]

    def is_marked(a, b):
        return any({x, y} <= a | b for x, y in marks)

    for first, second, *_ in [*confirmed, *sorted(pairs, key=lambda pair: -pair[2])]:
        a, b = group_of[first], group_of[second]
        if a != b and not is_marked(a, b) and not any(conflict(stated[x], stated[y]) for x in a for y in b):
            for listing in a | b:
                group_of[listing] = a | b

    report, attributes = [], dict.fromkeys(row[0] for row in rows)
    for at, group in enumerate(sorted({tuple(sorted(group)) for group in group_of}), 1):
        survivor = max(group, key=lambda one: (len(stated[one]), len(dedupe.normalize(descriptions[one])), -one))
        for one in group:
            cells = [at, len(group), survivor, one, descriptions[one], describe(stated[one], attributes)]
            report.append([str(cell) for cell in cells])

    split = [is_marked(group_of[a], group_of[b]) for a, b, _ in pairs if group_of[a] != group_of[b]]
    return report, (split.count(True), split.count(False))
