"""Writes the load that the program is tuned on, catalog.csv, different.csv, variants.csv and same.csv, in this folder.

Usage: python3 make_load.py [LISTINGS]
"""

import collections
import csv
import itertools
import random
import string
import sys

COLORS = "black white red blue green grey silver brown pink yellow".split()
UNITS = "mm cm m ml l g kg oz lb v w gb".split()
AMOUNTS = "0.5 1 1.5 2 2.5 3 4 5 6 8 10 12 16 20 24 25 30 32 40 50 64 75 100 128 250 500 750".split()
SYLLABLES = [a + b + c for a in "bcdfghklmnprstvz" for b in "aeiou" for c in ["", "", "", "n", "r"]]
SUPPLIERS = "Acme Borealis Cobalt Dunmore Everly Fairway".split()


class Vocabulary:
    """Made-up words, of which a few are very common and most are rare."""

    def __init__(self, rng, size):
        words = {}
        while len(words) < size:
            word = "".join(rng.choices(SYLLABLES, k=rng.choice([2, 2, 3, 3, 4])))
            words[word.replace("e", "é", 1) if rng.random() < 0.01 else word] = None
        self.rng, self.words = rng, list(words)
        self.weights = list(itertools.accumulate(1 / rank for rank in range(1, size + 1)))

    def pick(self, count):
        return self.rng.choices(self.words, cum_weights=self.weights, k=count)


def describe(rng, words, others):
    """Returns one supplier's wording of a product."""
    words = [word for word in words if rng.random() > 0.12] or words
    for word in others.pick(rng.choice([0, 0, 1, 1, 2, 2])):
        words.insert(rng.randint(0, len(words)), word)
    if rng.random() < 0.15:
        words.insert(rng.randint(0, len(words)), rng.choice(["with", "for", "and", "-"]))
    if rng.random() < 0.3:
        rng.shuffle(words)
    text = " ".join(word + "," if rng.random() < 0.03 else word for word in words)
    return rng.choice([str, str, str.upper, str.lower, str.title])(text)


def make_products(rng):
    """Yields each product as its variants, each of which is a list of descriptions."""
    brands, kinds, others = Vocabulary(rng, 3000), Vocabulary(rng, 1500), Vocabulary(rng, 8000)
    while True:
        name = [brands.pick(1)[0].title(), *kinds.pick(rng.randint(1, 2)), *others.pick(rng.randint(2, 10))]
        color, amount, unit = rng.choice(COLORS), rng.choice(AMOUNTS), rng.choice(UNITS)
        has_code, varies_in_color = rng.random() < 0.5, rng.random() < 0.5
        variants = []
        for _ in range(rng.choice([1, 1, 1, 2, 2, 3, 4, 5])):
            if varies_in_color:
                color = rng.choice(COLORS)
            else:
                amount = rng.choice(AMOUNTS)
            letters = "".join(rng.choices(string.ascii_uppercase, k=2))
            code = [f"{letters}{rng.randint(100, 9999)}"] if has_code else []
            variants.append([
                describe(rng, [*name, color, amount + rng.choice(["", " "]) + unit, *code], others)
                for _ in range(rng.choice([1, 1, 2, 2, 3, 4]))
            ])
        yield variants


def make_variants(descriptions):
    """Returns 500 rows: the colors, the units, and the commonest words after the first hundred."""
    rows = [["color", color] for color in COLORS] + [["size", f"#{unit}"] for unit in UNITS]
    counts = collections.Counter(word for text in descriptions for word in text.lower().split())
    words = [word for word, _ in counts.most_common() if word.isascii() and word.isalpha() and len(word) > 5]
    return rows + [[f"trait{at % 20}", word] for at, word in enumerate(words[100:][: 500 - len(rows)])]


def write_load(count):
    rng = random.Random(count)
    rows, look_alikes, duplicates = [], [], []
    for variants in make_products(rng):
        firsts = []
        for descriptions in variants:
            firsts.append(len(rows))
            for description in descriptions:
                supplier = rng.choice(SUPPLIERS)
                price = f"{rng.randint(100, 19999) / 100:.2f}"
                rows.append([f"{supplier[0]}-{len(rows):06}", supplier, description, price])
        if len(rows) >= count:
            break
        duplicates += [(rows[at][0], rows[at + 1][0]) for at, variant in zip(firsts, variants) if len(variant) > 1]
        look_alikes += [(rows[a][0], rows[b][0]) for a, b in itertools.pairwise(firsts)]

    del rows[count:]
    rng.shuffle(rows)
    marks = rng.sample(look_alikes, min(count // 50, len(look_alikes)))
    confirmed = rng.sample(duplicates, min(count // 50, len(duplicates)))
    for name, header, body in [
        ("catalog.csv", ["id", "supplier", "description", "price"], rows),
        ("different.csv", ["first", "second"], marks),
        ("variants.csv", ["attribute", "word"], make_variants(row[2] for row in rows[:20_000])),
        ("same.csv", ["first", "second"], confirmed),
    ]:
        with open(name, "w", newline="", encoding="utf-8") as file:
            csv.writer(file).writerows([header, *body])


if __name__ == "__main__":
    write_load(int(sys.argv[1]) if len(sys.argv) > 1 else 500_000)
