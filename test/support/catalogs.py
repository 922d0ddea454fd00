"""Makes up descriptions, and has the rows of a variants' file to go with them."""

import itertools
import random

PLACEHOLDER = "No description available"

VARIANTS = [
    ("color", "red", ""),
    ("color", "Blue", ""),
    ("color", "grey", ""),
    ("color", "gray", "Grey"),
    ("color", "crimson", "gray"),
    ("color", "синий", ""),
    ("size", "#ML", ""),
    ("size", "#l", ""),
    ("size", "1000 ml", "1 L"),
    ("size", "1,000 ml", "1 L"),
    ("size", "1500 ml", "1,5 L"),
    ("size", "XL", ""),
    ("weight", "#g", ""),
    ("network", "5G", ""),
    ("Color", "tan", "red"),
]

# As in real text, a few words are very common and most are rare.
VOCABULARY = [f"word{number}" for number in range(50_000)]
WEIGHTS = list(itertools.accumulate(1 / rank for rank in range(1, len(VOCABULARY) + 1)))


def make_descriptions(count):
    """Lists each product up to four times, with words reordered, dropped and added."""
    rng = random.Random(count)
    descriptions = []
    while len(descriptions) < count:
        product = rng.choices(VOCABULARY, cum_weights=WEIGHTS, k=rng.randint(3, 14))
        for _ in range(rng.randint(1, 4)):
            words = [word for word in product if rng.random() > 0.1]
            words += rng.choices(VOCABULARY, cum_weights=WEIGHTS, k=rng.randint(0, 2))
            rng.shuffle(words)
            descriptions.append(rng.choice([str.upper, str.title, str])(rng.choice([" ", ", "]).join(words)))
    rng.shuffle(descriptions)
    return descriptions[:count]


def respell(rng, description):
    words = description.split() + rng.choice([[], ["the"], description.split()[:1]])
    rng.shuffle(words)
    return rng.choice([str, str.upper, str.title])(rng.choice([" ", ", "]).join(words))
