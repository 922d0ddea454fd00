"""What each Python process does. It passes jobs on to the old module, and checks what comes back."""

import contextlib
import gc
import itertools
import marshal
import tokenize

import loading
from definitions import code_behind, other_files
from stet import Job, Match, Quirk, Reply


class Refusal(Exception):
    """The old module has been edited in a way that the program can't follow."""


def serve(exchange):
    # The jobs make millions of sets and no cycles, so looking for cycles would only take time.
    gc.disable()
    reply, quirks = Reply.ready, set()
    while (job := exchange(reply, list(quirks))) is not None:
        try:
            reply = answer(job, quirks)
        except Refusal as refusal:
            reply = Reply.refusal(str(refusal).encode(errors="backslashreplace").decode())


def answer(job, quirks):
    with blaming("old Python module"):
        dedupe = loading.load_afresh() if isinstance(job, (Job.normalize_afresh, Job.search_afresh)) else loading.load()

    match job:
        case Job.normalize(texts) | Job.normalize_afresh(texts):
            return Reply.words(normalize(dedupe, texts, quirks))
        case Job.find_changed(pieces):
            return Reply.changed(find_changed(dedupe, pieces.split(" ")))
        case Job.score(batch):
            return Reply.scores(score(dedupe, batch))
        case Job.score_watched(batch):
            return Reply.scores(score_watched(dedupe, batch, quirks))
        case Job.search_afresh(texts, threshold):
            return Reply.matches(search(dedupe, texts, threshold))
        case Job.code_behind(function):
            return Reply.code(all_behind(dedupe, function))


@contextlib.contextmanager
def blaming(code):
    """Turns whatever the old module raises into a refusal, even if it tries to exit."""
    try:
        yield
    except Refusal:
        raise
    except BaseException as error:
        raise Refusal(f"the {code} raised {type(error).__name__}: {error}".removesuffix(": ")) from None


def look_for_memory(quirks):
    if Quirk.remembers not in quirks and loading.has_remembered():
        quirks.add(Quirk.remembers)


def all_behind(dedupe, function):
    with tokenize.open(dedupe.__file__) as file:
        code = code_behind(function, file.read())

    # The old module could import or read any of the other files.
    return code + other_files(loading.FOLDER, known={f"{name}.py" for name in ["dedupe", *loading.OUR_MODULES]})


def normalize(dedupe, texts, quirks):
    with blaming("Python normalizer"):
        word_sets = [dedupe.normalize(text) for text in texts]
    look_for_memory(quirks)

    # The search takes each to be a set of text, so its type mustn't change what the scorer makes of it.
    for kind in set(map(type, word_sets)) - {frozenset}:
        if not acts_like(kind, [frozenset, set, type({}.keys())], ["__and__", "__rand__", "__len__", "__iter__"]):
            raise Refusal(f"the Python normalizer gave a value of type {kind.__name__}, where a plain set of words is needed")
        quirks.add(Quirk.other_types)

    lists = list(map(list, word_sets))
    words = list(itertools.chain.from_iterable(lists))
    for kind in set(map(type, words)) - {str}:
        if not acts_like(kind, [str], ["__eq__", "__hash__"]):
            raise Refusal(f"the Python normalizer gave a word of type {kind.__name__}, where plain text is needed")
        quirks.add(Quirk.other_types)

    try:
        "".join(words).encode()
    except UnicodeEncodeError:
        raise Refusal("the Python normalizer gave a word that isn't valid Unicode") from None
    return lists


def acts_like(kind, bases, methods):
    return any(
        issubclass(kind, base) and all(getattr(kind, name) is getattr(base, name) for name in methods) for base in bases
    )


def find_changed(dedupe, pieces):
    # One call tries them all. Each follows a number, so that a unit doesn't come back as itself.
    simple = filter(str.isalnum, filter(str.isascii, pieces))
    unchanged = dedupe.normalize("0 " + " 0 ".join(simple))
    return [at for at, piece in enumerate(pieces) if piece not in unchanged]


def score(dedupe, batch):
    _, firsts, seconds = marshal.loads(batch)
    score_pair = dedupe.score
    return [score_pair(first, second) for first, second in zip(firsts, seconds)]


def score_watched(dedupe, batch, quirks):
    with blaming("Python scorer"):
        scores = score(dedupe, batch)
        look_for_memory(quirks)
        kinds = set(map(type, scores)) - {float}
        for kind in kinds:
            if not hasattr(kind, "__float__"):
                raise Refusal(f"the Python scorer gave a value of type {kind.__name__}, where a number is needed")
            if kind is not int:
                quirks.add(Quirk.other_types)
        return list(map(float, scores)) if kinds else scores


def search(dedupe, texts, threshold):
    with blaming("Python normalizer"):
        word_sets = [dedupe.normalize(text) for text in texts]

    with blaming("Python scorer"):
        return [
            Match(first, second, float(pair_score))
            for (first, first_words), (second, second_words) in itertools.combinations(enumerate(word_sets), 2)
            if (pair_score := dedupe.score(first_words, second_words)) > threshold
        ]
