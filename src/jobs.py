"""What each Python process does. It only passes jobs on to the old module."""

import gc
import marshal
import os
import tokenize

import dedupe
from definitions import code_behind, other_files
from stet import Job, Reply


def serve(exchange):
    # The jobs make millions of sets and no cycles, so looking for cycles would only take time.
    gc.disable()
    reply = Reply.ready
    while (job := exchange(reply)) is not None:
        match job:
            case Job.normalize(texts):
                reply = Reply.words([list(dedupe.normalize(text)) for text in texts])
            case Job.find_changed(pieces):
                reply = Reply.changed(find_changed(pieces.split(" ")))
            case Job.score(batch):
                reply = Reply.scores(score(batch))
            case Job.code_behind(function):
                reply = Reply.code(all_behind(function))


def all_behind(function):
    with tokenize.open(dedupe.__file__) as file:
        code = code_behind(function, file.read())

    # This folder has the files that requirements.txt lists. The old module could import or read any.
    return code + other_files(os.path.dirname(dedupe.__file__), known={"dedupe.py", "definitions.py", "jobs.py"})


def find_changed(pieces):
    # One call tries them all. Each follows a number, so that a unit doesn't come back as itself.
    simple = filter(str.isalnum, filter(str.isascii, pieces))
    unchanged = dedupe.normalize("0 " + " 0 ".join(simple))
    return [at for at, piece in enumerate(pieces) if piece not in unchanged]


def score(batch):
    _, firsts, seconds = marshal.loads(batch)
    score_pair = dedupe.score
    return [score_pair(first, second) for first, second in zip(firsts, seconds)]
