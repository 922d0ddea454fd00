"""The Python side of worker.stet. It only passes jobs on to the old module."""

import gc
import marshal

import dedupe
from stet import Job, Reply


def serve(exchange):
    # The jobs make millions of sets and no cycles, so looking for cycles would only take time.
    gc.disable()
    reply = Reply.ready
    while (job := exchange(reply)) is not None:
        match job:
            case Job.score(pairs):
                reply = Reply.scores(score(pairs))


def score(pairs):
    word_sets = iter(marshal.loads(pairs))
    return [dedupe.score(first, second) for first, second in zip(word_sets, word_sets)]
