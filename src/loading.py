"""Loads the old module, and tells whether it has remembered anything since."""

import functools
import gc
import io
import os
import sys
import types
from _pickle import Pickler  # The rest of pickle would only slow each process's start.

# This folder has the files that requirements.txt lists. All but these are the old module's.
FOLDER = os.path.dirname(__file__)
OUR_MODULES = {"definitions", "jobs", "loading"}
_ITS_NAMES = {name.removesuffix(".py") for name in os.listdir(FOLDER)} - OUR_MODULES


def load():
    return _load()[0]


def load_afresh():
    for name in _its_modules():
        del sys.modules[name]
    _load.cache_clear()
    return load()


def has_remembered():
    return _snapshot() != _load()[1]


@functools.cache
def _load():
    import dedupe

    return dedupe, _snapshot()


def _its_modules():
    return {name: module for name, module in sys.modules.items() if name.partition(".")[0] in _ITS_NAMES}


def _snapshot():
    """Returns all that can be reached from the old module's variables, short of Python's libraries."""
    written = io.BytesIO()
    try:
        _Recorder(written).dump([_variables(module) for module in _its_modules().values()])
    except Exception:
        return object()  # There's no telling, so it counts as changed.
    return written.getvalue()


class _Recorder(Pickler):
    """Writes down any value by its parts. What it writes is only compared, and never read back."""

    def reducer_override(self, value):
        return NotImplemented if value is object else (object, (), _parts(value))


def _parts(value):
    match value:
        case type() if value.__module__.partition(".")[0] in _ITS_NAMES:
            return _variables(value)
        case type() | types.ModuleType():
            return value.__name__
        case types.FunctionType():
            return value.__qualname__, value.__closure__, value.__defaults__, value.__kwdefaults__, vars(value)
        case object(cache_info=_, __wrapped__=function):
            return function  # What functools caches can't change an answer.
    try:
        return value.__reduce_ex__(4)
    except Exception:
        return gc.get_referents(value)


def _variables(owner):
    return {name: value for name, value in vars(owner).items() if not name.startswith("__")}
