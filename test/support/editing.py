"""Edits the old module in a copy of the built program, $PROGRAM."""

import os
import pathlib
import shutil
import subprocess
import sys

from support import ROOT
from support.program import write_catalog

PROGRAM = pathlib.Path(os.environ["PROGRAM"])
SOURCE = (ROOT / "legacy" / "dedupe.py").read_text("utf-8")
RETURN_WORDS = "return frozenset(text.split()) - FILLER_WORDS"


def copy_program():
    """Call this first. The edits are made to the copy."""
    shutil.copy(PROGRAM, PROGRAM.name)
    shutil.copytree(f"{PROGRAM}.foreign", f"{PROGRAM.name}.foreign", symlinks=True)


def edited(old, new):
    assert SOURCE.count(old) == 1, old
    return SOURCE.replace(old, new)


def install(source, helper=None, encoding="utf-8"):
    """Replaces the old module. `helper` is the source of house_rules.py, which it may import."""
    folders = list(pathlib.Path(f"{PROGRAM.name}.foreign").glob("*/project"))
    for folder in folders:
        (folder / "dedupe.py").write_text(source, encoding)
        (folder / "house_rules.py").unlink(missing_ok=True)
        if helper:
            (folder / "house_rules.py").write_text(helper, "utf-8")
        shutil.rmtree(folder / "__pycache__", ignore_errors=True)
    return folders[0]


OLD_SEARCH = """
import dedupe, sys
for first, second, score in dedupe.find_duplicates(sys.argv[1:], 0.6):
    print(f"{first},{second},{float(score):.4f}")
"""


def old_pairs(source, descriptions, helper=None):
    """Returns the rows that --pairs should print, from the edited module's own search."""
    command = [sys.executable, "-B", "-c", OLD_SEARCH, *descriptions]
    return subprocess.check_output(command, cwd=install(source, helper), text=True).split()


def run_edited(source, descriptions, helper=None, encoding="utf-8", options=("--pairs",)):
    """Returns the finished process, which may have failed."""
    install(source, helper, encoding)
    write_catalog(descriptions)
    return subprocess.run([f"./{PROGRAM.name}", "catalog.csv", *options], capture_output=True, text=True)
