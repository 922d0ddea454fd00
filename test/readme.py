#!/usr/bin/env python3
"""Runs the examples in README.md, with the built program, $PROGRAM, in place of tmp/main."""

import re
import subprocess
import sys
import textwrap
import unittest

sys.dont_write_bytecode = True

from support import ROOT

# This is an indented line that begins with a $, and the lines of output below it.
EXAMPLE = re.compile(r"^    \$ (.*)\n((?:    [^$\n].*\n)*)", re.MULTILINE)


class Readme(unittest.TestCase):
    def test_each_example_runs_as_shown(self):
        examples = EXAMPLE.findall((ROOT / "README.md").read_text("utf-8"))
        self.assertTrue(any(command.startswith("tmp/main") for command, _ in examples))
        for command, shown in examples:
            with self.subTest(command):
                script = command.replace("tmp/main", '"$PROGRAM"')
                printed = subprocess.check_output(script, shell=True, cwd=ROOT, stderr=subprocess.STDOUT, encoding="utf-8")
                self.assertEqual(printed, textwrap.dedent(shown))


if __name__ == "__main__":
    unittest.main()
