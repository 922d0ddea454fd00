"""What the scripts in test/ share. No script imports another.

Importing this also lets a script import from legacy/, bench/ and src/.
"""

import pathlib
import sys

ROOT = pathlib.Path(__file__).resolve().parents[2]
sys.path[:0] = [str(ROOT / folder) for folder in ["legacy", "bench", "src"]]
