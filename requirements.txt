# The old module needs nothing beyond Python's standard library.
# files: legacy/dedupe.py src/jobs.py
