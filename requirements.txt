# The old module needs nothing beyond Python's standard library.
# files: legacy/dedupe.py src/definitions.py src/jobs.py src/loading.py
