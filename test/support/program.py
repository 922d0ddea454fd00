"""Writes the files that the built program, $PROGRAM, reads, and reads what it prints."""

import csv
import io
import os
import subprocess

# This leaves room for a slow machine, but not for a cost that goes by the square.
MAX_SECONDS = 20

WITH_MARKS = ["--different", "different.csv"]
WITH_VARIANTS = ["--variants", "variants.csv"]
WITH_CONFIRMED = ["--same", "same.csv"]


def write_csv(name, header, rows):
    with open(name, "w", newline="", encoding="utf-8") as file:
        csv.writer(file).writerows([header, *rows])


def read_csv(name):
    """Returns the rows after the header."""
    with open(name, newline="", encoding="utf-8") as file:
        return list(csv.reader(file))[1:]


def write_catalog(descriptions):
    """Each listing's id is its position."""
    write_csv("catalog.csv", ["id", "description"], enumerate(descriptions))


def write_files(descriptions, marks, variants):
    write_catalog(descriptions)
    write_csv("different.csv", ["first", "second"], marks)
    write_csv("variants.csv", ["attribute", "word", "means"], variants)


class Report:
    """What a run printed. `summary` has the text of each of the summary's lines, by its name."""

    def __init__(self, stdout, stderr):
        self.header, *self.rows = csv.reader(io.StringIO(stdout))
        lines = [line.split(": ") for line in stderr.splitlines()]
        self.warnings = [text for name, text in lines if name == "duplicates"]
        self.summary = {name: text for name, text in lines if name != "duplicates"}

    def count(self, name):
        """Returns the first number on one of the summary's lines."""
        return int(self.summary[name].split()[0].replace(",", ""))

    def kept_apart(self):
        return self.count("Matching pairs kept apart by marks"), self.count("Matching pairs kept apart by variants")

    def named_rows(self):
        return [dict(zip(self.header, row, strict=True)) for row in self.rows]


def run(*options, timeout=MAX_SECONDS):
    """Runs the program on catalog.csv. It has to succeed, and may only warn about confirmed pairs."""
    command = [os.environ["PROGRAM"], "catalog.csv", *options]
    done = subprocess.run(command, capture_output=True, encoding="utf-8", check=True, timeout=timeout)
    report = Report(done.stdout, done.stderr)
    assert "--same" in options or not report.warnings, report.warnings
    return report


def find_pairs(*options):
    """Returns the matching pairs as the old search does, if the ids are positions."""
    rows = run("--pairs", *options, timeout=None).named_rows()
    return [(int(row["first"]), int(row["second"]), float(row["score"])) for row in rows]
