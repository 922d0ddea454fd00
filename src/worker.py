"""The Python side of worker.stet."""

from jobs import serve
