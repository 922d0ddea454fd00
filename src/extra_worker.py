"""The Python side of extra_worker.stet."""

from jobs import serve
