"""The Python side of python_csv.stet."""
from __future__ import annotations

import csv
import sys

from stet import Dialect, Record

# Sniffer takes far more than linear time, and its guess is checked against the whole file anyway.
SAMPLE_CHARS = 4096


def sniff(lines: list[str], separators: str) -> Dialect | None:
    sample = "\n".join(lines)[:SAMPLE_CHARS]
    try:
        guess = csv.Sniffer().sniff(sample, delimiters=separators)
    except csv.Error:
        return None
    return Dialect(guess.delimiter, guess.quotechar)


def split(lines: list[str], dialect: Dialect) -> list[Record]:
    """Gives up on just one line when its quotes are broken, and starts again at the next."""
    csv.field_size_limit(sys.maxsize)
    records = []
    start = 0
    while start < len(lines):
        # Sniffer's guess at `doublequote` isn't used: it says no whenever its sample has no "".
        reader = csv.reader(
            (lines[at] + "\n" for at in range(start, len(lines))),
            delimiter=dialect.separator,
            quotechar=dialect.quote,
            skipinitialspace=True,
            strict=True,
        )
        done = 0
        try:
            for cells in reader:
                records.append(Record(reader.line_num - done, cells))
                done = reader.line_num
        except csv.Error:
            records.append(Record(1, None))
            done += 1
        start += done
    return records
