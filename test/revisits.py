#!/usr/bin/env python3
# Runs the built program, $PROGRAM, on a million CDX rows, most of which revisit one address. If
# each revisit looked through that address's captures, a run would take hours.
import os
import subprocess
from datetime import datetime, timedelta

ORIGINALS, REVISITS = 200_000, 800_000


def write(name, rows):
    with open(name, "w", encoding="utf-8") as out:
        out.write(" CDX a b m s k r\n")
        for second, kind, digest in rows:
            made = datetime(2010, 1, 1) + timedelta(seconds=second)
            out.write(f"http://a.org/ {made:%Y%m%d%H%M%S} {kind} {digest} -\n")


def check(name, originals, revisits, expected_row, expected_stderr):
    write("originals.cdx", ((at, f"text/html {status}", digest) for at, status, digest in originals))
    write("revisits.cdx", ((at, "warc/revisit -", digest) for at, digest in revisits))
    command = [os.environ["PROGRAM"], "revisits.cdx", "originals.cdx", "--on=2012-01-01", "--list"]
    run = subprocess.run(command, capture_output=True, text=True, timeout=60)
    got = (run.returncode, run.stdout.splitlines()[1:], run.stderr)
    assert got == (0, [expected_row], expected_stderr), (name, got)


check(
    "one digest, with the newest first",
    ((4 * (ORIGINALS - i), 200 if i > 0 else 404, "A") for i in range(ORIGINALS)),
    ((i + 2, "A") for i in reversed(range(REVISITS))),
    "http://a.org/,dead end,http://a.org/,2010-01-10,404,,",
    "basins: revisits with no original: 2\n",
)
check(
    "many digests at one instant",
    ((0, 200, i) for i in range(ORIGINALS)),
    ((0, i) for i in range(REVISITS)),
    "http://a.org/,page,http://a.org/,2010-01-01,200,,",
    f"basins: revisits with no original: {REVISITS - ORIGINALS}\n",
)
