#!/usr/bin/env python3
"""Times the built server's search on its slowest pairs, each in an empty library."""
import random
import shutil

from client import ADMIN, file_of, log_in, settled_queue, start, upload

# A release takes under 2 s for each. This leaves room for a slower build and a busy machine.
MAX_SECONDS = 30
rng = random.Random(1)


def dotted_check(side, dots):
    """It has the same outline at every placement."""
    rows = [[".X"[(x + y) % 2] for x in range(side)] for y in range(side)]
    for y in rng.sample(range(0, side, 2), dots):
        rows[y][rng.randrange(0, side, 2)] = "o"
    return rows


def motley_check():
    """Its odd stitches clash with each other, so no placement is ruled out early."""
    rows = dotted_check(80, 0)
    rows[0][:20] = "ABCDEFGHIJKLMNOPQRST"
    return rows


def cut_off_check():
    """It's as large as a chart can be, and has all four readings."""
    return [(row * 3)[:256] for row in dotted_check(126, 12) * 3][:256]


def check_pair(charts):
    server = start()
    try:
        token = log_in(ADMIN)
        for rows in charts:
            upload(token, file_of(rows))
        assert settled_queue(token, MAX_SECONDS) == []
    finally:
        server.kill()
        server.wait()
    shutil.rmtree("data")


check_pair([dotted_check(80, 12), dotted_check(80, 12)])
check_pair([dotted_check(80, 3), motley_check()])
check_pair([cut_off_check(), cut_off_check()])
