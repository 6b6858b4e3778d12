#!/usr/bin/env python3
"""Sends Ann's cuff again, on a journal where the last build without resends saved it three times.

The journal lacks only the zeros that padded it. This isn't a scene, because Ann has to log in, and
a scene can't check a password against a real hash.
"""
import pathlib
import shutil

from client import call, log_in, send_chart, start

CUFF_IDS = [
    "0664816e7be4e0171c656bafc5a93980",
    "0664816e7c23606f29881c07ef5b5d7f",
    "0664816e7c5df84f4806ea2fa4263b6e",
]


def main():
    shutil.copytree(pathlib.Path(__file__).with_name("before_resends"), "data")
    server = start()
    try:
        ann = log_in({"name": "ann", "password": "ann password"})
        cuff = b"oX...X...o\noXX..XX..o"
        reply = send_chart(ann, cuff, "1,0,8,2", title="Cuff", notes="", file_name="cuff.txt")
        assert reply == (200, call(f"/charts/{CUFF_IDS[0]}"))
        assert [chart["id"] for chart in call("/charts?stitches=14")["items"]] == CUFF_IDS[::-1]
    finally:
        server.kill()


main()
