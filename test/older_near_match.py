#!/usr/bin/env python3
"""Reads a near match that was saved when its reading was called `is_uncut`, and resends a chart.

Ann uploaded the dots repeated to 17 by 7, and then to 7 by 17. The answer here is the one that
that build gave. As in older_copies.py, the journal lacks its padding, and Ann has to log in.
"""
import pathlib
import shutil

from client import ADMIN, call, file_of, log_in, send_chart, settled_queue, start

DOTS = "X..X..X/......./......./X..X..X/......./......./X..X..X".split("/")
WIDE_ID, TALL_ID = "0664841afc77f0f988dff052142493b1", "0664841afc7fc0e171b1875152a36895"


def side(chart_id, family_id):
    tile = {"width": 7, "height": 7, "rows": DOTS}
    return {"chart_id": chart_id, "family_id": family_id, "title": "Dots", "tile": tile}


NEAR_MATCH = {
    "id": "0664841afc7fc1099387db3547bf0f13",
    "from": side(WIDE_ID, "b4b7b60020a369f2abe6ea85a746ba64"),
    "to": side(TALL_ID, "0d82484923fb1edef297abfce6f68479"),
    "transformation": {
        "mirror_left_right": False,
        "mirror_top_bottom": False,
        "shift_left": 0,
        "shift_up": 0,
        "colors": {".": ".", "X": "X"},
    },
    "differences": [],
    "verdict": "pending",
}


def main():
    shutil.copytree(pathlib.Path(__file__).with_name("before_tidying"), "data")
    server = start()
    try:
        assert settled_queue(log_in(ADMIN)) == [NEAR_MATCH]
        ann = log_in({"name": "ann", "password": "ann password"})
        wide = file_of((row * 3)[:17] for row in DOTS)
        reply = send_chart(ann, wide, title="Dots", notes="", file_name="dots.txt")
        assert reply == (200, call(f"/charts/{WIDE_ID}"))
    finally:
        server.kill()


main()
