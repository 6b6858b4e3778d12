#!/usr/bin/env python3
"""Sends the largest and slowest inputs to the built server, kills it, and reads them back.

It also carries out each stated transformation as README.md describes it, with none of the
server's code.
"""
import json
import random
import struct
import unicodedata
import urllib.error
import zlib

from client import (
    ADMIN, call, fetch, file_of, join, log_in, send_chart, settled_queue, start, upload,
)

SIDE = 256
PHOTO_BYTES = 20 << 20
rng = random.Random(1)


def transformed(rows, how):
    if how["mirror_left_right"]:
        rows = [row[::-1] for row in rows]
    if how["mirror_top_bottom"]:
        rows = rows[::-1]
    left, up = how["shift_left"], how["shift_up"]
    rows = [row[left:] + row[:left] for row in rows[up:] + rows[:up]]
    assert len(set(how["colors"].values())) == len(how["colors"])
    return [[how["colors"].get(stitch) for stitch in row] for row in rows]


def flawed_diagonals(colors, flaws):
    """These are the slowest to compare, since almost every placement almost fits."""
    wrong = {(rng.randrange(SIDE), rng.randrange(SIDE)) for _ in range(flaws)}
    return [
        [colors[(x + y + ((x, y) in wrong)) % len(colors)] for x in range(SIDE)]
        for y in range(SIDE)
    ]


def check_near_match(near):
    tile = transformed(near["from"]["tile"]["rows"], near["transformation"])
    assert near["differences"] == [
        {"x": x, "y": y}
        for y, row in enumerate(near["to"]["tile"]["rows"])
        for x, stitch in enumerate(row)
        if tile[y % len(tile)][x % len(tile[0])] != stitch
    ]


def check_largest_box(token, rows):
    """The rows are noise, so a step is the whole box."""
    chart = upload(token, file_of(rows), "1,1,254,254")
    assert chart["tile"]["rows"] == ["".join(row[1:-1]) for row in rows[1:-1]]
    assert call("/charts?stitches=510")["items"] == [chart]

    def twice(items):
        return items[:1] + items[1:-1] * 2 + items[-1:]

    layout = f"/charts/{chart['id']}/layout"
    assert call(layout)["rows"] == ["".join(row) for row in rows]
    doubled = call(f"{layout}?stitches=510&rows=510")
    assert doubled["rows"] == ["".join(twice(row)) for row in twice(rows)]


def check_largest_layout(token):
    """The symbol has 64 bytes, and about twice as many once it's normalized."""
    symbol = "\u0436" + "\u0344" * 31
    chart = upload(token, symbol.encode(), "0,0,1,1")
    layout = call(f"/charts/{chart['id']}/layout?stitches=512&rows=512")
    assert layout["rows"] == [unicodedata.normalize("NFC", symbol) * 512] * 512


def png_chunk(kind, data):
    return struct.pack(">I", len(data)) + kind + data + struct.pack(">I", zlib.crc32(kind + data))


def largest_png():
    header = png_chunk(b"IHDR", struct.pack(">IIBBBBB", 1, 1, 8, 0, 0, 0, 0))
    start, end = b"\x89PNG\r\n\x1a\n" + header, png_chunk(b"IEND", b"")
    return start + png_chunk(b"IDAT", rng.randbytes(PHOTO_BYTES - len(start + end) - 12)) + end


def check_photo_in_most_pieces(token, photos):
    start = b"\xff\xd8\xff\xc0\0\x0b" + bytes(9) + b"\xff\xda\0\x08" + bytes(6)
    table, unused_marker, end = b"\xff\xdb\0\2", b"\xff\x01", b"\xff\xd9"
    count = (PHOTO_BYTES - len(start + end)) // len(table + unused_marker)
    photo = call(photos, token, start + (table + unused_marker) * count + end, "image/jpeg")
    assert fetch(f"{photos}/{photo['id']}") == start + table * count + end


def check_photo_quota(photo, ann, anns_photos):
    bea = join("bea")
    paths = [f"/charts/{upload(bea, file)['id']}/photos" for file in [b"X.", b"X.."]]
    ids = [call(paths[i % 2], bea, photo, "image/png")["id"] for i in range(51)]
    try:
        call(paths[1], bea, photo, "image/png")
        raise AssertionError("a member kept over 1 GiB of photos")
    except urllib.error.HTTPError as refusal:
        assert (refusal.code, json.load(refusal)["error"]) == (403, "over_quota")
    call(anns_photos, ann, photo, "image/png")
    fetch(f"{paths[0]}/{ids[0]}", bea, method="DELETE")
    call(paths[1], bea, photo, "image/png")


def check_resend_with_full_quota():
    """The files differ only at their ends, so they're the slowest to tell apart."""
    cai = join("cai")

    # With its title and its name, each file takes exactly 1/128 of the quota.
    def send_number(number):
        file = str(number).encode().rjust((512 << 10) - 2, b"\n")
        return send_chart(cai, file, title="a", notes="", file_name="a")

    charts = [send_number(number)[1] for number in range(128)]
    try:
        upload(cai, b"X", title="a", notes="", file_name="a")
        raise AssertionError("a member kept over 64 MiB of charts")
    except urllib.error.HTTPError as refusal:
        assert refusal.code == 409 and "64 MiB" in json.load(refusal)["message"]
    for number in [0, 127]:
        assert send_number(number) == (200, charts[number])


def main():
    emoji = [chr(0x1F400 + i) for i in range(64)]
    noise = [rng.choices(emoji, k=SIDE) for _ in range(SIDE)]
    disguise = {
        "mirror_left_right": True,
        "mirror_top_bottom": False,
        "shift_left": 101,
        "shift_up": 255,
        "colors": dict(zip(emoji, rng.sample(emoji, 64))),
    }
    files = [
        file_of(noise).ljust(512 << 10, b"\n"),
        file_of(transformed(noise, disguise)),
        file_of(flawed_diagonals(emoji, 12)),
        file_of(flawed_diagonals(emoji, 12)),
        file_of(flawed_diagonals(emoji, 0)),
    ]
    photo = largest_png()

    server = start()
    try:
        token = join("ann")
        charts = [upload(token, file) for file in files]
        photos = f"/charts/{charts[0]['id']}/photos"
        photo_id = call(photos, token, photo, "image/png")["id"]

        # The search for near matches is still going on.
        server.kill()
        server.wait()
        server = start()

        assert fetch(f"{photos}/{photo_id}") == photo
        assert call("/charts")["items"][0] == charts[-1]
        for chart, file in zip(charts, files):
            assert fetch(f"/charts/{chart['id']}/original") == file
            assert send_chart(token, file) == (200, chart)
            family = call(f"/families/{chart['family_id']}")
            turned = transformed(chart["tile"]["rows"], chart["to_family"])
            assert turned == [list(row) for row in family["tile"]["rows"]]

        assert charts[0]["family_id"] == charts[1]["family_id"]
        assert len(call("/families?stitches=512")["items"]) == 4
        assert [family["repeats"] for family in call("/families?stitches=192")["items"]] == [3]

        # Each flawed chart is near the flawless one, but they're too far from each other.
        queue = settled_queue(log_in(ADMIN))
        assert [len(near["differences"]) for near in queue] == [12, 12]
        for near in queue:
            check_near_match(near)

        check_largest_box(token, noise)
        check_largest_layout(token)
        check_photo_in_most_pieces(token, photos)
        check_photo_quota(photo, token, photos)
        check_resend_with_full_quota()

        server.terminate()
        assert server.wait(60) == 0, "the server didn't stop cleanly"
    finally:
        server.kill()


main()
