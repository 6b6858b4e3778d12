"""Starts the built server and calls it, for the scripts in this folder."""
import json
import os
import subprocess
import time
import urllib.request

ADMIN = {"name": "aino", "password": "a long admin password"}
opener = urllib.request.build_opener(urllib.request.ProxyHandler({}))


def start():
    settings = {"ADMIN_NAME": ADMIN["name"], "ADMIN_PASSWORD": ADMIN["password"]}
    server = subprocess.Popen(
        [os.environ["PROGRAM"]], env={**os.environ, **settings}, stdout=subprocess.PIPE
    )
    assert server.stdout.readline(), "the server didn't start"
    return server


def send(path, token=None, body=None, content_type="application/json", method=None):
    """Returns the status and the body, or raises HTTPError if the request is refused."""
    headers = {"content-type": content_type} if body else {}
    if token:
        headers["authorization"] = f"Bearer {token}"
    request = urllib.request.Request(os.environ["URL"] + path, body, headers, method=method)
    with opener.open(request, timeout=60) as reply:
        return reply.status, reply.read()


def fetch(*args, **options):
    return send(*args, **options)[1]


def call(*args):
    return json.loads(fetch(*args))


def join(name):
    login = json.dumps({"name": name, "password": "a long password"}).encode()
    return call("/join", None, login)["token"]


def log_in(member):
    return call("/login", None, json.dumps(member).encode())["token"]


def file_of(rows):
    return "\n".join("".join(row) for row in rows).encode()


def send_chart(token, file, repeat="", title="🧤" * 200, notes="🧤" * 10_000, file_name="chart.txt"):
    """Returns the status and the chart."""
    parts = [
        ('name="title"', title.encode()),
        ('name="notes"', notes.encode()),
        ('name="repeat"', repeat.encode()),
        (f'name="chart"; filename="{file_name}"', file),
    ]
    body = b"".join(
        f"--edge\r\ncontent-disposition: form-data; {name}\r\n\r\n".encode() + value + b"\r\n"
        for name, value in parts
    )
    form_type = "multipart/form-data; boundary=edge"
    status, chart = send("/charts", token, body + b"--edge--\r\n", form_type)
    return status, json.loads(chart)


def upload(*args, **fields):
    status, chart = send_chart(*args, **fields)
    assert status == 201
    return chart


def settled_queue(token, max_seconds=240):
    deadline = time.monotonic() + max_seconds
    while (queue := call("/near-matches", token))["charts_waiting"] > 0:
        assert time.monotonic() < deadline, "the search for near matches didn't finish"
        time.sleep(0.5)
    return queue["items"]
