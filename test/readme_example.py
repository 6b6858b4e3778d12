#!/usr/bin/env python3
"""Runs README.md's example on the built server, and expects the answers that it shows."""
import os
import pathlib
import shutil
import subprocess

from client import start


def main():
    if not (shutil.which("curl") and shutil.which("jq")):
        pathlib.Path(os.environ["SKIP_FILE"]).write_text("the example needs curl and jq")
        return

    readme = (pathlib.Path(__file__).parent.parent / "README.md").read_text()
    example = readme.split("\n## An example\n")[1].split("\n## ")[0]
    lines = [line[4:] for line in example.splitlines() if line.startswith("    ")]
    commands = "\n".join(line[2:] for line in lines if line.startswith("$ "))
    answers = [line for line in lines if not line.startswith("$ ")]

    server = start()
    try:
        printed = subprocess.check_output(
            ["sh", "-ec", commands.replace("http://127.0.0.1:8080", os.environ["URL"])],
            env={**os.environ, "no_proxy": "*"},
            text=True,
            timeout=60,
        )
        assert answers and printed.splitlines() == answers, printed
    finally:
        server.kill()


main()
