#!/usr/bin/env python3
"""Checks that a built program gives the right answers for large vocabularies, within seconds."""

import subprocess
import tempfile

# tests/large.stet has these. The limit is for all of one's calls together.
VOCABULARIES = ["packages", "devices", "hosts", "copies"]
MOST_SECONDS = 10

with tempfile.TemporaryDirectory() as folder:
    program = f"{folder}/large"
    subprocess.run(["stet", "build", "tests/large.stet", "-o", program], check=True)
    for name in VOCABULARIES:
        subprocess.run([program, name], timeout=MOST_SECONDS, check=True)
