#!/usr/bin/env python3
"""Builds a release from a copy of the project. A release refuses some code that `stet prove` and
`stet test` accept, and there's no other way to put the app online. It reuses their proofs."""
import os
import pathlib
import shutil
import subprocess
import tempfile

PROJECT = pathlib.Path(__file__).resolve().parent.parent

# play.sh runs beside this, and can't clear up after Chromium if that's starved of CPU.
os.nice(19)

with tempfile.TemporaryDirectory() as folder:
    for name in ["proofs", "saved", "share", "site", "src"]:
        shutil.copytree(PROJECT / name, f"{folder}/{name}")
    shutil.copy(PROJECT / "package.stet", folder)
    command = ["stet", "release", "--no-tests", "--target", "x86_64-linux-gnu"]
    subprocess.run(command, cwd=folder, check=True)
    assert pathlib.Path(folder, "out/main").exists()
