#!/usr/bin/env python3
"""Builds a release from a copy of the project. A release refuses some code that `stet prove` and
`stet test` accept, and there's no other way to put the app online. It reuses their proofs."""
import pathlib
import shutil
import subprocess
import tempfile

PROJECT = pathlib.Path(__file__).resolve().parent.parent

with tempfile.TemporaryDirectory() as folder:
    for name in ["proofs", "saved", "share", "site", "src"]:
        shutil.copytree(PROJECT / name, f"{folder}/{name}")
    shutil.copy(PROJECT / "package.stet", folder)
    command = ["stet", "release", "--no-tests", "--target", "x86_64-linux-gnu"]
    subprocess.run(command, cwd=folder, check=True)
    assert pathlib.Path(folder, "out/main").exists()
