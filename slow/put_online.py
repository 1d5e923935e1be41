#!/usr/bin/env python3
"""Follows "Putting it online" in README.md, in a clean checkout of the last commit, and starts the
release on data that an earlier version saved, and on a backup of that. It takes a few minutes.

`stet deploy docker` needs tools that not every copy of Stet has. Without them this fails at that
command, having tried all that comes before it."""
import datetime
import os
import pathlib
import re
import socket
import subprocess
import sys
import tempfile

PROJECT = pathlib.Path(__file__).resolve().parent.parent
sys.path.append(str(PROJECT / "test"))
import built_server

EARLIER_VERSION = "176deaf"
START = f"{datetime.date.today() + datetime.timedelta(3)}T10:00:00.000Z"


def run(command, folder):
    print(f"$ {command}", flush=True)
    subprocess.run(command.split(), cwd=folder, check=True)


def checkout(commit, folder):
    run(f"git clone --quiet {PROJECT} {folder}", ".")
    run(f"git checkout --quiet {commit}", folder)
    return pathlib.Path(folder).resolve()


def free_port():
    with socket.socket() as probe:
        probe.bind(("127.0.0.1", 0))
        return probe.getsockname()[1]


def save_anns_call(program, data):
    with built_server.running(program, free_port(), data) as server:
        seen = [{"date": START[:10], "hours": []}]
        server.invited("hana", "host").call("hours/set", seen=seen, hours=[10])
        return server.invited("ann", "customer").call("booking/confirm", start=START, topic="")


def expect_anns_call(program, data, call_id):
    with built_server.running(program, free_port(), data) as server:
        [listed] = server.signed_in("ann").call("appointments/mine")["upcoming"]
    call = listed["appointment"]
    assert call == {"id": call_id, "start": START, "host": "hana", "is_canceled": False}, call
    print(f"The release shows Ann's call in {data}.", flush=True)


with tempfile.TemporaryDirectory() as folder:
    os.chdir(folder)
    current = checkout("HEAD", "current")
    guide = (current / "README.md").read_text().split("## Putting it online")[1]
    release, deploy = re.search(r"run `(.+?)` and then `(.+?)`", guide).groups()
    run(release, current)

    earlier = checkout(EARLIER_VERSION, "earlier")
    run("stet build", earlier)
    call_id = save_anns_call(earlier / "tmp/main", "data")
    expect_anns_call(current / "out/main", "data", call_id)

    run(deploy, current)
    assert any(current.rglob("Dockerfile"))
    run(f"{current}/out/backup --from data --to backup", ".")
    expect_anns_call(current / "out/main", "backup", call_id)
