#!/usr/bin/env python3
"""Starts the built server on data that was written before items had links.

before_links/ has that data, with a retraction, a fix and a read-back under way, and what the build
that wrote it showed to each person. Don't make either again with a later build.
"""
import tarfile
from pathlib import Path

from console import Console, start_server

BEFORE = Path(__file__).parent / "before_links"
NAMES = ["ann", "bob", "cy"]


def seen_by(name):
    console = Console(name)
    lines = list(console.welcome)
    for command in ["join db", "status", "brief", "log"]:
        lines += [f"{name} types {command}"] + console.ask(command)
    console.close()
    return lines


with tarfile.open(BEFORE / "data.tar.gz") as archive:
    archive.extractall()

server = start_server(NAMES, "64M")
try:
    seen = sum(map(seen_by, NAMES), [])
    assert seen == (BEFORE / "seen.txt").read_text().splitlines(), "\n".join(seen)

    ann = Console("ann")
    ann.ask("join db")
    assert ann.ask("link 6 4") == [
        "ok #12 ann linked #6 to RETRACTED finding #4: Backups are paused"
    ]
finally:
    server.kill()
