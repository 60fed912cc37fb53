#!/usr/bin/env python3
"""Starts the built server on data that earlier builds wrote.

Each folder has such data, and what the build that wrote it showed to each person. Don't make any
of them again with a later build.
- before_links/ has a retraction, a fix and a read-back under way.
- before_reopen/ has ended and open work, and an `assign` and a `confirm` of items in doubt.
- before_reasons/ has a note and a reason that are only numbers, and ended work whose owner left.
"""
from pathlib import Path

from console import Console, Server, join_db

NAMES = ["ann", "bob", "cy"]


def seen_by(name):
    console = Console(name)
    lines = list(console.welcome)
    for command in ["join db", "status", "brief", "log"]:
        lines += [f"{name} types {command}"] + console.ask(command)
    console.close()
    return lines


def before_links(ann):
    assert ann.ask("link 6 4") == [
        "ok #12 ann linked #6 to RETRACTED finding #4: Backups are paused"
    ]


def before_reopen(ann):
    for ended in [5, 13]:
        ann.ask(f"reopen {ended} wrong number", "error too_old: ")
    ann.ask("reopen 4 it was right", "error not_ended: ")

    ann.ask("done 6 they're gone")
    assert ann.ask("reopen 6 wrong number") == [
        "ok #20 ann reopened action #6 (IN DOUBT) for cy (wrong number): Delete old WAL files"
    ]


def before_reasons(ann):
    assert ann.ask("log 7")[0].endswith(" bob finished action #6 (10): Delete old WAL files")
    assert ann.ask("reopen 6 wrong number") == [
        "ok #11 ann reopened action #6 for ann (wrong number): Delete old WAL files"
    ]


for carry_on, responders in [
    (before_links, NAMES),
    (before_reopen, NAMES),
    (before_reasons, ["ann", "bob"]),
]:
    folder = Path(__file__).parent / carry_on.__name__
    with Server(NAMES, "64M", archive=folder / "data.tar.gz"):
        seen = sum(map(seen_by, responders), [])
        assert seen == (folder / "seen.txt").read_text().splitlines(), "\n".join(seen)
        carry_on(join_db("ann"))
