#!/usr/bin/env python3
"""Fills the built server's memory, and checks what a refused change is told."""
from console import (
    LONGEST, MAX_ITEMS, SERVER_FULL, WRITERS, Console, Server, join_db, open_db, share,
)

LONG_NAME = "b" * 32

# About a tenth of the fixes, which begin at #3.
TRIED = [first + step for first in range(3, MAX_ITEMS, 10 * WRITERS) for step in range(WRITERS)]


def fill_to_the_brim():
    """Short titles use up the room that's too small for another long one."""
    with Console("ann") as ann:
        ann.open_until_full("long")
        ann.open_until_full("short", "x")


def check_refused_retraction(server):
    ann = Console("ann")
    ann.ask("open db Orders database is down")
    ann.ask("finding Disk is full on db-1")
    fill_to_the_brim()
    assert ann.ask("retract 2 wrong host", "error") == [SERVER_FULL]
    assert ann.ask("findings")[0] == "  #2 finding, by ann: Disk is full on db-1"

    server.restart("256M")
    join_db("ann").ask("retract 2 wrong host")


def try_to_remove(console, fix):
    """Returns the fix if this console was told that it had removed it."""
    return f"#{fix}" if console.finds_room(f"remove {fix} {LONGEST}") else None


def removed_fixes():
    left = {line.split()[0] for line in join_db("ann").ask("status")}
    return {f"#{fix}" for fix in range(3, 3 + MAX_ITEMS)} - left


def check_large_incident(server):
    """Here there isn't always the memory to work a change out, let alone to keep it."""
    open_db("ann")
    owner = join_db(LONG_NAME)
    for _ in range(MAX_ITEMS):
        owner.ask("fix x")
    fill_to_the_brim()

    ann = join_db("ann")
    ann.finds_room("ack " + ann.ask("brief")[-1].split()[-1])
    confirmed = set(share(LONG_NAME, TRIED, try_to_remove)) - {None}
    assert len(confirmed) < MAX_ITEMS // 20, "most of them should have been refused"
    assert removed_fixes() == confirmed

    server.restart("256M")
    assert removed_fixes() == confirmed


for check in [check_refused_retraction, check_large_incident]:
    with Server(["ann", LONG_NAME], "64M") as server:
        check(server)
