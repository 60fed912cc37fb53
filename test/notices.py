#!/usr/bin/env python3
"""Checks that telling 100 consoles of a change takes no longer among 10,000 other incidents."""
import time

from console import Console, Server, at_once, entry_number, join_db

WATCHERS = [f"watcher-{number}" for number in range(100)]
INCIDENTS_EACH = 100
ROUNDS = 100


def join_and_move_on(name):
    join_db(name).close()
    return Console(name)


def open_incidents(number):
    """Each watcher stays on all of these, and their console ends up on the last."""
    for count in range(INCIDENTS_EACH):
        watchers[number].ask(f"open outage-{number}-{count} Down")


def time_round():
    start = time.monotonic()
    finding = entry_number(ann.ask("finding Disk is full"))
    retraction = entry_number(ann.ask(f"retract #{finding} wrong host"))
    for watcher in watchers:
        line = watcher.lines.readline()
        assert line.startswith(f"* db #{retraction} "), line
    return time.monotonic() - start


def best_time():
    """The quickest round is the one that the machine's other work has disturbed least."""
    return min(time_round() for _ in range(ROUNDS))


with Server(["ann"] + WATCHERS, "256M"):
    ann = Console("ann")
    ann.ask("open db Down")
    watchers = [join_and_move_on(name) for name in WATCHERS]
    alone = best_time()

    at_once(open_incidents, range(len(watchers)))
    crowded = best_time()

    print(f"alone: {alone * 1000:.1f} ms, among others: {crowded * 1000:.1f} ms")
    assert crowded < 3 * alone
