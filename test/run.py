#!/usr/bin/env python3
"""Runs the built server at its largest sizes, with many consoles, and kills it in a handover."""
import time

from console import (
    LONGEST, LONGEST_NAMES, MAX_ITEMS, Console, Server, at_once, entry_number, join_db, open_db,
    report, share, tell,
)

ANN, BOB, CY = LONGEST_NAMES
WATCHERS = [f"watcher-{number}" for number in range(100)]


def record_item(ann, count):
    """Returns the item's id if it's an action, as one in 25 is."""
    is_action = count % 25 == 0
    item = entry_number(ann.ask(f"action {ANN} {LONGEST}" if is_action else f"finding {LONGEST}"))
    return item if is_action else None


def fill_incident():
    """Returns the ids of ann's actions. The other items are findings, and one fix."""
    open_db(ANN, LONGEST)
    for name in [BOB, CY]:
        join_db(name).close()

    tell(ANN, "finding to be retracted")
    actions = [item for item in share(ANN, range(MAX_ITEMS - 2), record_item) if item]

    ann = join_db(ANN)
    ann.ask(f"fix {LONGEST}")
    ann.ask("finding one too many", "error too_many_items")
    assert len(ann.ask("findings")) == MAX_ITEMS - len(actions)
    return ann, actions


def retract_with_watchers(ann):
    watchers = [Console(name) for name in WATCHERS]
    for watcher in watchers:
        watcher.ask("join db")
    ann.ask(f"retract 4 {LONGEST}")
    for watcher in watchers:
        watcher.read_through(lambda line: "RETRACTED finding #4 " in line)

    # They all ask for the longest reply before any of them reads it.
    for watcher in watchers:
        watcher.socket.sendall(b"findings\n")
    time.sleep(1)
    endings = at_once(lambda watcher: watcher.read_reply()[-1], watchers)
    assert set(endings) == {"ok 4,799 findings"}
    for watcher in watchers:
        watcher.close()


def owned_by(name, status):
    return sum(f", owner {name}:" in line for line in status)


with Server(LONGEST_NAMES + WATCHERS, "256M") as server:
    ann, actions = fill_incident()
    report("recording the items")
    retract_with_watchers(ann)
    report("serving 100 consoles")

    ann.ask(f"handover commander {BOB}")
    ann.close()
    bob = join_db(BOB)
    assert bob.read_briefing() == MAX_ITEMS
    for item in actions:
        bob.ask(f"accept {item}")
    report("the read-back")

    server.restart()
    report("restarting")

    bob = Console(BOB)
    assert owned_by(ANN, bob.ask("join db")) == len(actions) + 1
    fix = bob.read_prompt()[1].split()[1]
    bob.ask(f"reassign {fix} {CY}")
    bob.ask("confirm commander")
    status = bob.ask("status")
    assert [owned_by(name, status) for name in [ANN, BOB, CY]] == [0, len(actions), 1]

    bob.ask("close", "error fixes_remain")
    bob.ask(f"adopt {fix} {LONGEST}")
    bob.ask("close")
    assert len(bob.ask("log")) == 101

    server.process.terminate()
    assert server.process.wait(20) == 0, "the server didn't stop cleanly"
