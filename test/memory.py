#!/usr/bin/env python3
"""Fills the built server's memory, and checks that every reply still arrives whole.

At its limit, the server ends a console that holds more than about a seventieth of it. So this fails
for any reply that's built in memory, if it grows with the incidents, their items or the record.
"""
from console import (
    LONGEST, MAX_ITEMS, Console, Server, at_once, entry_number, join_db, open_db, share,
)

WRITERS = 16


def record_two_items(ann, _):
    """One is a finding that's then retracted, and the other stays open."""
    ann.ask(f"fix {LONGEST}")
    finding = entry_number(ann.ask(f"finding {LONGEST}"))
    ann.ask(f"retract {finding} {LONGEST}")


def open_share(writer):
    """Returns the names of the incidents that this console opened."""
    with Console("ann") as ann:
        return ann.open_until_full(f"outage-{writer}")


def listed(reply):
    return [line.split()[0] for line in reply if line.startswith("  ")]


def check_replies(incidents):
    bob = Console("bob")
    assert listed(bob.welcome) == incidents
    assert listed(bob.ask("incidents")) == incidents

    # Each of these has a line for each of that many items or entries.
    for command, count in [
        ("join db", MAX_ITEMS),
        ("status", MAX_ITEMS // 2),
        ("findings", MAX_ITEMS // 2),
        ("brief", 25),
        ("log", 100),
    ]:
        reply = bob.ask(command)
        assert sum(line.startswith("  #") for line in reply) == count, command
    bob.close()


with Server(["ann", "bob"], "96M") as server:
    open_db("ann")
    join_db("bob").close()
    share("ann", range(MAX_ITEMS // 2), record_two_items, WRITERS)
    incidents = sorted(sum(at_once(open_share, range(WRITERS)), ["db"]))
    assert len(incidents) > 10_000, len(incidents)
    check_replies(incidents)

    server.restart()
    check_replies(incidents)
