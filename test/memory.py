#!/usr/bin/env python3
"""Fills the built server's memory, and checks that every reply still arrives whole.

At its limit, the server ends a console that holds more than about a seventieth of it. So this fails
for any reply that's built in memory, if it grows with the incidents, their items or the record.
"""
from concurrent.futures import ThreadPoolExecutor

from console import SERVER_FULL, Console, start_server

MAX_ITEMS = 5000
WRITERS = 16
NAMES = ["ann", "bob"]
LONGEST = "x" * 1000


def on_each_writer(work):
    with ThreadPoolExecutor(WRITERS) as pool:
        return list(pool.map(work, range(WRITERS)))


def record_share(writer):
    """Half of the items are findings that are then retracted, and the rest stay open."""
    ann = writers[writer]
    ann.ask("join db")
    for _ in range(writer, MAX_ITEMS // 2, WRITERS):
        ann.ask(f"fix {LONGEST}")
        finding = ann.ask(f"finding {LONGEST}")[-1].split()[1]
        ann.ask(f"retract {finding} {LONGEST}")


def open_until_full(writer):
    """Returns the names of the incidents that this console opened."""
    ann, opened = writers[writer], []
    while True:
        name = f"outage-{writer}-{len(opened)}"
        ending = ann.ask(f"open {name} {LONGEST}", ("ok", SERVER_FULL))[-1]
        if not ending.startswith("ok"):
            ann.close()
            return opened
        opened.append(name)


def listed(reply):
    return [line.split()[0] for line in reply if line.startswith("  ")]


def check_replies(incidents):
    bob = Console("bob")
    assert listed(bob.welcome) == incidents
    assert listed(bob.ask("incidents")) == incidents

    # Each of these has a line for each of that many items or entries.
    for command, count in [
        ("join db", MAX_ITEMS),
        ("status", MAX_ITEMS // 2),
        ("findings", MAX_ITEMS // 2),
        ("brief", 25),
        ("log", 100),
    ]:
        reply = bob.ask(command)
        assert sum(line.startswith("  #") for line in reply) == count, command
    bob.close()


server = start_server(NAMES, "96M")
try:
    for name, command in [("ann", "open db Down"), ("bob", "join db")]:
        console = Console(name)
        console.ask(command)
        console.close()

    writers = [Console("ann") for _ in range(WRITERS)]
    on_each_writer(record_share)
    incidents = sorted(sum(on_each_writer(open_until_full), ["db"]))
    assert len(incidents) > 10_000, len(incidents)
    check_replies(incidents)

    server.kill()
    server.wait()
    server = start_server(NAMES, "96M")
    check_replies(incidents)
finally:
    server.kill()
