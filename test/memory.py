#!/usr/bin/env python3
"""Fills the built server's memory with incidents, and checks that responders can still get in."""
from concurrent.futures import ThreadPoolExecutor

from console import Console, start_server

WRITERS = 16
NAMES = ["ann", "bob"]


def open_until_full(writer):
    """Returns the names of the incidents that this console opened."""
    ann, opened = writers[writer], []
    while True:
        name = f"outage-{writer}-{len(opened)}"
        ending = ann.ask(f"open {name} {'t' * 1000}", ("ok", "error not_saved"))[-1]
        if not ending.startswith("ok"):
            ann.close()
            return opened
        opened.append(name)


def listed(reply):
    return [line.split()[0] for line in reply if line.startswith("  ")]


server = start_server(NAMES, "64M")
try:
    writers = [Console("ann") for _ in range(WRITERS)]
    with ThreadPoolExecutor(WRITERS) as pool:
        incidents = sorted(sum(pool.map(open_until_full, range(WRITERS)), []))
    assert len(incidents) > 10_000, len(incidents)

    bob = Console("bob")
    assert listed(bob.welcome) == incidents
    assert listed(bob.ask("incidents")) == incidents
finally:
    server.kill()
