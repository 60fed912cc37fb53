#!/usr/bin/env python3
"""Runs the built server at its largest sizes, with many consoles, and kills it in a handover."""
import time
from concurrent.futures import ThreadPoolExecutor

from console import Console, start_server

MAX_ITEMS = 5000
WRITERS = 8
ANN, BOB, CY = (name * 32 for name in "abc")
WATCHERS = [f"watcher-{number}" for number in range(100)]
NAMES = [ANN, BOB, CY] + WATCHERS


def report(step):
    global since
    print(f"{step}: {time.monotonic() - since:.1f} s", flush=True)
    since = time.monotonic()


def record_share(writer):
    """Records one console's share of the items, and returns the ids of the actions among them."""
    ann, actions = Console(ANN), []
    ann.ask("join db")
    for number in range(writer, MAX_ITEMS - 2, WRITERS):
        kind = f"action {ANN}" if number % 25 == 0 else "finding"
        item = ann.ask(f"{kind} {'x' * 1000}")[-1].split()[1]
        if kind != "finding":
            actions.append(item)
    ann.close()
    return actions


def fill_incident():
    """Returns the ids of ann's actions. The other items are findings, and one fix."""
    ann = Console(ANN)
    ann.ask("open db " + "t" * 1000)
    for name in [BOB, CY]:
        other = Console(name)
        other.ask("join db")
        other.close()

    ann.ask("finding to be retracted")
    ann.close()
    with ThreadPoolExecutor(WRITERS) as pool:
        actions = sum(pool.map(record_share, range(WRITERS)), [])

    ann = Console(ANN)
    ann.ask("join db")
    ann.ask("fix " + "x" * 1000)
    ann.ask("finding one too many", "error too_many_items")
    assert len(ann.ask("findings")) == MAX_ITEMS - len(actions)
    return ann, actions


def retract_with_watchers(ann):
    watchers = [Console(name) for name in WATCHERS]
    for watcher in watchers:
        watcher.ask("join db")
    ann.ask("retract 4 " + "r" * 1000)
    for watcher in watchers:
        watcher.read_through(lambda line: "RETRACTED finding #4 " in line)

    # They all ask for the longest reply before any of them reads it.
    for watcher in watchers:
        watcher.socket.sendall(b"findings\n")
    with ThreadPoolExecutor(len(watchers)) as pool:
        time.sleep(1)
        endings = pool.map(lambda watcher: watcher.read_reply()[-1], watchers)
        assert set(endings) == {"ok 4,799 findings"}
    for watcher in watchers:
        watcher.close()


def read_briefing(bob):
    shown = 0
    while "ack" in (prompt := bob.read_prompt())[-1].split():
        shown += sum(line.startswith("> #") for line in prompt)
        bob.ask("ack " + prompt[-1].split()[-1])
    assert shown == MAX_ITEMS, shown


def owned_by(name, status):
    return sum(f", owner {name}:" in line for line in status)


since = time.monotonic()
server = start_server(NAMES, "256M")
try:
    ann, actions = fill_incident()
    report("recording the items")
    retract_with_watchers(ann)
    report("serving 100 consoles")

    ann.ask(f"handover commander {BOB}")
    ann.close()
    bob = Console(BOB)
    bob.ask("join db")
    read_briefing(bob)
    for item in actions:
        bob.ask(f"accept {item}")
    report("the read-back")

    server.kill()
    server.wait()
    server = start_server(NAMES, "256M")
    report("restarting")

    bob = Console(BOB)
    assert owned_by(ANN, bob.ask("join db")) == len(actions) + 1
    fix = bob.read_prompt()[1].split()[1]
    bob.ask(f"reassign {fix} {CY}")
    bob.ask("confirm commander")
    status = bob.ask("status")
    assert [owned_by(name, status) for name in [ANN, BOB, CY]] == [0, len(actions), 1]

    bob.ask("close", "error fixes_remain")
    bob.ask(f"adopt {fix} " + "n" * 1000)
    bob.ask("close")
    assert len(bob.ask("log")) == 101

    server.terminate()
    assert server.wait(20) == 0, "the server didn't stop cleanly"
finally:
    server.kill()
