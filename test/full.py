#!/usr/bin/env python3
"""Fills the built server's memory, and checks what a refused change is told."""
import shutil
from concurrent.futures import ThreadPoolExecutor

from console import SERVER_FULL, Console, start_server

WRITERS = 8
MAX_ITEMS = 5000
LONG_NAME = "b" * 32
NAMES = ["ann", LONG_NAME]


def open_until_full(console, prefix, title):
    count = 0
    while console.ask(f"open {prefix}-{count} {title}", ("ok", SERVER_FULL))[-1] != SERVER_FULL:
        count += 1


def fill_memory():
    console = Console("ann")
    open_until_full(console, "long", "x" * 1000)
    open_until_full(console, "short", "x")
    console.close()


def restart(memory):
    global server
    server.kill()
    server.wait()
    server = start_server(NAMES, memory)


def join_db(name):
    console = Console(name)
    console.ask("join db")
    return console


def check_refused_retraction():
    ann = Console("ann")
    ann.ask("open db Orders database is down")
    ann.ask("finding Disk is full on db-1")
    fill_memory()
    assert ann.ask("retract 2 wrong host", "error") == [SERVER_FULL]
    assert ann.ask("findings")[0] == "  #2 finding, by ann: Disk is full on db-1"

    restart("256M")
    join_db("ann").ask("retract 2 wrong host")


def remove_share(writer):
    """Returns the fixes that this console was told it had removed."""
    console, removed = join_db(LONG_NAME), []
    for fix in range(3 + writer, MAX_ITEMS, 10 * WRITERS):
        if console.ask(f"remove {fix} {'x' * 1000}", ("ok", SERVER_FULL))[-1] != SERVER_FULL:
            removed.append(f"#{fix}")
    console.close()
    return removed


def removed_fixes():
    left = {line.split()[0] for line in join_db("ann").ask("status")}
    return {f"#{fix}" for fix in range(3, 3 + MAX_ITEMS)} - left


def check_large_incident():
    """Here there isn't always the memory to work a change out, let alone to keep it."""
    ann = Console("ann")
    ann.ask("open db Down")
    owner = join_db(LONG_NAME)
    ann.close()
    for _ in range(MAX_ITEMS):
        owner.ask("fix x")
    fill_memory()

    ann = join_db("ann")
    ann.ask("ack " + ann.ask("brief")[-1].split()[-1], ("ok", SERVER_FULL))
    with ThreadPoolExecutor(WRITERS) as pool:
        confirmed = set(sum(pool.map(remove_share, range(WRITERS)), []))
    assert len(confirmed) < MAX_ITEMS // 20, "most of them should have been refused"
    assert removed_fixes() == confirmed

    restart("256M")
    assert removed_fixes() == confirmed


for check in [check_refused_retraction, check_large_incident]:
    server = start_server(NAMES, "64M")
    try:
        check()
    finally:
        server.kill()
        server.wait()
    shutil.rmtree("data")
