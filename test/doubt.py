#!/usr/bin/env python3
"""Puts a whole incident's work in doubt at once, and reads it all back with the memory full.

Each item rests on one finding, or on as many as the argument says.
"""
import sys
import time
from concurrent.futures import ThreadPoolExecutor

from console import SERVER_FULL, Console, start_server

LINKS = int(sys.argv[1]) if len(sys.argv) > 1 else 1
WORK = 5000 - LINKS
WRITERS = 8
ANN, BOB, CY = NAMES = [name * 32 for name in "abc"]
LONGEST = "x" * 1000


def report(step):
    global since
    print(f"{step}: {time.monotonic() - since:.2f} s", flush=True)
    since = time.monotonic()


def join_db(name):
    console = Console(name)
    console.ask("join db")
    return console


def number(reply):
    return reply[-1].split()[1]


def record_share(writer):
    ann, fixes = join_db(ANN), []
    for _ in range(writer, WORK, WRITERS):
        fixes.append(number(ann.ask(f"fix {LONGEST}")))
        for finding in findings:
            ann.ask(f"link {fixes[-1]} {finding}")
    ann.close()
    return fixes


def retract_all():
    ann = join_db(ANN)
    ann.ask(f"link {fixes[0]} {findings[0]}", "error already_linked")
    for finding in findings:
        entry = ann.ask(f"retract {finding} {LONGEST}")[-1]
        assert f"putting {', '.join(fixes[:10])} and {WORK - 10} more in doubt: " in entry
    ann.ask(f"handover commander {BOB}")
    ann.close()


def fill_memory():
    cy, count = Console(CY), 0
    while cy.ask(f"open outage-{count} {LONGEST}", ("ok", SERVER_FULL))[-1] != SERVER_FULL:
        count += 1
    cy.close()


def expect_all_in_doubt(lines):
    links = ", ".join(f"{finding} RETRACTED" for finding in findings)
    ending = f" temporary fix IN DOUBT, owner {ANN} (rests on {links}): {LONGEST}"
    assert [line[2:].split()[0] for line in lines if line.endswith(ending)] == fixes


def check_listings():
    ann = Console(ANN)
    assert f"you own {WORK:,} items, {WORK} in doubt" in ann.welcome[1]
    for command in ["join db", "status", "brief"]:
        expect_all_in_doubt(ann.ask(command))
    ann.close()

    bob = join_db(BOB)
    prompt = bob.read_prompt()
    expect_all_in_doubt(prompt)
    bob.try_every_command(prompt)
    bob.close()


since = time.monotonic()
server = start_server(NAMES, "64M")
try:
    opener = Console(ANN)
    opener.ask("open db Down")
    join_db(BOB).close()
    findings = [number(opener.ask(f"finding {LONGEST}")) for _ in range(LINKS)]
    opener.close()
    with ThreadPoolExecutor(WRITERS) as pool:
        fixes = sorted(sum(pool.map(record_share, range(WRITERS)), []), key=lambda id: int(id[1:]))
    report("recording and linking")
    retract_all()
    report("retracting")
    fill_memory()
    report("filling the memory")
    check_listings()
    report("listing")

    server.kill()
    server.wait()
    server = start_server(NAMES, "64M")
    report("restarting")
    check_listings()
finally:
    server.kill()
