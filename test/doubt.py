#!/usr/bin/env python3
"""Puts a whole incident's work in doubt at once, and reads it all back with the memory full.

Each item rests on one finding, or on as many as the argument says.
"""
import sys

from console import (
    LONGEST, LONGEST_NAMES, MAX_ITEMS, Console, Server, entry_number, fill_memory, join_db, report,
    share,
)

LINKS = int(sys.argv[1]) if len(sys.argv) > 1 else 1
WORK = MAX_ITEMS - LINKS
ANN, BOB, CY = LONGEST_NAMES


def record_linked_fix(ann, _):
    fix = entry_number(ann.ask(f"fix {LONGEST}"))
    for finding in findings:
        ann.ask(f"link {fix} {finding}")
    return fix


def retract_all():
    named = ", ".join(f"#{fix}" for fix in fixes[:10])
    with join_db(ANN) as ann:
        ann.ask(f"link {fixes[0]} {findings[0]}", "error already_linked")
        for finding in findings:
            entry = ann.ask(f"retract {finding} {LONGEST}")[-1]
            assert f"putting {named} and {WORK - 10} more in doubt: " in entry
        ann.ask(f"handover commander {BOB}")


def expect_all_in_doubt(lines):
    links = ", ".join(f"#{finding} RETRACTED" for finding in findings)
    ending = f" temporary fix IN DOUBT, owner {ANN} (rests on {links}): {LONGEST}"
    listed = [line[2:].split()[0] for line in lines if line.endswith(ending)]
    assert listed == [f"#{fix}" for fix in fixes]


def check_listings():
    with Console(ANN) as ann:
        assert f"you own {WORK:,} items, {WORK} in doubt" in ann.welcome[1]
        for command in ["join db", "status", "brief"]:
            expect_all_in_doubt(ann.ask(command))

    with join_db(BOB) as bob:
        prompt = bob.read_prompt()
        expect_all_in_doubt(prompt)
        bob.try_every_command(prompt)


with Server(LONGEST_NAMES, "64M") as server:
    with Console(ANN) as opener:
        opener.ask("open db Down")
        join_db(BOB).close()
        findings = [entry_number(opener.ask(f"finding {LONGEST}")) for _ in range(LINKS)]
    fixes = sorted(share(ANN, range(WORK), record_linked_fix))
    report("recording and linking")
    retract_all()
    report("retracting")
    fill_memory(CY)
    report("filling the memory")
    check_listings()
    report("listing")

    server.restart()
    report("restarting")
    check_listings()
