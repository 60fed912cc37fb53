#!/usr/bin/env python3
"""Fills the memory while a console on another incident has stopped reading, with 4,000 retractions
to hear of. Once it reads again, it has to get each of them once and in order.

The server closes a console whose output is stuck for a minute, so this needs a machine that isn't
busy. Run `stet build` first.
"""
import sys
from pathlib import Path

sys.path.insert(0, str(Path(__file__).resolve().parent.parent / "test"))

from console import LONGEST, Console, Server, entry_number, fill_memory, join_db, report

FINDINGS = 4000

with Server(["ann", "bob", "cy"], "64M"):
    ann = Console("ann")
    ann.ask("open db Down")
    bob = join_db("bob")
    bob.ask("open cdn Slow")

    findings = [entry_number(ann.ask(f"finding {LONGEST}")) for _ in range(FINDINGS)]
    report("recording")
    retractions = [entry_number(ann.ask(f"retract {finding} {LONGEST}")) for finding in findings]
    assert retractions == list(range(4003, 8003))
    fill_memory("cy")
    report("retracting, and filling the memory")

    for finding, retraction in zip(findings, retractions):
        line = bob.lines.readline()
        assert line.startswith(f"* db #{retraction} "), line[:80]
        assert line.endswith(f" ann RETRACTED finding #{finding} ({LONGEST}): {LONGEST}\n")

    status = bob.ask("status")
    assert status[0] == "  cdn (open): Slow" and status[-1] == "ok status as of #1"
    report("catching up")
