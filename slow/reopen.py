#!/usr/bin/env python3
"""Ends and reopens a whole incident's work, and hands it all over in doubt. Then it reads that
entry with the memory full.

Every item has five links, and every name is the longest. The items' texts are short, so that it all
fits in the least memory that README.md allows. Run `stet build` first.
"""
import sys
from pathlib import Path

sys.path.insert(0, str(Path(__file__).resolve().parent.parent / "test"))

from console import (
    LONGEST, LONGEST_NAMES, MAX_ITEMS, Server, entry_number, fill_memory, join_db, open_db, report,
    share, tell,
)

LINKS = 5
WORK = MAX_ITEMS - LINKS
ANN, BOB, CY = LONGEST_NAMES


def ask_all(name, commands):
    """Returns the last line of each reply, without the news that came before it."""
    return share(name, commands, lambda console, command: console.ask(command)[-1])


def record_all(commands):
    """Returns the ids of the new items."""
    return sorted(share(ANN, commands, lambda ann, command: entry_number(ann.ask(command))))


def hand_over():
    """Returns the number of the confirm's entry."""
    tell(ANN, f"handover commander {BOB}")
    with join_db(BOB) as bob:
        bob.read_briefing()
        for fix in fixes:
            bob.ask(f"accept {fix}")
        reply = bob.ask("confirm commander")
    assert reply[-1].endswith(moves)
    return entry_number(reply)


def check_record():
    with join_db(ANN) as ann:
        assert ann.ask(f"log {confirm - 1}")[0].endswith(moves)


with Server(LONGEST_NAMES, "64M") as server:
    open_db(ANN)
    findings = record_all([f"finding {LONGEST}"] * LINKS)
    fixes = record_all(["fix x"] * WORK)
    ask_all(ANN, [f"link {fix} {finding}" for fix in fixes for finding in findings])
    report("recording and linking")

    ask_all(ANN, [f"remove {fix}" for fix in fixes])
    for reply in ask_all(ANN, [f"retract {finding} {LONGEST}" for finding in findings]):
        assert "doubt" not in reply
    report("ending")
    for reply in ask_all(BOB, [f"reopen {fix} oops" for fix in fixes]):
        assert reply.endswith(f" (IN DOUBT) for {ANN} (oops): x")
    report("reopening")

    moves = ": " + ", ".join(f"#{fix} (IN DOUBT) to {BOB}" for fix in fixes)
    confirm = hand_over()
    report("handing over")
    fill_memory(CY)
    report("filling the memory")
    check_record()
    report("reading the record")

    server.restart()
    check_record()
