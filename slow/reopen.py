#!/usr/bin/env python3
"""Ends and reopens a whole incident's work, and hands it all over in doubt. Then it reads that
entry with the memory full.

Every item has five links, and every name is the longest. The items' texts are short, so that it all
fits in the least memory that README.md allows. Run `stet build` first.
"""
import os
import sys
import tempfile
import time
from concurrent.futures import ThreadPoolExecutor
from pathlib import Path

TOP = Path(__file__).resolve().parent.parent
os.environ.setdefault("PROGRAM", str(TOP / "tmp/main"))
os.environ.setdefault("PORT", "7400")
sys.path.insert(0, str(TOP / "test"))

from console import SERVER_FULL, Console, start_server

LINKS = 5
WORK = 5000 - LINKS
WRITERS = 8
ANN, BOB, CY = NAMES = [name * 32 for name in "abc"]
LONGEST = "x" * 1000


def report(step):
    global since
    print(f"{step}: {time.monotonic() - since:.2f} s", flush=True)
    since = time.monotonic()


def join_db(name):
    console = Console(name)
    console.ask("join db")
    return console


def ask_all(name, commands):
    """Shares the commands among several consoles, and returns the last line of each reply."""

    def ask_share(writer):
        console = join_db(name)
        replies = [console.ask(command)[-1] for command in commands[writer::WRITERS]]
        console.close()
        return replies

    with ThreadPoolExecutor(WRITERS) as pool:
        return sum(pool.map(ask_share, range(WRITERS)), [])


def numbers(replies):
    return sorted(int(reply.split()[1][1:]) for reply in replies)


def hand_over():
    """Returns the number of the confirm's entry."""
    ask_all(ANN, [f"handover commander {BOB}"])
    bob = join_db(BOB)
    while "ack" in (words := bob.read_prompt()[-1].split()):
        bob.ask(f"ack {words[-1]}")
    for fix in fixes:
        bob.ask(f"accept {fix}")
    reply = bob.ask("confirm commander")[-1]
    assert reply.endswith(moves)
    bob.close()
    return numbers([reply])[0]


def fill_memory():
    cy, count = Console(CY), 0
    while cy.ask(f"open outage-{count} {LONGEST}", ("ok", SERVER_FULL))[-1] != SERVER_FULL:
        count += 1
    cy.close()


def check_record():
    ann = join_db(ANN)
    assert ann.ask(f"log {confirm - 1}")[0].endswith(moves)
    ann.close()


folder = tempfile.TemporaryDirectory()
os.chdir(folder.name)
since = time.monotonic()
server = start_server(NAMES, "64M")
try:
    opener = Console(ANN)
    opener.ask("open db Down")
    opener.close()
    findings = numbers(ask_all(ANN, [f"finding {LONGEST}"] * LINKS))
    fixes = numbers(ask_all(ANN, ["fix x"] * WORK))
    ask_all(ANN, [f"link {fix} {finding}" for fix in fixes for finding in findings])
    report("recording and linking")

    ask_all(ANN, [f"remove {fix}" for fix in fixes])
    for reply in ask_all(ANN, [f"retract {finding} {LONGEST}" for finding in findings]):
        assert "doubt" not in reply
    report("ending")
    for reply in ask_all(BOB, [f"reopen {fix} oops" for fix in fixes]):
        assert reply.endswith(f" (IN DOUBT) for {ANN} (oops): x")
    report("reopening")

    moves = ": " + ", ".join(f"#{fix} (IN DOUBT) to {BOB}" for fix in fixes)
    confirm = hand_over()
    report("handing over")
    fill_memory()
    report("filling the memory")
    check_record()
    report("reading the record")

    server.kill()
    server.wait()
    server = start_server(NAMES, "64M")
    check_record()
finally:
    server.kill()
