#!/usr/bin/env python3
"""Fills the built server's memory while a newcomer is at the last step of the largest read-back.

Whatever he types has to be answered, on a console that was there already and on a new one.
The actions are the newcomer's own. With the argument `accepted`, they're the outgoing person's, and
he has accepted them all.
"""
import sys
from concurrent.futures import ThreadPoolExecutor

from console import SERVER_FULL, Console, start_server

IS_ACCEPTED = sys.argv[1:] == ["accepted"]
MAX_ITEMS = 5000
WRITERS = 8
ANN, BOB, CY = NAMES = [name * 32 for name in "abc"]
OWNER, ROLE, FATE = (ANN, "commander", "going to") if IS_ACCEPTED else (BOB, "ops", "staying with")


def join_db(name):
    console = Console(name)
    console.ask("join db")
    return console


def tell(name, command):
    console = join_db(name)
    console.ask(command)
    console.close()


def record_share(writer):
    """Returns the number and the text of each of this console's actions."""
    owner, recorded = join_db(OWNER), []
    for host in range(1 + writer, 1 + MAX_ITEMS, WRITERS):
        reply = owner.ask(f"action {OWNER} Restart host {host}")[-1]
        recorded.append((int(reply.split()[1][1:]), f"Restart host {host}"))
    owner.close()
    return recorded


def accept_all():
    bob = join_db(BOB)
    while "ack" in (words := bob.read_prompt()[-1].split()):
        bob.ask(f"ack {words[-1]}")
    for number, _ in actions:
        bob.ask(f"accept {number}")
    bob.close()


def fill_memory():
    cy, count = Console(CY), 0
    while cy.ask(f"open outage-{count} {'x' * 1000}", ("ok", SERVER_FULL))[-1] != SERVER_FULL:
        count += 1
    cy.close()


def resume():
    """Returns a new console of bob's, once it has been given the status and the whole prompt."""
    bob = Console(BOB)
    assert bob.ask("join db")[-1 - MAX_ITEMS :] == [
        *(f"  #{number} open action, owner {OWNER}: {text}" for number, text in actions),
        "ok joined db",
    ]
    assert bob.read_prompt() == prompt
    return bob


server = start_server(NAMES, "64M")
try:
    opener = Console(ANN)
    opener.ask("open db Orders database is down")
    opener.close()
    join_db(BOB).close()
    tell(ANN, "take ops")
    with ThreadPoolExecutor(WRITERS) as pool:
        actions = sorted(sum(pool.map(record_share, range(WRITERS)), []))
    tell(ANN, f"handover {ROLE} {BOB}")
    if IS_ACCEPTED:
        accept_all()

    prompt = [
        f"> read-back of {ROLE} from {ANN}",
        *(f"> #{number} open action, {FATE} {BOB}: {text}" for number, text in actions),
        f"> nothing else is open: confirm {ROLE}, or cancel {ROLE}",
    ]
    waiting = resume()
    fill_memory()
    waiting.try_every_command(prompt)
    resume().try_every_command(prompt)
finally:
    server.kill()
