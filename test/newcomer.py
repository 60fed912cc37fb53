#!/usr/bin/env python3
"""Fills the built server's memory while a newcomer is at the last step of the largest read-back.

Whatever he types has to be answered, on a console that was there already and on a new one.
The actions are the newcomer's own. With the argument `accepted`, they're the outgoing person's, and
he has accepted them all.
"""
import sys

from console import (
    LONGEST_NAMES, MAX_ITEMS, Console, Server, entry_number, fill_memory, join_db, open_db, share,
    tell,
)

IS_ACCEPTED = sys.argv[1:] == ["accepted"]
ANN, BOB, CY = LONGEST_NAMES
OWNER, ROLE, FATE = (ANN, "commander", "going to") if IS_ACCEPTED else (BOB, "ops", "staying with")


def record_action(owner, host):
    """Returns its number and its text."""
    text = f"Restart host {host}"
    return entry_number(owner.ask(f"action {OWNER} {text}")), text


def accept_all():
    with join_db(BOB) as bob:
        bob.read_briefing()
        for number, _ in actions:
            bob.ask(f"accept {number}")


def resume():
    """Returns a new console of bob's, once it has been given the status and the whole prompt."""
    bob = Console(BOB)
    assert bob.ask("join db")[-1 - MAX_ITEMS :] == [
        *(f"  #{number} open action, owner {OWNER}: {text}" for number, text in actions),
        "ok joined db",
    ]
    assert bob.read_prompt() == prompt
    return bob


with Server(LONGEST_NAMES, "64M"):
    open_db(ANN, "Orders database is down")
    join_db(BOB).close()
    tell(ANN, "take ops")
    actions = sorted(share(OWNER, range(1, 1 + MAX_ITEMS), record_action))
    tell(ANN, f"handover {ROLE} {BOB}")
    if IS_ACCEPTED:
        accept_all()

    prompt = [
        f"> read-back of {ROLE} from {ANN}",
        *(f"> #{number} open action, {FATE} {BOB}: {text}" for number, text in actions),
        f"> nothing else is open: confirm {ROLE}, or cancel {ROLE}",
    ]
    waiting = resume()
    fill_memory(CY)
    waiting.try_every_command(prompt)
    resume().try_every_command(prompt)
