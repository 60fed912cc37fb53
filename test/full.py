#!/usr/bin/env python3
"""Fills the built server's memory, and checks what a refused change is told."""
from console import SERVER_FULL, Console, start_server


def open_until_full(console, prefix, title):
    count = 0
    while console.ask(f"open {prefix}-{count} {title}", ("ok", SERVER_FULL))[-1] != SERVER_FULL:
        count += 1


def fill_memory():
    console = Console("ann")
    open_until_full(console, "long", "x" * 1000)
    open_until_full(console, "short", "x")
    console.close()


server = start_server(["ann"], "64M")
try:
    ann = Console("ann")
    ann.ask("open db Orders database is down")
    ann.ask("finding Disk is full on db-1")
    fill_memory()
    assert ann.ask("retract 2 wrong host", "error") == [SERVER_FULL]
    assert ann.ask("findings")[0] == "  #2 finding, by ann: Disk is full on db-1"

    server.kill()
    server.wait()
    server = start_server(["ann"], "256M")
    ann = Console("ann")
    ann.ask("join db")
    ann.ask("retract 2 wrong host")
finally:
    server.kill()
