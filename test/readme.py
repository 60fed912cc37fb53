#!/usr/bin/env python3
"""Types README.md's examples in turn, on an empty data folder, and checks each line that they show.

An example is a block that begins with ```text and the name of the person whose console it shows.
"""
import re

from console import TOP, Console, Server

NAMES = ["ann", "bob"]
PRINTED = ("  ", "ok ", "error ", "* ", "> ")


def without_time(line):
    return re.sub(r"\d{4}-\d\d-\d\dT\d\d:\d\d:\d\dZ", "TIME", line)


examples = re.findall(r"^```text (\w+)\n(.*?)^```$", (TOP / "README.md").read_text(), re.M | re.S)
assert examples, "README.md has no examples"

with Server(NAMES, "64M"):
    consoles = {name: Console(name) for name in NAMES}
    for name, example in examples:
        for shown in example.splitlines():
            if shown.startswith(PRINTED):
                line = consoles[name].lines.readline().rstrip("\n")
                assert without_time(line) == without_time(shown), f"{name} got {line}, not {shown}"
            else:
                consoles[name].socket.sendall(f"{shown}\n".encode())
