"""Helpers for the scripts that run the built server.

The test runner sets PROGRAM and PORT. To run a script by hand, run `stet build` first.
"""
import os
import socket
import subprocess
import tarfile
import tempfile
import time
from concurrent.futures import ThreadPoolExecutor
from pathlib import Path

TOP = Path(__file__).resolve().parent.parent
PROGRAM = os.path.abspath(os.environ.get("PROGRAM", TOP / "tmp/main"))
PORT = int(os.environ.get("PORT", 7400))

MAX_ITEMS = 5000
LONGEST = "x" * 1000
LONGEST_NAMES = [letter * 32 for letter in "abc"]
WRITERS = 8
SERVER_FULL = (
    "error server_full: nothing changed; whoever runs the server must give it more memory or disk"
)

last_report = time.monotonic()


def report(step):
    """Prints how long a step took."""
    global last_report
    print(f"{step}: {time.monotonic() - last_report:.2f} s", flush=True)
    last_report = time.monotonic()


def token(name):
    return f"{name}-0123456789abcdef"


class Server:
    """Runs the server for a `with` block, in a new folder that's empty or has an archive's data."""

    def __init__(self, names, memory, archive=None):
        self.tokens = ",".join(f"{name}:{token(name)}" for name in names)
        self.memory = memory
        self.folder = tempfile.TemporaryDirectory()
        if archive:
            with tarfile.open(archive) as files:
                files.extractall(self.folder.name)

    def __enter__(self):
        self.start()
        return self

    def __exit__(self, *_):
        self.kill()
        self.folder.cleanup()

    def start(self):
        self.process = subprocess.Popen(
            [PROGRAM, "--listen", f"127.0.0.1:{PORT}"],
            cwd=self.folder.name,
            env={**os.environ, "TOKENS": self.tokens, "DATA": "data", "STET_MEMORY": self.memory},
            stdout=subprocess.PIPE,
        )
        assert self.process.stdout.readline().startswith(b"listening"), "the server didn't start"

    def kill(self):
        self.process.kill()
        self.process.wait()

    def restart(self, memory=None):
        """Kills the server, and starts it again on the same data."""
        self.kill()
        self.memory = memory or self.memory
        self.start()


class Console:
    def __init__(self, name):
        self.socket = socket.create_connection(("127.0.0.1", PORT), timeout=60)
        self.lines = self.socket.makefile("r", encoding="utf-8")
        self.welcome = self.ask(f"login {token(name)}")

    def __enter__(self):
        return self

    def __exit__(self, *_):
        self.close()

    def read_through(self, is_last):
        lines = []
        while not lines or not is_last(lines[-1]):
            line = self.lines.readline()
            assert line, "the server closed the connection"
            lines.append(line.rstrip("\n"))
        return lines

    def read_reply(self):
        return self.read_through(lambda line: line.startswith(("ok ", "error ")))

    def ask(self, command, expected="ok"):
        self.socket.sendall(f"{command}\n".encode())
        reply = self.read_reply()
        assert reply[-1].startswith(expected), f"{command[:40]}: {reply[-1][:200]}"
        return reply

    def finds_room(self, command):
        """Makes a change, and returns false if it's refused because the server is full."""
        return self.ask(command, ("ok", SERVER_FULL))[-1] != SERVER_FULL

    def open_until_full(self, prefix, title=LONGEST):
        """Opens incidents until one is refused, and returns their names."""
        opened = []
        while True:
            name = f"{prefix}-{len(opened)}"
            if not self.finds_room(f"open {name} {title}"):
                return opened
            opened.append(name)

    def read_prompt(self):
        """Returns a read-back's prompt, whose last line says what to type."""
        return self.read_through(
            lambda line: line.startswith("> ") and not line.startswith(("> #", "> read-back"))
        )

    def read_briefing(self):
        """Acknowledges each page of a read-back's briefing, and returns how many items they had."""
        shown = 0
        while "ack" in (prompt := self.read_prompt())[-1].split():
            shown += sum(line.startswith("> #") for line in prompt)
            self.ask("ack " + prompt[-1].split()[-1])
        return shown

    def try_every_command(self, prompt):
        """Types each command that help lists, in a read-back of db, and leaves that as it was.

        Each has to be answered, and if the prompt is repeated, it has to be whole.
        """
        arguments = {"INCIDENT": "db", "N": "1", "FINDING": "1", "[AFTER]": "0"}
        for line in self.ask("help")[:-2]:  # The last of them is quit.
            command, *usage = line.strip().split("  ")[0].split()
            words = [command] + [arguments.get(word, "x") for word in usage]
            self.ask(" ".join(words), ("ok", "error"))
            assert self.ask("x", "error unknown_command")[:-1] in ([], prompt), command

    def close(self):
        self.lines.close()
        self.socket.close()


def entry_number(reply):
    """Returns the number of the entry that a reply confirms."""
    return int(reply[-1].split()[1].removeprefix("#"))


def open_db(name, title="Down"):
    with Console(name) as console:
        console.ask(f"open db {title}")


def join_db(name):
    console = Console(name)
    console.ask("join db")
    return console


def tell(name, command):
    """Types one command on db, on a console that's then closed."""
    with join_db(name) as console:
        console.ask(command)


def fill_memory(name):
    with Console(name) as console:
        console.open_until_full("outage")


def at_once(work, inputs):
    """Does the work for each input on a thread of its own, and returns the results in order."""
    with ThreadPoolExecutor(len(inputs)) as pool:
        return list(pool.map(work, inputs))


def share(name, jobs, work, writers=WRITERS):
    """Shares jobs among several of one person's consoles on db, which each call work(console, job).

    Returns the results, in no particular order.
    """

    def do_share(writer):
        with join_db(name) as console:
            return [work(console, job) for job in jobs[writer::writers]]

    return sum(at_once(do_share, range(writers)), [])
