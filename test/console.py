"""Helpers for the scripts that run the built server.

The test runner sets PROGRAM and PORT, and starts each script in an empty folder.
"""
import os
import socket
import subprocess

PORT = int(os.environ["PORT"])
SERVER_FULL = (
    "error server_full: nothing changed; whoever runs the server must give it more memory or disk"
)


def token(name):
    return f"{name}-0123456789abcdef"


def start_server(names, memory):
    tokens = ",".join(f"{name}:{token(name)}" for name in names)
    server = subprocess.Popen(
        [os.environ["PROGRAM"], "--listen", f"127.0.0.1:{PORT}"],
        env={**os.environ, "TOKENS": tokens, "DATA": "data", "STET_MEMORY": memory},
        stdout=subprocess.PIPE,
    )
    assert server.stdout.readline().startswith(b"listening"), "the server didn't start"
    return server


class Console:
    def __init__(self, name):
        self.socket = socket.create_connection(("127.0.0.1", PORT), timeout=60)
        self.lines = self.socket.makefile("r", encoding="utf-8")
        self.welcome = self.ask(f"login {token(name)}")

    def read_through(self, is_last):
        lines = []
        while not lines or not is_last(lines[-1]):
            line = self.lines.readline()
            assert line, "the server closed the connection"
            lines.append(line.rstrip("\n"))
        return lines

    def read_reply(self):
        return self.read_through(lambda line: line.startswith(("ok ", "error ")))

    def ask(self, command, expected="ok"):
        self.socket.sendall(f"{command}\n".encode())
        reply = self.read_reply()
        assert reply[-1].startswith(expected), f"{command[:40]}: {reply[-1][:200]}"
        return reply

    def read_prompt(self):
        """Returns a read-back's prompt, whose last line says what to type."""
        return self.read_through(
            lambda line: line.startswith("> ") and not line.startswith(("> #", "> read-back"))
        )

    def try_every_command(self, prompt):
        """Types each command that help lists, in a read-back of db, and leaves that as it was.

        Each has to be answered, and if the prompt is repeated, it has to be whole.
        """
        arguments = {"INCIDENT": "db", "N": "1", "FINDING": "1", "[AFTER]": "0"}
        for line in self.ask("help")[:-2]:  # The last of them is quit.
            command, *usage = line.strip().split("  ")[0].split()
            words = [command] + [arguments.get(word, "x") for word in usage]
            self.ask(" ".join(words), ("ok", "error"))
            assert self.ask("x", "error unknown_command")[:-1] in ([], prompt), command

    def close(self):
        self.lines.close()
        self.socket.close()
