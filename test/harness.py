"""What the scripts here share: the built server, and clients of it."""
import contextlib
import json
import os
import resource
import socket
import subprocess
import time

PORT = int(os.environ["PORT"])

# This takes milliseconds to rule out one of `largest_services`.
COSTLY_QUERY = "where " + " or ".join([f"text not like '%{'a' * 200}'"] * 4)


class Client:
    def __init__(self, timeout=60):
        self.socket = socket.create_connection(("127.0.0.1", PORT), timeout)
        self.file = self.socket.makefile("r")

    def send(self, *lines):
        self.socket.sendall("".join(line + "\n" for line in lines).encode())

    def line(self):
        line = self.file.readline()
        assert line, "the server closed the connection"
        return line.rstrip("\n")

    def ask(self, *lines):
        self.send(*lines)
        return [self.line() for _ in lines]

    def until(self, prefix):
        """Returns the lines before the first that has this prefix."""
        lines = []
        while not (line := self.line()).startswith(prefix):
            lines.append(line)
        return lines

    def watch(self, query):
        """Returns the notices about what's already there."""
        assert self.ask("watch " + query)[0].startswith("watching ")
        return self.until("synced ")

    def address(self):
        return "%s:%d" % self.socket.getsockname()

    def close(self):
        self.file.close()
        self.socket.close()


@contextlib.contextmanager
def server():
    command = [os.environ["PROGRAM"], "--listen", f"127.0.0.1:{PORT}"]
    with subprocess.Popen(command, stdout=subprocess.PIPE) as process:
        try:
            assert process.stdout.readline().startswith(b"listening on ")
            yield
            process.terminate()
            assert process.wait(10) == 0
        finally:
            process.kill()


@contextlib.contextmanager
def registered(lines):
    """Sends these `register`s on as few connections as the quota allows, and gives those.

    A registration goes with its connection, so they're held open until the block ends.
    """
    clients = []
    for start in range(0, len(lines), 256):
        clients.append(Client())
        replies = clients[-1].ask(*lines[start : start + 256])
        assert not any(reply.startswith("error") for reply in replies), replies
    yield clients
    for client in clients:
        client.close()


def largest_registration(number):
    """Returns a `register` with the most attributes and bytes. Its `n` is `number`."""
    attributes = {"n": number} | {f"a{i}": i for i in range(62)} | {"text": ""}
    size = len("register " + json.dumps(attributes))
    return "register " + json.dumps(attributes | {"text": "a" * (4096 - size)})


def largest_services(count):
    """Keeps this many of the largest registrations for a block. Their `n`s count from 0."""
    return registered([largest_registration(n) for n in range(count)])


def numbers(notices, kind):
    assert all(notice.startswith(kind + " ") for notice in notices)
    return sorted(int(notice.split(" ", 3)[2]) for notice in notices)


def allow_many_connections():
    hard_limit = resource.getrlimit(resource.RLIMIT_NOFILE)[1]
    resource.setrlimit(resource.RLIMIT_NOFILE, (min(hard_limit, 8192), hard_limit))


def run(*checks):
    """Gives each check a new server."""
    for check in checks:
        started = time.monotonic()
        with server():
            check()
        print(f"{check.__name__}: {time.monotonic() - started:.1f} s", flush=True)
