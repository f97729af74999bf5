#!/usr/bin/env python3
"""Checks that a machine that vanishes is dropped. It takes over three minutes, and needs Linux.

    stet build && PROGRAM=tmp/main PORT=7400 slow/vanish.py
"""
import ctypes
import os
import socket
import struct
import subprocess
import time

PORT = int(os.environ["PORT"])
SO_ATTACH_FILTER = 26
BPF_RETURN = 6


def connect(*commands):
    client = socket.create_connection(("127.0.0.1", PORT), timeout=240)
    lines = client.makefile("r")
    for command in commands:
        client.sendall(command.encode() + b"\n")
        assert not lines.readline().startswith("error")
    return client, lines


def vanish(client):
    """Has this one socket drop every packet, so that it answers nothing and never closes."""
    program = ctypes.create_string_buffer(struct.pack("HBBI", BPF_RETURN, 0, 0, 0))
    description = struct.pack("HP", 1, ctypes.addressof(program))
    client.setsockopt(socket.SOL_SOCKET, SO_ATTACH_FILTER, description)


def check():
    idle, _ = connect("register {}")
    told_at_once, _ = connect("register {}", "watch n=1..1")
    told_late, _ = connect("register {}", "watch n=2..2")
    silent, _ = connect("register {}")
    watcher, notices = connect("watch where n = null")
    assert [notices.readline().split()[0] for _ in range(5)] == ["appeared"] * 4 + ["synced"]
    time.sleep(1)

    for client in [idle, told_at_once, told_late]:
        vanish(client)
    started = time.monotonic()
    first, _ = connect('register {"n":1}')
    time.sleep(90)
    second, _ = connect('register {"n":2}')

    gone = set()
    for _ in range(3):
        gone.add(notice := notices.readline().strip())
        elapsed = time.monotonic() - started
        print(f"{notice}: {elapsed:.0f} s", flush=True)
        assert 95 <= elapsed <= 205
    assert gone == {f"disappeared 3 {number}" for number in [1, 2, 3]}

    watcher.sendall(b"list\n")
    assert notices.readline().startswith("registration 4 "), "a silent service has to stay"


command = [os.environ["PROGRAM"], "--listen", f"127.0.0.1:{PORT}"]
with subprocess.Popen(command, stdout=subprocess.PIPE) as process:
    try:
        assert process.stdout.readline().startswith(b"listening on ")
        check()
    finally:
        process.kill()
