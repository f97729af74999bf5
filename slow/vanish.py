#!/usr/bin/env python3
"""Checks that a machine that vanishes is disconnected.

It takes over three minutes, and needs Linux:

    stet build && PROGRAM=tmp/main PORT=7400 slow/vanish.py
"""
import ctypes
import pathlib
import socket
import struct
import sys
import time

sys.path.insert(0, str(pathlib.Path(__file__).resolve().parent.parent / "test"))
from harness import Client, run

SO_ATTACH_FILTER = 26
BPF_RETURN = 6


def connect(*commands):
    client = Client(timeout=240)
    for command in commands:
        assert not client.ask(command)[0].startswith("error")
    return client


def vanish(client):
    """Has this one socket discard every packet, so that it answers nothing and never closes."""
    program = ctypes.create_string_buffer(struct.pack("HBBI", BPF_RETURN, 0, 0, 0))
    description = struct.pack("HP", 1, ctypes.addressof(program))
    client.socket.setsockopt(socket.SOL_SOCKET, SO_ATTACH_FILTER, description)


def a_vanished_service_disappears_and_a_silent_one_stays():
    idle = connect("register {}")
    told_at_once = connect("register {}", "watch n=1..1")
    told_late = connect("register {}", "watch n=2..2")
    silent = connect("register {}")
    watcher = connect("watch where n = null")
    assert [watcher.line().split()[0] for _ in range(5)] == ["appeared"] * 4 + ["synced"]
    time.sleep(1)

    for client in [idle, told_at_once, told_late]:
        vanish(client)
    started = time.monotonic()
    first = connect('register {"n":1}')
    time.sleep(90)
    second = connect('register {"n":2}')

    gone = set()
    for _ in range(3):
        gone.add(notice := watcher.line())
        elapsed = time.monotonic() - started
        print(f"{notice}: {elapsed:.0f} s", flush=True)
        assert 95 <= elapsed <= 205
    assert gone == {f"disappeared 3 {number}" for number in [1, 2, 3]}

    assert watcher.ask("list")[0].startswith("registration 4 "), "a silent service has to stay"


run(a_vanished_service_disappears_and_a_silent_one_stays)
