#!/usr/bin/env python3
"""Tries the built server with real connections, and the ways in which they close and crash."""
import contextlib
import os
import socket
import subprocess
import sys
import time

from harness import COSTLY_QUERY, PORT, Client, largest_registration, largest_services, run

KEEPALIVE_TIMER = 2  # as /proc/net/tcp shows it


def a_listing_has_the_address_of_each_owner():
    first, second, operator = Client(), Client(), Client()
    second.ask('register {"n":1}')
    first.ask('register {"n":2}')
    second.watch("n=3..4")
    operator.send("list")
    assert operator.until("end") == [
        f'registration 1 {second.address()} {{"n":1}}',
        f'registration 2 {first.address()} {{"n":2}}',
        f"watcher 1 {second.address()} n=3..4",
    ]


def a_killed_service_disappears():
    watcher = Client()
    watcher.watch("")
    script = f"""import socket, time
s = socket.create_connection(("127.0.0.1", {PORT}))
s.sendall(b"register {{}}\\n")
time.sleep(60)"""
    with subprocess.Popen([sys.executable, "-c", script]) as service:
        try:
            assert watcher.line() == "appeared 1 1 {}"
        finally:
            service.kill()
    assert watcher.line() == "disappeared 1 1"
    assert watcher.ask("list") == [f"watcher 1 {watcher.address()}"]


def a_half_closed_client_is_answered_and_then_disconnected():
    client = Client()
    client.socket.sendall(b"register {}\nwatch\nregister {}")
    client.socket.shutdown(socket.SHUT_WR)
    assert client.file.read().splitlines() == [
        "registered 1",
        "watching 1",
        "appeared 1 1 {}",
        "synced 1",
        "error bad_command the last line has no newline",
    ]
    assert Client().ask("list") == ["end"]


def an_idle_connection_is_probed_by_keepalive():
    if sys.platform != "linux":
        return
    service = Client()
    service.ask("register {}")
    ports = [PORT, service.socket.getsockname()[1]]
    for _ in range(50):  # Another timer is shown until the reply has been acknowledged.
        with open("/proc/net/tcp") as table:
            rows = [line.split() for line in table][1:]
        [row] = [row for row in rows if [int(end[-4:], 16) for end in row[1:3]] == ports]
        timer, ticks = (int(part, 16) for part in row[5].split(":"))
        if timer == KEEPALIVE_TIMER:
            break
        time.sleep(0.1)
    assert timer == KEEPALIVE_TIMER and ticks / os.sysconf("SC_CLK_TCK") <= 20


def a_crash_is_noticed_when_both_directions_are_backed_up():
    watcher, stuck = Client(), Client()
    watcher.watch("")
    stuck.ask(largest_registration(0))
    assert watcher.line().startswith("appeared 1 1 ")
    stuck.socket.settimeout(1)
    with contextlib.suppress(TimeoutError):
        for _ in range(1000):
            stuck.socket.sendall(b"list\n" * 20_000)
        raise AssertionError("the server never stopped reading")
    stuck.close()
    watcher.socket.settimeout(10)
    assert watcher.line() == "disappeared 1 1"


def a_crash_is_noticed_while_the_service_has_a_costly_query():
    with largest_services(9999):
        watcher, service = Client(), Client()
        service.ask('register {"doomed":true}')
        assert len(watcher.watch("where doomed")) == 1
        assert service.ask("watch " + COSTLY_QUERY) == ["watching 2"]
        service.close()
        watcher.socket.settimeout(5)
        assert watcher.line() == "disappeared 1 10000"


def a_crash_is_noticed_while_the_server_neither_reads_nor_writes():
    with largest_services(9999):
        watcher = Client()
        watcher.watch("where doomed")
        watcher.socket.settimeout(5)

        # With the first backlog, the close reaches the server's machine. With the second, it can't.
        for number, backlog in [(10_000, 150_000), (10_001, 100_000_000)]:
            service = Client()
            service.ask('register {"doomed":true}', "watch " + COSTLY_QUERY)
            assert watcher.line().startswith(f"appeared 1 {number} ")
            service.socket.settimeout(0.2)
            with contextlib.suppress(TimeoutError):
                service.socket.sendall(b"watch bad\n" * (backlog // 10))
            service.close()
            assert watcher.line() == f"disappeared 1 {number}"


def a_costly_new_query_holds_up_nobody_and_hides_no_crash():
    with largest_services(9999):
        watcher = Client()
        watcher.watch("where doomed")
        watcher.socket.settimeout(5)
        for turn, backlog in enumerate([0, 150_000, 100_000_000]):
            service, line = Client(), f"rewatch {turn + 2} {COSTLY_QUERY}\n".encode()
            service.ask('register {"doomed":true}')
            service.watch("n=-1..-1")
            assert watcher.line().startswith(f"appeared 1 {10_000 + turn} ")
            assert service.ask(line.decode().strip()) == [f"watching {turn + 2}"]
            assert watcher.ask("rewatch 1 where doomed") == ["watching 1"]
            assert watcher.line() == "synced 1"
            service.socket.settimeout(0.2)
            with contextlib.suppress(TimeoutError):
                service.socket.sendall(line * (backlog // len(line)))
            service.close()
            assert watcher.line() == f"disappeared 1 {10_000 + turn}"


def a_closed_client_that_only_watches_is_disconnected_despite_its_costly_query():
    with largest_services(9999):
        operator = Client()

        # The server has read all of the first one's input, and has stopped reading the second's.
        for backlog in [0, 15_000]:
            client = Client()
            assert client.ask("watch " + COSTLY_QUERY)[0].startswith("watching ")
            client.send(*["watch bad"] * backlog, "register {}")
            client.close()
            deadline = time.monotonic() + 5
            while True:
                operator.send("list")
                if len(operator.until("end")) == 9999:
                    break
                assert time.monotonic() < deadline, "its watcher is still listed"

        # What they left waiting was never registered.
        assert operator.ask("register {}") == ["registered 10000"]


run(
    a_listing_has_the_address_of_each_owner,
    a_killed_service_disappears,
    a_half_closed_client_is_answered_and_then_disconnected,
    an_idle_connection_is_probed_by_keepalive,
    a_crash_is_noticed_when_both_directions_are_backed_up,
    a_crash_is_noticed_while_the_service_has_a_costly_query,
    a_crash_is_noticed_while_the_server_neither_reads_nor_writes,
    a_costly_new_query_holds_up_nobody_and_hides_no_crash,
    a_closed_client_that_only_watches_is_disconnected_despite_its_costly_query,
)
