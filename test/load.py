#!/usr/bin/env python3
"""Tries the built server under load, for what one client can do to the others."""
import concurrent.futures
import selectors
import time

from harness import Client, in_batches, run


def exchange(clients, outgoing, seconds):
    """Sends each client's bytes as its socket takes them, and returns the lines that each read."""
    unsent, read = dict(zip(clients, map(memoryview, outgoing))), dict.fromkeys(clients, b"")
    deadline = time.monotonic() + seconds
    with selectors.DefaultSelector() as selector:
        for client in clients:
            client.socket.setblocking(False)
            selector.register(client.socket, selectors.EVENT_READ | selectors.EVENT_WRITE, client)
        while (left := deadline - time.monotonic()) > 0:
            for (socket, _, _, client), events in selector.select(left):
                if events & selectors.EVENT_READ:
                    received = socket.recv(1 << 16)
                    assert received, "the server closed a connection"
                    read[client] += received
                if events & selectors.EVENT_WRITE:
                    unsent[client] = unsent[client][socket.send(unsent[client]) :]
                    if not unsent[client]:
                        selector.modify(socket, selectors.EVENT_READ, client)
    return [each.decode().split("\n")[:-1] for each in read.values()]


def waiting_queries_are_limited_on_the_whole_server():
    name = "a" * 500
    query = f'where {name} in (""{",1" * 254})'
    services = in_batches([f'register {{"{name}":2}}'] * 10_000)
    crowd = [Client() for _ in range(300)]
    for client in crowd:
        client.send("watch " + query)
    numbers = [client.line().removeprefix("watching ") for client in crowd]
    outgoing = [f"rewatch {number} {query}\n".encode() * 400 for number in numbers]
    with concurrent.futures.ThreadPoolExecutor() as pool:
        exchanging = pool.submit(exchange, crowd, outgoing, 8)
        newcomer = Client()
        assert newcomer.watch("n=1..1") == []
        replies = [line for lines in exchanging.result() for line in lines]
    refusals = {line for line in replies if line.startswith("error ")}
    assert refusals == {"error full the registry has too many new queries waiting"}, refusals
    assert newcomer.ask("rewatch 301 n=2..2") == ["watching 301"]
    for service in services:
        service.close()


run(
    waiting_queries_are_limited_on_the_whole_server,
)
