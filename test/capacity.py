#!/usr/bin/env python3
"""Tries the built server in ordinary use, and at the largest sizes that its limits allow."""
import concurrent.futures
import json
import selectors
import time

from harness import (
    COSTLY_QUERY, Client, allow_many_connections, largest_registration, largest_services, numbers,
    registered, run,
)


# ## Ordinary use


def a_thousand_services_update_each_second_beside_300_watchers():
    allow_many_connections()
    services = [Client() for _ in range(1000)]
    for number, service in enumerate(services, 1):
        assert service.ask('register {"slots":1}') == [f"registered {number}"]
    watchers = [Client() for _ in range(300)]
    for watcher in watchers:
        assert len(watcher.watch("slots=1..8")) == 1000

    # Every watcher hears of every update. It takes about a sixth of the time that's allowed.
    notices = {
        2: 'changed W {} {{"slots":2}}',
        0: "suspended W {}",
        3: 'resumed W {} {{"slots":3}}',
    }
    rounds, started = [2, 0, 3] * 3, time.monotonic()
    for slots in rounds:
        for number, service in enumerate(services, 1):
            service.send(f'update {number} {{"slots":{slots}}}')
        for number, service in enumerate(services, 1):
            assert service.line() == f"updated {number}"
        expected = {notices[slots].format(number) for number in range(1, 1001)}
        size = sum(len(line) for line in expected)
        for number, watcher in enumerate(watchers, 1):
            told = watcher.file.read(size + 1000 * len(str(number)))
            assert set(told.replace(f"ed {number} ", "ed W ").splitlines()) == expected
    assert time.monotonic() - started < len(rounds)


def ordinary_use_keeps_up_with_like():
    allow_many_connections()
    text = ("h264,vp9,av1,theora," * 50)[:1000]
    services = [Client() for _ in range(1000)]
    for n, service in enumerate(services, 1):
        assert service.ask(f'register {{"id":{n},"codecs":"{text}"}}') == [f"registered {n}"]
    clients = [Client(), Client()]
    assert clients[0].ask("register {}") == ["registered 1001"]
    for n in range(1, 301):
        assert len(clients[n % 2].watch(f'where codecs like "%hevc%" or id = {n}')) == 1

    def read_notices(client):
        assert all(client.line().startswith("changed ") for _ in range(8 * 150))

    with concurrent.futures.ThreadPoolExecutor() as pool:
        reading, started = pool.map(read_notices, clients), time.monotonic()
        for sent in range(8000):
            time.sleep(max(started + sent / 1000 - time.monotonic(), 0))
            services[sent % 1000].send(f'update {sent % 1000 + 1} {{"sent":{sent}}}')
        asked = time.monotonic()
        list(reading)
    assert clients[0].ask('update 1001 {"n":1}') == ["updated 1001"]
    assert time.monotonic() - asked < 1


def queries_are_replaced_while_services_update():
    """Each notice has to be right for the query that the last `watching` answered."""
    services, watcher = [Client() for _ in range(20)], Client()
    for number, service in enumerate(services, 1):
        assert service.ask('register {"n":-1}') == [f"registered {number}"]
    assert watcher.watch("n=0..0") == []

    def update(number):
        for _ in range(20):
            services[number - 1].ask(*[f'update {number} {{"n":{n % 5}}}' for n in range(100)])
        services[number - 1].ask(f'update {number} {{"n":{number % 5}}}')

    usable, seen, wanted = {}, set(), 0

    def follow(line):
        kind, _, number, *descriptor = line.split()
        assert (kind == "appeared") == (number not in seen), line
        assert (kind == "suspended") == (number in usable), line
        seen.add(number)
        if usable.pop(number, None) is None:
            usable[number] = json.loads(descriptor[0])["n"]
            assert usable[number] == wanted, line

    with concurrent.futures.ThreadPoolExecutor(20) as pool:
        updates, is_over = [pool.submit(update, number) for number in range(1, 21)], False
        while not is_over:
            is_over, new = all(each.done() for each in updates), (wanted + 2) % 5
            watcher.send(f"rewatch 1 n={new}..{new}")
            for line in watcher.until("watching 1"):
                follow(line)
            wanted, differences = new, watcher.until("synced 1")
            order = [int(line.split()[2]) for line in differences]
            assert order == sorted(set(order))
            for line in differences:
                follow(line)
            assert all(n == wanted for n in usable.values())
        for each in updates:
            each.result()
    assert set(usable) == {str(number) for number in range(1, 21) if number % 5 == wanted}


# ## The largest sizes


def thousands_of_connections_come_and_go():
    allow_many_connections()
    watchers = [Client() for _ in range(1000)]
    for i, watcher in enumerate(watchers):
        watcher.send(f"watch n={3 * i}..{3 * i + 2}")
    services = [Client() for _ in range(3000)]
    for i, service in enumerate(services):
        service.send(f'register {{"n":{i}}}')
    given = [int(service.line().split()[1]) for service in services]
    for watcher in watchers:
        assert watcher.line().startswith("watching ")
    for service in services:
        service.close()
    for i, watcher in enumerate(watchers):
        notices = [line for line in (watcher.line() for _ in range(7)) if "synced" not in line]
        expected = sorted(given[3 * i : 3 * i + 3])
        assert numbers(notices[:3], "appeared") == numbers(notices[3:], "disappeared") == expected
        watcher.close()


def a_full_registry_of_the_largest_descriptors():
    everything = list(range(1, 10_001))
    early = Client()
    early.watch("n=0..9999")
    with largest_services(10_000):
        assert Client().ask("register {}") == ["error full the registry has too many registrations"]
        assert numbers([early.line() for _ in everything], "appeared") == everything

        late = Client()
        assert numbers(late.watch("n=100..199"), "appeared") == list(range(101, 201))
        late.send("list")
        assert len(late.until("end")) == 10_002

        # This query takes far longer to answer than the next is allowed to wait.
        costly = Client()
        assert costly.ask("watch " + COSTLY_QUERY) == ["watching 3"]
        started = time.monotonic()
        assert len(Client().watch("n=5..5")) == 1
        assert time.monotonic() - started < 5
        costly.close()
    assert numbers([early.line() for _ in everything], "disappeared") == everything


def a_full_registry_of_the_largest_descriptors_is_updated():
    with largest_services(10_000) as services:
        watcher = Client()
        assert watcher.watch("n=-10000..-1") == []

        # Each line is about as long as it may be, and sets every attribute.
        for i, service in enumerate(services):
            owned = range(256 * i + 1, min(256 * i + 256, 10_000) + 1)
            changes = [largest_registration(-n).removeprefix("register ") for n in owned]
            lines = [f"update {n} {each}".replace(": ", ":", 4) for n, each in zip(owned, changes)]
            assert service.ask(*lines) == [f"updated {n}" for n in owned]
            for n, each in zip(owned, changes):
                assert watcher.line() == f"appeared 1 {n} {each.replace(' ', '')}"


def the_longest_queries_are_swapped_over_a_full_registry_of_the_largest_descriptors():
    watcher, first, second = Client(), range(1, 5001), range(5001, 10_001)

    def rewatch(ends):
        """Returns each difference, without its descriptor."""
        query = f"n={ends}" + " a1=0..9" * 126
        assert watcher.ask("rewatch 1 " + query) == ["watching 1"]
        return [line.split(" {")[0] for line in watcher.until("synced 1")]

    def notices(kind, services):
        return [f"{kind} 1 {number}" for number in services]

    with largest_services(10_000):
        assert watcher.watch("n=-1..-1") == []
        assert rewatch("0..4999") == notices("appeared", first)
        assert rewatch("5000..9999") == notices("suspended", first) + notices("appeared", second)
        assert rewatch("0..4999") == notices("resumed", first) + notices("suspended", second)
    assert numbers([watcher.line() for _ in range(10_000)], "disappeared") == [*first, *second]


def exchange(clients, outgoing, seconds):
    """Sends each client's bytes as its socket takes them, and returns the lines that each read."""
    unsent, read = dict(zip(clients, map(memoryview, outgoing))), dict.fromkeys(clients, b"")
    deadline = time.monotonic() + seconds
    with selectors.DefaultSelector() as selector:
        for client in clients:
            client.socket.setblocking(False)
            selector.register(client.socket, selectors.EVENT_READ | selectors.EVENT_WRITE, client)
        while (left := deadline - time.monotonic()) > 0:
            for (socket, _, _, client), events in selector.select(left):
                if events & selectors.EVENT_READ:
                    received = socket.recv(1 << 16)
                    assert received, "the server closed a connection"
                    read[client] += received
                if events & selectors.EVENT_WRITE:
                    unsent[client] = unsent[client][socket.send(unsent[client]) :]
                    if not unsent[client]:
                        selector.modify(socket, selectors.EVENT_READ, client)
    return [each.decode().split("\n")[:-1] for each in read.values()]


def waiting_queries_are_limited_on_the_whole_server():
    name = "a" * 500
    query = f'where {name} in (""{",1" * 254})'
    with registered([f'register {{"{name}":2}}'] * 10_000):
        crowd = [Client() for _ in range(300)]
        for client in crowd:
            client.send("watch " + query)
        numbers = [client.line().removeprefix("watching ") for client in crowd]
        outgoing = [f"rewatch {number} {query}\n".encode() * 400 for number in numbers]
        with concurrent.futures.ThreadPoolExecutor() as pool:
            exchanging = pool.submit(exchange, crowd, outgoing, 8)
            newcomer = Client()
            assert newcomer.watch("n=1..1") == []
            replies = [line for lines in exchanging.result() for line in lines]
        refusals = {line for line in replies if line.startswith("error ")}
        assert refusals == {"error full the registry has too many new queries waiting"}, refusals
        assert newcomer.ask("rewatch 301 n=2..2") == ["watching 301"]


run(
    a_thousand_services_update_each_second_beside_300_watchers,
    ordinary_use_keeps_up_with_like,
    queries_are_replaced_while_services_update,
    thousands_of_connections_come_and_go,
    a_full_registry_of_the_largest_descriptors,
    a_full_registry_of_the_largest_descriptors_is_updated,
    the_longest_queries_are_swapped_over_a_full_registry_of_the_largest_descriptors,
    waiting_queries_are_limited_on_the_whole_server,
)
