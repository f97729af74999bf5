#!/usr/bin/env python3
"""Tries the built server under load, for what one client can do to the others."""
import concurrent.futures
import contextlib
import itertools
import multiprocessing
import selectors
import time

from harness import Client, allow_many_connections, registered, run

LONG_QUERY = "where " + " or ".join(f"x={n}" for n in range(100))


def exchange(clients, outgoing, seconds):
    """Sends each client's bytes as its socket takes them, and returns the lines that each read."""
    unsent, read = dict(zip(clients, map(memoryview, outgoing))), dict.fromkeys(clients, b"")
    deadline = time.monotonic() + seconds
    with selectors.DefaultSelector() as selector:
        for client in clients:
            client.socket.setblocking(False)
            selector.register(client.socket, selectors.EVENT_READ | selectors.EVENT_WRITE, client)
        while (left := deadline - time.monotonic()) > 0:
            for (socket, _, _, client), events in selector.select(left):
                if events & selectors.EVENT_READ:
                    received = socket.recv(1 << 16)
                    assert received, "the server closed a connection"
                    read[client] += received
                if events & selectors.EVENT_WRITE:
                    unsent[client] = unsent[client][socket.send(unsent[client]) :]
                    if not unsent[client]:
                        selector.modify(socket, selectors.EVENT_READ, client)
    return [each.decode().split("\n")[:-1] for each in read.values()]


@contextlib.contextmanager
def in_background(work):
    """Runs it in another process, so that it doesn't slow this one's clients."""
    process = multiprocessing.get_context("fork").Process(target=work)
    process.start()
    try:
        yield
        assert process.is_alive(), "the load stopped early"
    finally:
        process.kill()
        process.join()


@contextlib.contextmanager
def flood(count, descriptor, at_once=20, head_start=26_000):
    """Has this many new services update nonstop, and goes on after `head_start` changes."""
    services = [Client() for _ in range(count)]
    numbers = [service.ask("register " + descriptor)[0].split()[1] for service in services]
    under_way = multiprocessing.Event()

    def update_nonstop():
        for turn, (service, number) in enumerate(itertools.cycle(zip(services, numbers))):
            if turn * at_once == head_start:
                under_way.set()
            if turn >= count:
                assert all(service.line() == f"updated {number}" for _ in range(at_once))
            values = range(turn // count * at_once, (turn // count + 1) * at_once)
            service.send(*[f'update {number} {{"n":{n % 100}}}' for n in values])

    with in_background(update_nonstop):
        assert under_way.wait(60)
        yield
    for service in services:
        service.close()


def a_flood_of_updates_ends_no_registration():
    service = Client()
    assert service.ask("register {}") == ["registered 1"]
    assert service.watch('where codecs like "%he_c%"') == []
    with flood(200, f'{{"codecs":"{"theora,aac," * 363}"}}'):
        time.sleep(5)
        service.send('update 1 {"n":1}', "list")
        assert service.until("updated 1") in [[], ["dropped 1"]]
        assert f'registration 1 {service.address()} {{"n":1}}' in service.until("end")


def only_a_client_without_a_registration_is_closed_for_falling_behind():
    p, a, e, f = Client(), Client(), Client(), Client()
    p.ask('register {"region":"eu","slots":0}')
    a.watch('where region = "us"')
    assert e.ask('register {"region":"us"}') == ["registered 2"]
    assert a.line() == 'appeared 1 2 {"region":"us"}'
    assert e.watch("slots=0..0") == ['appeared 2 1 {"region":"eu","slots":0}']
    assert e.watch("where gpu") == []
    assert f.watch("slots=0..0") == ['appeared 4 1 {"region":"eu","slots":0}']

    text = "x" * 1000
    for start in range(1, 70_001, 1000):
        lines = [f'update 1 {{"t":"{text}","n":{n}}}' for n in range(start, start + 1000)]
        assert p.ask(*lines) == ["updated 1"] * 1000

    def offer(n):
        return f'{{"region":"eu","slots":0,"t":"{text}","n":{n}}}'

    for watcher, told in [(2, e.until("dropped 2")), (4, f.until("error too_slow "))]:
        assert 0 < len(told) < 20_000
        assert told == [f"changed {watcher} 1 {offer(n)}" for n in range(1, len(told) + 1)]
    assert e.line() == "dropped 3" and f.file.read() == ""

    e.send("list")
    assert [line.split()[:2] for line in e.until("end")] == [
        ["registration", "1"],
        ["registration", "2"],
        ["watcher", "1"],
    ]
    assert e.ask("rewatch 2")[0].startswith("error not_yours ")
    assert e.watch("slots=0..0") == [f"appeared 5 1 {offer(70_000)}"]
    e.close()
    assert a.line() == "disappeared 1 2"


def ordinary_use_keeps_up_with_like():
    allow_many_connections()
    text = ("h264,vp9,av1,theora," * 50)[:1000]
    services = [Client() for _ in range(1000)]
    for n, service in enumerate(services, 1):
        assert service.ask(f'register {{"id":{n},"codecs":"{text}"}}') == [f"registered {n}"]
    clients = [Client(), Client()]
    assert clients[0].ask("register {}") == ["registered 1001"]
    for n in range(1, 301):
        assert len(clients[n % 2].watch(f'where codecs like "%hevc%" or id = {n}')) == 1

    def read_notices(client):
        assert all(client.line().startswith("changed ") for _ in range(8 * 150))

    with concurrent.futures.ThreadPoolExecutor() as pool:
        reading, started = pool.map(read_notices, clients), time.monotonic()
        for sent in range(8000):
            time.sleep(max(started + sent / 1000 - time.monotonic(), 0))
            services[sent % 1000].send(f'update {sent % 1000 + 1} {{"sent":{sent}}}')
        asked = time.monotonic()
        list(reading)
    assert clients[0].ask('update 1001 {"n":1}') == ["updated 1001"]
    assert time.monotonic() - asked < 1


def open_watchers(queries):
    """Returns a service that has these queries."""
    client = Client()
    assert client.ask("register {}")[0].startswith("registered ")
    for query in queries:
        client.watch(query)
    return client


def time_to_register():
    service, started = Client(), time.monotonic()
    for _ in range(256):
        assert service.ask("register {}")[0].startswith("registered ")
        if time.monotonic() - started > 3:
            break
    return time.monotonic() - started


def a_client_with_many_costly_queries_holds_up_nobody():
    slow = open_watchers([LONG_QUERY] * 256)
    with flood(300, "{}"):
        time.sleep(3)
        assert time_to_register() < 3
        assert slow.line() == "dropped 1"


def a_busy_server_still_hears_from_many_connections():
    """These wait for each reply, so the slow client isn't far behind yet when they're timed."""
    slow = open_watchers([LONG_QUERY] * 256)
    with flood(300, "{}", at_once=1, head_start=1000):
        assert time_to_register() < 3
    slow.close()


def a_slow_client_holds_up_nobody_whatever_makes_it_slow():
    offer = f'{{"t":"{"a" * 1000}"}}'
    for queries in [
        [LONG_QUERY] * 64,
        ['where t not like "%a"'] * 256,
        ["n=-1..-1"] * 255 + [f'where t not like "%{"a" * 500}"'],
        [""] * 256,
    ]:
        slow = open_watchers(queries)

        def read_promptly():
            space = bytearray(1 << 20)
            while slow.socket.recv_into(space):
                pass

        with in_background(read_promptly), flood(300, offer):
            assert time_to_register() < 3, queries[-1][:30]
        slow.close()


def a_prompt_client_with_many_plain_queries_keeps_up_with_a_flood():
    prompt = open_watchers(['n=0..99 where region = "eu" and slots > 5'] * 256)
    with flood(300, '{"region":"eu","slots":5}'):
        time.sleep(5)
    assert prompt.ask('update 1 {"n":1}') == ["updated 1"]


def waiting_queries_are_limited_on_the_whole_server():
    name = "a" * 500
    query = f'where {name} in (""{",1" * 254})'
    with registered([f'register {{"{name}":2}}'] * 10_000):
        crowd = [Client() for _ in range(300)]
        for client in crowd:
            client.send("watch " + query)
        numbers = [client.line().removeprefix("watching ") for client in crowd]
        outgoing = [f"rewatch {number} {query}\n".encode() * 400 for number in numbers]
        with concurrent.futures.ThreadPoolExecutor() as pool:
            exchanging = pool.submit(exchange, crowd, outgoing, 8)
            newcomer = Client()
            assert newcomer.watch("n=1..1") == []
            replies = [line for lines in exchanging.result() for line in lines]
        refusals = {line for line in replies if line.startswith("error ")}
        assert refusals == {"error full the registry has too many new queries waiting"}, refusals
        assert newcomer.ask("rewatch 301 n=2..2") == ["watching 301"]


run(
    a_flood_of_updates_ends_no_registration,
    only_a_client_without_a_registration_is_closed_for_falling_behind,
    ordinary_use_keeps_up_with_like,
    a_client_with_many_costly_queries_holds_up_nobody,
    a_busy_server_still_hears_from_many_connections,
    a_slow_client_holds_up_nobody_whatever_makes_it_slow,
    a_prompt_client_with_many_plain_queries_keeps_up_with_a_flood,
    waiting_queries_are_limited_on_the_whole_server,
)
