#!/usr/bin/env python3
"""Tries the built server with clients that fall behind, and with floods of changes."""
import concurrent.futures
import contextlib
import itertools
import multiprocessing
import socket
import time

from harness import Client, largest_services, numbers, registered, run

LONG_QUERY = "where " + " or ".join(f"x={n}" for n in range(100))


@contextlib.contextmanager
def in_background(work):
    """Runs it in another process, so that it doesn't slow this one's clients."""
    process = multiprocessing.get_context("fork").Process(target=work)
    process.start()
    try:
        yield
        assert process.is_alive(), "the load stopped early"
    finally:
        process.kill()
        process.join()


@contextlib.contextmanager
def flood(count, descriptor, at_once=20, head_start=26_000):
    """Has this many new services update nonstop, and goes on after `head_start` changes."""
    services = [Client() for _ in range(count)]
    numbers = [service.ask("register " + descriptor)[0].split()[1] for service in services]
    under_way = multiprocessing.Event()

    def update_nonstop():
        for turn, (service, number) in enumerate(itertools.cycle(zip(services, numbers))):
            if turn * at_once == head_start:
                under_way.set()
            if turn >= count:
                assert all(service.line() == f"updated {number}" for _ in range(at_once))
            values = range(turn // count * at_once, (turn // count + 1) * at_once)
            service.send(*[f'update {number} {{"n":{n % 100}}}' for n in values])

    with in_background(update_nonstop):
        assert under_way.wait(60)
        yield
    for service in services:
        service.close()


def open_watchers(queries):
    """Returns a service that has these queries."""
    client = Client()
    assert client.ask("register {}")[0].startswith("registered ")
    for query in queries:
        client.watch(query)
    return client


def time_to_register():
    service, started = Client(), time.monotonic()
    for _ in range(256):
        assert service.ask("register {}")[0].startswith("registered ")
        if time.monotonic() - started > 3:
            break
    return time.monotonic() - started


# ## A client that's behind misses nothing


def a_watcher_that_stops_reading_is_told_of_every_update():
    watcher, service, text = Client(), Client(), "x" * 3000
    watcher.watch("slots=1..8")
    service.ask(f'register {{"slots":1,"t":"{text}"}}')
    assert watcher.line() == f'appeared 1 1 {{"slots":1,"t":"{text}"}}'
    for n in range(1, 5001):
        replies = service.ask('update 1 {"slots":0}', f'update 1 {{"slots":1,"n":{n}}}')
        assert replies == ["updated 1"] * 2
    service.close()
    for n in range(1, 5001):
        assert watcher.line() == "suspended 1 1"
        assert watcher.line() == f'resumed 1 1 {{"slots":1,"t":"{text}","n":{n}}}'
    assert watcher.line() == "disappeared 1 1"


def a_watcher_that_stops_reading_is_told_of_earlier_changes_by_its_old_query():
    watcher, service, text = Client(), Client(), "x" * 3000
    offers = ['{"region":"eu","slots":2}', '{"region":"us","slots":3}', '{"region":"eu","slots":0}']
    service.ask(*["register " + offer for offer in offers])
    assert len(watcher.watch("")) == 3
    for n in range(1, 5001):
        assert service.ask(f'update 1 {{"t":"{text}","n":{n}}}') == ["updated 1"]
    watcher.send('rewatch 1 where region = "us"')
    for n in range(1, 5001):
        assert watcher.line() == f'changed 1 1 {{"region":"eu","slots":2,"t":"{text}","n":{n}}}'
    assert watcher.until("synced 1") == ["watching 1", "suspended 1 1", "suspended 1 3"]


# ## Who gets `dropped`, and who gets `too_slow`


def only_updates_that_alter_something_put_a_watcher_behind():
    slow, service = Client(), Client()
    slow.ask('register {"slow":true}')
    service.ask('register {"n":0}')
    slow.watch("")

    def update(values):
        for start in range(0, len(values), 1000):
            lines = [f'update 2 {{"n":{n}}}' for n in values[start : start + 1000]]
            assert service.ask(*lines) == ["updated 2"] * 1000

    def is_watching():
        service.send("list")
        return service.until("end")[-1] == f"watcher 1 {slow.address()}"

    with largest_services(4000):  # This fills its socket.
        update([0] * 51_000)
        update(range(1, 45_001))
        assert is_watching()
        update(range(6000))
        assert not is_watching()


def a_watcher_that_falls_too_far_behind_is_told_so():
    service, client = Client(), Client()
    service.ask('register {"slow":true}')
    service.watch("")
    client.watch("")
    with largest_services(4000):  # This fills their sockets.
        for _ in range(100):
            with registered(["register {}"] * 256):
                pass  # They come and go.

        # What they did get has no gaps.
        for notices in [service.until("dropped 1"), client.until("error too_slow ")]:
            assert numbers(notices, "appeared") == list(range(2, len(notices) + 2))
        assert client.file.read() == ""
        assert service.ask("update 1 {}") == ["updated 1"]


def only_a_client_without_a_registration_is_closed_for_falling_behind():
    p, a, e, f = Client(), Client(), Client(), Client()
    p.ask('register {"region":"eu","slots":0}')
    a.watch('where region = "us"')
    assert e.ask('register {"region":"us"}') == ["registered 2"]
    assert a.line() == 'appeared 1 2 {"region":"us"}'
    assert e.watch("slots=0..0") == ['appeared 2 1 {"region":"eu","slots":0}']
    assert e.watch("where gpu") == []
    assert f.watch("slots=0..0") == ['appeared 4 1 {"region":"eu","slots":0}']

    text = "x" * 1000
    for start in range(1, 70_001, 1000):
        lines = [f'update 1 {{"t":"{text}","n":{n}}}' for n in range(start, start + 1000)]
        assert p.ask(*lines) == ["updated 1"] * 1000

    def offer(n):
        return f'{{"region":"eu","slots":0,"t":"{text}","n":{n}}}'

    for watcher, told in [(2, e.until("dropped 2")), (4, f.until("error too_slow "))]:
        assert 0 < len(told) < 20_000
        assert told == [f"changed {watcher} 1 {offer(n)}" for n in range(1, len(told) + 1)]
    assert e.line() == "dropped 3" and f.file.read() == ""

    e.send("list")
    assert [line.split()[:2] for line in e.until("end")] == [
        ["registration", "1"],
        ["registration", "2"],
        ["watcher", "1"],
    ]
    assert e.ask("rewatch 2")[0].startswith("error not_yours ")
    assert e.watch("slots=0..0") == [f"appeared 5 1 {offer(70_000)}"]
    e.close()
    assert a.line() == "disappeared 1 2"


def a_service_that_loses_its_watcher_still_has_its_waiting_commands_answered():
    busy, service, text = Client(), Client(), "x" * 1000
    assert busy.ask('register {"n":0}') == ["registered 1"]
    assert service.ask("register {}") == ["registered 2"]
    assert service.watch("n=0..99999") == ['appeared 1 1 {"n":0}']
    for start in range(1, 70_001, 1000):
        lines = [f'update 1 {{"n":{n},"t":"{text}"}}' for n in range(start, start + 1000)]
        assert busy.ask(*lines) == ["updated 1"] * 1000
        if start + 999 == 20_000:
            service.send("rewatch 1 n=0..0", 'update 2 {"k":1}')

    told = service.until("dropped 1")
    assert 0 < len(told) < 20_000
    assert told == [f'changed 1 1 {{"n":{n},"t":"{text}"}}' for n in range(1, len(told) + 1)]
    assert service.line().startswith("error not_yours ") and service.line() == "updated 2"
    assert service.ask("update 2 {}") == ["updated 2"]


def a_flood_of_updates_ends_no_registration():
    service = Client()
    assert service.ask("register {}") == ["registered 1"]
    assert service.watch('where codecs like "%he_c%"') == []
    with flood(200, f'{{"codecs":"{"theora,aac," * 363}"}}'):
        time.sleep(5)
        service.send('update 1 {"n":1}', "list")
        assert service.until("updated 1") in [[], ["dropped 1"]]
        assert f'registration 1 {service.address()} {{"n":1}}' in service.until("end")


# ## Who is waited for


def a_client_with_many_costly_queries_holds_up_nobody():
    slow = open_watchers([LONG_QUERY] * 256)
    with flood(300, "{}"):
        time.sleep(3)
        assert time_to_register() < 3
        assert slow.line() == "dropped 1"


def a_busy_server_still_hears_from_many_connections():
    """These wait for each reply, so the slow client isn't far behind yet when they're timed."""
    slow = open_watchers([LONG_QUERY] * 256)
    with flood(300, "{}", at_once=1, head_start=1000):
        assert time_to_register() < 3
    slow.close()


def a_slow_client_holds_up_nobody_whatever_makes_it_slow():
    offer = f'{{"t":"{"a" * 1000}"}}'
    for queries in [
        [LONG_QUERY] * 64,
        ['where t not like "%a"'] * 256,
        ["n=-1..-1"] * 255 + [f'where t not like "%{"a" * 500}"'],
        [""] * 256,
    ]:
        slow = open_watchers(queries)

        def read_promptly():
            space = bytearray(1 << 20)
            while slow.socket.recv_into(space):
                pass

        with in_background(read_promptly), flood(300, offer):
            assert time_to_register() < 3, queries[-1][:30]
        slow.close()


def a_prompt_client_with_many_queries_outlasts_bulk_churn():
    prompt = Client()
    prompt.ask('register {"prompt":true}')
    for _ in range(256):
        prompt.watch("n=0..0")

    def read_notices():
        notices = {}
        for _ in range(256 * 16):
            kind, watcher, number = prompt.line().split()[:3]
            notices.setdefault(watcher, []).append((kind, int(number)))
        return notices

    # These make 128,000 changes, and one registration in each wave matches. They connect first, so
    # that the client can't catch up while they do.
    waves = [[Client() for _ in range(100)] for _ in range(8)]
    expected = []
    with concurrent.futures.ThreadPoolExecutor() as pool:
        reading = pool.submit(read_notices)
        for services in waves:
            for i, service in enumerate(services):
                service.send(f'register {{"n":{i}}}', *['register {"n":1}'] * 79)
            replies = [[service.line() for _ in range(80)] for service in services]
            number = int(replies[0][0].removeprefix("registered "))
            expected += [("appeared", number), ("disappeared", number)]
            for service in services:
                service.socket.shutdown(socket.SHUT_WR)
            for service in services:
                assert service.file.read() == ""
                service.close()
        assert reading.result() == {str(watcher): expected for watcher in range(1, 257)}
    assert prompt.ask("list") == [f'registration 1 {prompt.address()} {{"prompt":true}}']


def a_prompt_client_with_many_plain_queries_keeps_up_with_a_flood():
    prompt = open_watchers(['n=0..99 where region = "eu" and slots > 5'] * 256)
    with flood(300, '{"region":"eu","slots":5}'):
        time.sleep(5)
    assert prompt.ask('update 1 {"n":1}') == ["updated 1"]


run(
    a_watcher_that_stops_reading_is_told_of_every_update,
    a_watcher_that_stops_reading_is_told_of_earlier_changes_by_its_old_query,
    only_updates_that_alter_something_put_a_watcher_behind,
    a_watcher_that_falls_too_far_behind_is_told_so,
    only_a_client_without_a_registration_is_closed_for_falling_behind,
    a_service_that_loses_its_watcher_still_has_its_waiting_commands_answered,
    a_flood_of_updates_ends_no_registration,
    a_client_with_many_costly_queries_holds_up_nobody,
    a_busy_server_still_hears_from_many_connections,
    a_slow_client_holds_up_nobody_whatever_makes_it_slow,
    a_prompt_client_with_many_queries_outlasts_bulk_churn,
    a_prompt_client_with_many_plain_queries_keeps_up_with_a_flood,
)
