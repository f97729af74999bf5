#!/usr/bin/env python3
"""Tries the built server for what a simulation can't show: real crashes, sizes and time."""
import concurrent.futures
import contextlib
import itertools
import json
import os
import socket
import subprocess
import sys
import time

from harness import (
    PORT, Client, allow_many_connections, largest_registration, largest_services, registered, run,
)

KEEPALIVE_TIMER = 2  # as /proc/net/tcp shows it
COSTLY_QUERY = "where " + " or ".join([f"text not like '%{'a' * 200}'"] * 4)


def numbers(notices, kind):
    assert all(notice.startswith(kind + " ") for notice in notices)
    return sorted(int(notice.split(" ", 3)[2]) for notice in notices)


def a_killed_service_disappears():
    watcher = Client()
    watcher.watch("")
    script = f"""import socket, time
s = socket.create_connection(("127.0.0.1", {PORT}))
s.sendall(b"register {{}}\\n")
time.sleep(60)"""
    with subprocess.Popen([sys.executable, "-c", script]) as service:
        try:
            assert watcher.line() == "appeared 1 1 {}"
        finally:
            service.kill()
    assert watcher.line() == "disappeared 1 1"
    assert watcher.ask("list") == [f"watcher 1 {watcher.address()}"]


def a_listing_has_the_address_of_each_owner():
    first, second, operator = Client(), Client(), Client()
    second.ask('register {"n":1}')
    first.ask('register {"n":2}')
    second.watch("n=3..4")
    operator.send("list")
    assert operator.until("end") == [
        f'registration 1 {second.address()} {{"n":1}}',
        f'registration 2 {first.address()} {{"n":2}}',
        f"watcher 1 {second.address()} n=3..4",
    ]


def a_half_closed_client_is_answered_and_then_dropped():
    client = Client()
    client.socket.sendall(b"register {}\nwatch\nregister {}")
    client.socket.shutdown(socket.SHUT_WR)
    assert client.file.read().splitlines() == [
        "registered 1",
        "watching 1",
        "appeared 1 1 {}",
        "synced 1",
        "error bad_command the last line has no newline",
    ]
    assert Client().ask("list") == ["end"]


def a_crash_is_noticed_when_both_directions_are_backed_up():
    watcher, stuck = Client(), Client()
    watcher.watch("")
    stuck.ask(largest_registration(0))
    assert watcher.line().startswith("appeared 1 1 ")
    stuck.socket.settimeout(1)
    with contextlib.suppress(TimeoutError):
        for _ in range(1000):
            stuck.socket.sendall(b"list\n" * 20_000)
        raise AssertionError("the server never stopped reading")
    stuck.close()
    watcher.socket.settimeout(10)
    assert watcher.line() == "disappeared 1 1"


def a_crash_is_noticed_while_the_service_has_a_costly_query():
    with largest_services(9999):
        watcher, service = Client(), Client()
        service.ask('register {"doomed":true}')
        assert len(watcher.watch("where doomed")) == 1
        assert service.ask("watch " + COSTLY_QUERY) == ["watching 2"]
        service.close()
        watcher.socket.settimeout(5)
        assert watcher.line() == "disappeared 1 10000"


def a_crash_is_noticed_while_the_server_neither_reads_nor_writes():
    with largest_services(9999):
        watcher = Client()
        watcher.watch("where doomed")
        watcher.socket.settimeout(5)

        # With the first backlog, the close reaches the server's machine. With the second, it can't.
        for number, backlog in [(10_000, 150_000), (10_001, 100_000_000)]:
            service = Client()
            service.ask('register {"doomed":true}', "watch " + COSTLY_QUERY)
            assert watcher.line().startswith(f"appeared 1 {number} ")
            service.socket.settimeout(0.2)
            with contextlib.suppress(TimeoutError):
                service.socket.sendall(b"watch bad\n" * (backlog // 10))
            service.close()
            assert watcher.line() == f"disappeared 1 {number}"


def a_closed_client_that_only_watches_is_dropped_despite_its_costly_query():
    with largest_services(9999):
        operator = Client()

        # The server has read all of the first one's input, and has stopped reading the second's.
        for backlog in [0, 15_000]:
            client = Client()
            assert client.ask("watch " + COSTLY_QUERY)[0].startswith("watching ")
            client.send(*["watch bad"] * backlog, "register {}")
            client.close()
            deadline = time.monotonic() + 5
            while True:
                operator.send("list")
                if len(operator.until("end")) == 9999:
                    break
                assert time.monotonic() < deadline, "its watcher is still listed"

        # What they left waiting was never registered.
        assert operator.ask("register {}") == ["registered 10000"]


def an_idle_connection_is_probed_by_keepalive():
    if sys.platform != "linux":
        return
    service = Client()
    service.ask("register {}")
    ports = [PORT, service.socket.getsockname()[1]]
    for _ in range(50):  # Another timer is shown until the reply has been acknowledged.
        with open("/proc/net/tcp") as table:
            rows = [line.split() for line in table][1:]
        [row] = [row for row in rows if [int(end[-4:], 16) for end in row[1:3]] == ports]
        timer, ticks = (int(part, 16) for part in row[5].split(":"))
        if timer == KEEPALIVE_TIMER:
            break
        time.sleep(0.1)
    assert timer == KEEPALIVE_TIMER and ticks / os.sysconf("SC_CLK_TCK") <= 20


def a_full_registry_of_the_largest_descriptors():
    everything = list(range(1, 10_001))
    early = Client()
    early.watch("n=0..9999")
    with largest_services(10_000):
        assert Client().ask("register {}") == ["error full the registry has too many registrations"]
        assert numbers([early.line() for _ in everything], "appeared") == everything

        late = Client()
        assert numbers(late.watch("n=100..199"), "appeared") == list(range(101, 201))
        late.send("list")
        assert len(late.until("end")) == 10_002

        # This query takes far longer to answer than the next is allowed to wait.
        costly = Client()
        assert costly.ask("watch " + COSTLY_QUERY) == ["watching 3"]
        started = time.monotonic()
        assert len(Client().watch("n=5..5")) == 1
        assert time.monotonic() - started < 5
        costly.close()
    assert numbers([early.line() for _ in everything], "disappeared") == everything


def time_to_rule_out(condition, tries):
    """Returns the best time to try it on all the services. It has to be valid, and match none."""
    times = []
    for _ in range(tries):
        client, started = Client(), time.monotonic()
        assert client.watch("where " + condition) == [], condition
        times.append(time.monotonic() - started)
        client.close()
    return min(times)


def no_query_takes_far_longer_than_the_longest_pattern():
    """Nobody else is served while a query is tried on one descriptor."""

    def four_services(attributes):
        return registered(["register " + json.dumps(attributes)] * 4)

    def expect_quick(comparison):
        """Tries as many copies of it as fit. It isn't true, so each has to be worked out."""
        condition = "false"
        while len(f"where {condition} or {comparison}") <= 1024:
            condition += f" or {comparison}"
        assert time_to_rule_out(condition, tries=3) <= limit, comparison

    with four_services({"a": "a" * 4060}):
        limit = 10 * time_to_rule_out(f"a not like '%{'a' * 1000}'", tries=3)

    with four_services({"a": "a" * 2700, "b": f"%{'a' * 1340}b"}):
        operators = ["=", "<", "<=", "contains", "starts_with", "like"]
        lefts, rights = ["a", f"'{'a' * 400}'"], ["b", f"'%{'a' * 200}b'", "'%b'"]
        for left, operator, right in itertools.product(lefts, operators, rights):
            comparison = f"{left} {operator} {right}"
            if (left, right) == ("a", "b") and operator not in ["<", "<="]:
                # Two attributes can only be put in order, so there's nothing to time.
                assert Client().ask("watch where " + comparison)[0].startswith("error bad_query ")
            else:
                expect_quick(comparison)
        for pattern in ["%a", f"%{'a' * 200}", f"%{'a_' * 100}a"]:
            expect_quick(f"a not like '{pattern}'")


def like_rules_out_a_text_about_as_quickly_as_contains():
    """Each pattern has a word that no text has, wherever its wildcards are."""
    with registered([f'register {{"t":"{"h264,vp9,av1,theora," * 200}"}}'] * 5000):
        limit = 5 * time_to_rule_out('t contains "hevc"', tries=5)
        for words in ["hevc", "HEVC", "vp9%hevc", "hevc_av1", "he_vc"]:
            for start, end in itertools.product(["", "%", "_%", "h264%"], ["", "%", "%_"]):
                condition = f't like "{start}{words}{end}"'
                assert time_to_rule_out(condition, tries=5) <= limit, condition


def a_costly_query_does_not_keep_a_crowd_waiting_to_connect():
    with largest_services(5000):
        costly = [Client() for _ in range(3)]
        for client in costly:
            assert client.ask("watch " + COSTLY_QUERY)[0].startswith("watching ")

        # This client registers once in each round, so the numbers show how many the others waited.
        pacer = Client()
        pacer.send(*["register {}"] * 100)
        crowd = [Client() for _ in range(300)]
        for service in crowd:
            service.send("register {}")
        last = max(int(service.line().removeprefix("registered ")) for service in crowd)
        assert last < 5400, "the crowd waited for 100 rounds"


def thousands_of_connections_come_and_go():
    allow_many_connections()
    watchers = [Client() for _ in range(1000)]
    for i, watcher in enumerate(watchers):
        watcher.send(f"watch n={3 * i}..{3 * i + 2}")
    services = [Client() for _ in range(3000)]
    for i, service in enumerate(services):
        service.send(f'register {{"n":{i}}}')
    given = [int(service.line().split()[1]) for service in services]
    for watcher in watchers:
        assert watcher.line().startswith("watching ")
    for service in services:
        service.close()
    for i, watcher in enumerate(watchers):
        notices = [line for line in (watcher.line() for _ in range(7)) if "synced" not in line]
        expected = sorted(given[3 * i : 3 * i + 3])
        assert numbers(notices[:3], "appeared") == numbers(notices[3:], "disappeared") == expected
        watcher.close()


def a_prompt_client_with_many_queries_outlasts_bulk_churn():
    prompt = Client()
    prompt.ask('register {"prompt":true}')
    for _ in range(256):
        prompt.watch("n=0..0")

    def read_notices():
        notices = {}
        for _ in range(256 * 16):
            kind, watcher, number = prompt.line().split()[:3]
            notices.setdefault(watcher, []).append((kind, int(number)))
        return notices

    # These make 128,000 changes, and one registration in each wave matches. They connect first, so
    # that the client can't catch up while they do.
    waves = [[Client() for _ in range(100)] for _ in range(8)]
    expected = []
    with concurrent.futures.ThreadPoolExecutor() as pool:
        reading = pool.submit(read_notices)
        for services in waves:
            for i, service in enumerate(services):
                service.send(f'register {{"n":{i}}}', *['register {"n":1}'] * 79)
            replies = [[service.line() for _ in range(80)] for service in services]
            number = int(replies[0][0].removeprefix("registered "))
            expected += [("appeared", number), ("disappeared", number)]
            for service in services:
                service.socket.shutdown(socket.SHUT_WR)
            for service in services:
                assert service.file.read() == ""
                service.close()
        assert reading.result() == {str(watcher): expected for watcher in range(1, 257)}
    assert prompt.ask("list") == [f'registration 1 {prompt.address()} {{"prompt":true}}']


def a_watcher_that_falls_too_far_behind_is_told_so():
    service, client = Client(), Client()
    service.ask('register {"slow":true}')
    service.watch("")
    client.watch("")
    with largest_services(4000):  # This fills their sockets.
        for _ in range(100):
            with registered(["register {}"] * 256):
                pass  # They come and go.

        # What they did get has no gaps.
        for notices in [service.until("dropped 1"), client.until("error too_slow ")]:
            assert numbers(notices, "appeared") == list(range(2, len(notices) + 2))
        assert client.file.read() == ""
        assert service.ask("update 1 {}") == ["updated 1"]


def a_watcher_that_stops_reading_is_told_of_every_update():
    watcher, service, text = Client(), Client(), "x" * 3000
    watcher.watch("slots=1..8")
    service.ask(f'register {{"slots":1,"t":"{text}"}}')
    assert watcher.line() == f'appeared 1 1 {{"slots":1,"t":"{text}"}}'
    for n in range(1, 5001):
        replies = service.ask('update 1 {"slots":0}', f'update 1 {{"slots":1,"n":{n}}}')
        assert replies == ["updated 1"] * 2
    service.close()
    for n in range(1, 5001):
        assert watcher.line() == "suspended 1 1"
        assert watcher.line() == f'resumed 1 1 {{"slots":1,"t":"{text}","n":{n}}}'
    assert watcher.line() == "disappeared 1 1"


def only_updates_that_alter_something_put_a_watcher_behind():
    slow, service = Client(), Client()
    slow.ask('register {"slow":true}')
    service.ask('register {"n":0}')
    slow.watch("")

    def update(values):
        for start in range(0, len(values), 1000):
            lines = [f'update 2 {{"n":{n}}}' for n in values[start : start + 1000]]
            assert service.ask(*lines) == ["updated 2"] * 1000

    def is_watching():
        service.send("list")
        return service.until("end")[-1] == f"watcher 1 {slow.address()}"

    with largest_services(4000):  # This fills its socket.
        update([0] * 51_000)
        update(range(1, 45_001))
        assert is_watching()
        update(range(6000))
        assert not is_watching()


def a_full_registry_of_the_largest_descriptors_is_updated():
    with largest_services(10_000) as services:
        watcher = Client()
        assert watcher.watch("n=-10000..-1") == []

        # Each line is about as long as it may be, and sets every attribute.
        for i, service in enumerate(services):
            owned = range(256 * i + 1, min(256 * i + 256, 10_000) + 1)
            changes = [largest_registration(-n).removeprefix("register ") for n in owned]
            lines = [f"update {n} {each}".replace(": ", ":", 4) for n, each in zip(owned, changes)]
            assert service.ask(*lines) == [f"updated {n}" for n in owned]
            for n, each in zip(owned, changes):
                assert watcher.line() == f"appeared 1 {n} {each.replace(' ', '')}"


def a_thousand_services_update_each_second_beside_300_watchers():
    allow_many_connections()
    services = [Client() for _ in range(1000)]
    for number, service in enumerate(services, 1):
        assert service.ask('register {"slots":1}') == [f"registered {number}"]
    watchers = [Client() for _ in range(300)]
    for watcher in watchers:
        assert len(watcher.watch("slots=1..8")) == 1000

    # Every watcher hears of every update. It takes about a sixth of the time that's allowed.
    notices = {
        2: 'changed W {} {{"slots":2}}',
        0: "suspended W {}",
        3: 'resumed W {} {{"slots":3}}',
    }
    rounds, started = [2, 0, 3] * 3, time.monotonic()
    for slots in rounds:
        for number, service in enumerate(services, 1):
            service.send(f'update {number} {{"slots":{slots}}}')
        for number, service in enumerate(services, 1):
            assert service.line() == f"updated {number}"
        expected = {notices[slots].format(number) for number in range(1, 1001)}
        size = sum(len(line) for line in expected)
        for number, watcher in enumerate(watchers, 1):
            told = watcher.file.read(size + 1000 * len(str(number)))
            assert set(told.replace(f"ed {number} ", "ed W ").splitlines()) == expected
    assert time.monotonic() - started < len(rounds)


def a_watcher_that_stops_reading_is_told_of_earlier_changes_by_its_old_query():
    watcher, service, text = Client(), Client(), "x" * 3000
    offers = ['{"region":"eu","slots":2}', '{"region":"us","slots":3}', '{"region":"eu","slots":0}']
    service.ask(*["register " + offer for offer in offers])
    assert len(watcher.watch("")) == 3
    for n in range(1, 5001):
        assert service.ask(f'update 1 {{"t":"{text}","n":{n}}}') == ["updated 1"]
    watcher.send('rewatch 1 where region = "us"')
    for n in range(1, 5001):
        assert watcher.line() == f'changed 1 1 {{"region":"eu","slots":2,"t":"{text}","n":{n}}}'
    assert watcher.until("synced 1") == ["watching 1", "suspended 1 1", "suspended 1 3"]


def the_longest_queries_are_swapped_over_a_full_registry_of_the_largest_descriptors():
    watcher, first, second = Client(), range(1, 5001), range(5001, 10_001)

    def rewatch(ends):
        """Returns each difference, without its descriptor."""
        query = f"n={ends}" + " a1=0..9" * 126
        assert watcher.ask("rewatch 1 " + query) == ["watching 1"]
        return [line.split(" {")[0] for line in watcher.until("synced 1")]

    def notices(kind, services):
        return [f"{kind} 1 {number}" for number in services]

    with largest_services(10_000):
        assert watcher.watch("n=-1..-1") == []
        assert rewatch("0..4999") == notices("appeared", first)
        assert rewatch("5000..9999") == notices("suspended", first) + notices("appeared", second)
        assert rewatch("0..4999") == notices("resumed", first) + notices("suspended", second)
    assert numbers([watcher.line() for _ in range(10_000)], "disappeared") == [*first, *second]


def a_costly_new_query_holds_up_nobody_and_hides_no_crash():
    with largest_services(9999):
        watcher = Client()
        watcher.watch("where doomed")
        watcher.socket.settimeout(5)
        for turn, backlog in enumerate([0, 150_000, 100_000_000]):
            service, line = Client(), f"rewatch {turn + 2} {COSTLY_QUERY}\n".encode()
            service.ask('register {"doomed":true}')
            service.watch("n=-1..-1")
            assert watcher.line().startswith(f"appeared 1 {10_000 + turn} ")
            assert service.ask(line.decode().strip()) == [f"watching {turn + 2}"]
            assert watcher.ask("rewatch 1 where doomed") == ["watching 1"]
            assert watcher.line() == "synced 1"
            service.socket.settimeout(0.2)
            with contextlib.suppress(TimeoutError):
                service.socket.sendall(line * (backlog // len(line)))
            service.close()
            assert watcher.line() == f"disappeared 1 {10_000 + turn}"


def queries_are_replaced_while_services_update():
    """Each notice has to be right for the query that the last `watching` answered."""
    services, watcher = [Client() for _ in range(20)], Client()
    for number, service in enumerate(services, 1):
        assert service.ask('register {"n":-1}') == [f"registered {number}"]
    assert watcher.watch("n=0..0") == []

    def update(number):
        for _ in range(20):
            services[number - 1].ask(*[f'update {number} {{"n":{n % 5}}}' for n in range(100)])
        services[number - 1].ask(f'update {number} {{"n":{number % 5}}}')

    usable, seen, wanted = {}, set(), 0

    def follow(line):
        kind, _, number, *descriptor = line.split()
        assert (kind == "appeared") == (number not in seen), line
        assert (kind == "suspended") == (number in usable), line
        seen.add(number)
        if usable.pop(number, None) is None:
            usable[number] = json.loads(descriptor[0])["n"]
            assert usable[number] == wanted, line

    with concurrent.futures.ThreadPoolExecutor(20) as pool:
        updates, is_over = [pool.submit(update, number) for number in range(1, 21)], False
        while not is_over:
            is_over, new = all(each.done() for each in updates), (wanted + 2) % 5
            watcher.send(f"rewatch 1 n={new}..{new}")
            for line in watcher.until("watching 1"):
                follow(line)
            wanted, differences = new, watcher.until("synced 1")
            order = [int(line.split()[2]) for line in differences]
            assert order == sorted(set(order))
            for line in differences:
                follow(line)
            assert all(n == wanted for n in usable.values())
        for each in updates:
            each.result()
    assert set(usable) == {str(number) for number in range(1, 21) if number % 5 == wanted}


run(
    a_killed_service_disappears,
    a_listing_has_the_address_of_each_owner,
    a_half_closed_client_is_answered_and_then_dropped,
    a_crash_is_noticed_when_both_directions_are_backed_up,
    a_crash_is_noticed_while_the_service_has_a_costly_query,
    a_crash_is_noticed_while_the_server_neither_reads_nor_writes,
    a_closed_client_that_only_watches_is_dropped_despite_its_costly_query,
    an_idle_connection_is_probed_by_keepalive,
    a_full_registry_of_the_largest_descriptors,
    no_query_takes_far_longer_than_the_longest_pattern,
    like_rules_out_a_text_about_as_quickly_as_contains,
    a_costly_query_does_not_keep_a_crowd_waiting_to_connect,
    thousands_of_connections_come_and_go,
    a_prompt_client_with_many_queries_outlasts_bulk_churn,
    a_watcher_that_falls_too_far_behind_is_told_so,
    a_watcher_that_stops_reading_is_told_of_every_update,
    only_updates_that_alter_something_put_a_watcher_behind,
    a_full_registry_of_the_largest_descriptors_is_updated,
    a_thousand_services_update_each_second_beside_300_watchers,
    a_watcher_that_stops_reading_is_told_of_earlier_changes_by_its_old_query,
    the_longest_queries_are_swapped_over_a_full_registry_of_the_largest_descriptors,
    a_costly_new_query_holds_up_nobody_and_hides_no_crash,
    queries_are_replaced_while_services_update,
)
