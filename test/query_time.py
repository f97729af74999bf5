#!/usr/bin/env python3
"""Times the built server's queries, since nobody else is served while one is being tried."""
import itertools
import json
import time

from harness import COSTLY_QUERY, Client, largest_services, registered, run


def time_to_rule_out(condition, tries):
    """Returns the best time to try it on all the services. It has to be valid, and match none."""
    times = []
    for _ in range(tries):
        client, started = Client(), time.monotonic()
        assert client.watch("where " + condition) == [], condition
        times.append(time.monotonic() - started)
        client.close()
    return min(times)


def no_query_takes_far_longer_than_the_longest_pattern():
    def four_services(attributes):
        return registered(["register " + json.dumps(attributes)] * 4)

    def expect_quick(comparison):
        """Tries as many copies of it as fit. It isn't true, so each has to be worked out."""
        condition = "false"
        while len(f"where {condition} or {comparison}") <= 1024:
            condition += f" or {comparison}"
        assert time_to_rule_out(condition, tries=3) <= limit, comparison

    with four_services({"a": "a" * 4060}):
        limit = 10 * time_to_rule_out(f"a not like '%{'a' * 1000}'", tries=3)

    with four_services({"a": "a" * 2700, "b": f"%{'a' * 1340}b"}):
        operators = ["=", "<", "<=", "contains", "starts_with", "like"]
        lefts, rights = ["a", f"'{'a' * 400}'"], ["b", f"'%{'a' * 200}b'", "'%b'"]
        for left, operator, right in itertools.product(lefts, operators, rights):
            comparison = f"{left} {operator} {right}"
            if (left, right) == ("a", "b") and operator not in ["<", "<="]:
                # Two attributes can only be put in order, so there's nothing to time.
                assert Client().ask("watch where " + comparison)[0].startswith("error bad_query ")
            else:
                expect_quick(comparison)
        for pattern in ["%a", f"%{'a' * 200}", f"%{'a_' * 100}a"]:
            expect_quick(f"a not like '{pattern}'")


def like_rules_out_a_text_about_as_quickly_as_contains():
    """Each pattern has a word that no text has, wherever its wildcards are."""
    with registered([f'register {{"t":"{"h264,vp9,av1,theora," * 200}"}}'] * 5000):
        limit = 5 * time_to_rule_out('t contains "hevc"', tries=5)
        for words in ["hevc", "HEVC", "vp9%hevc", "hevc_av1", "he_vc"]:
            for start, end in itertools.product(["", "%", "_%", "h264%"], ["", "%", "%_"]):
                condition = f't like "{start}{words}{end}"'
                assert time_to_rule_out(condition, tries=5) <= limit, condition


def a_costly_query_does_not_keep_a_crowd_waiting_to_connect():
    with largest_services(5000):
        costly = [Client() for _ in range(3)]
        for client in costly:
            assert client.ask("watch " + COSTLY_QUERY)[0].startswith("watching ")

        # This client registers once in each round, so the numbers show how many the others waited.
        pacer = Client()
        pacer.send(*["register {}"] * 100)
        crowd = [Client() for _ in range(300)]
        for service in crowd:
            service.send("register {}")
        last = max(int(service.line().removeprefix("registered ")) for service in crowd)
        assert last < 5400, "the crowd waited for 100 rounds"


run(
    no_query_takes_far_longer_than_the_longest_pattern,
    like_rules_out_a_text_about_as_quickly_as_contains,
    a_costly_query_does_not_keep_a_crowd_waiting_to_connect,
)
