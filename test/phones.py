#!/usr/bin/env python3
"""Runs the built server against the demo phone's client, which shares no code with it."""
import os
import pathlib
import subprocess
import sys

sys.dont_write_bytecode = True
from helpers import COMMAND, KEYS, TOMORROW, check_stops_cleanly, exchange_with, fresh_server, in_parallel
from helpers import running_server, write_roster
from watched import WatchedClient, numbered, post_all, sync_without
from client import CARRY, LIST, REFUSED, REQUEST_OVERHEAD, SUMMARY, TOKEN
from notices import id_of, seal_of, write_notice


def scattered_notices_on_bad_links():
    addressees = range(10, 30)
    notices = numbered(300, [1, 2], addressees)
    post_all(notices)

    def sync(volunteer):
        client = WatchedClient(volunteer, [64, 128, 512, 65535][volunteer % 4], loss=0.1)
        sync_without(client, notices, [0, 3, 40, 150, 300][volunteer % 5])

    in_parallel(sync, addressees)
    for notice in notices[::50]:
        times, unconfirmed = WatchedClient(notice.author, limit=64).receipts(id_of(notice))
        assert list(times) == list(addressees) and unconfirmed == 0


def a_large_inbox_costs_little_to_summarize():
    notices = numbered(10_000, range(30, 50), [3, 4, 5])
    post_all(notices)
    for volunteer, missing_count, most_bytes in [(3, 5, 2_000), (4, 500, 30_000), (5, 5_000, 45_000)]:
        client = WatchedClient(volunteer)
        sync_without(client, notices, missing_count)
        spent = client.bytes_sent[SUMMARY] + client.bytes_sent[LIST]
        print(f"{missing_count} missing of 10,000: {spent} bytes of summaries and lists")
        assert spent <= most_bytes


def carried_notices_count_toward_their_authors_quota():
    def sealed(author, number):
        notice = write_notice(author, 2, TOMORROW, [2], b"rice %d" % number)
        return notice, seal_of(notice, KEYS[author])

    def carry_share(start):
        carrier = WatchedClient(101 + start)
        for notice, seal in on_record[start::32]:
            assert carrier.carry(notice, seal) == id_of(notice)

    on_record, extra, carriers_own = [sealed(1, number) for number in range(10_000)], sealed(1, -1), sealed(4, 0)
    in_parallel(carry_share, range(32))

    carrier = WatchedClient(4)
    carrier.timeout = 30
    assert list(carrier.offer(on_record + [extra])) == [extra]
    assert carrier.try_once(CARRY, extra[1] + extra[0]) == (REFUSED, b"\7")
    assert carrier.carry(*on_record[0]) == id_of(on_record[0][0])
    assert WatchedClient(1).carry(*carriers_own) == id_of(carriers_own[0])


def datagrams_of_the_wrong_size_are_ignored():
    client = WatchedClient(6)
    client.timeout = 0.2
    client.socket.send(b"")
    for size in [1_473, 65_507]:
        try:
            client.try_once(LIST, bytes(size - REQUEST_OVERHEAD))
        except TimeoutError:
            continue
        raise AssertionError(f"{size} bytes were answered")

    client.timeout = 10
    assert client.try_once(LIST, bytes(1_472 - REQUEST_OVERHEAD))[0] == TOKEN


def the_largest_notice_and_one_confirmation_of_it_outlast_a_kill(server):
    largest = write_notice(1, 0, TOMORROW, range(101, 301), os.urandom(1000))
    post_all([largest])
    assert exchange_with(WatchedClient(101), []) == [largest]
    server.kill()
    server.wait()

    with fresh_server() as restarted:  # It starts on the killed one's data.
        assert exchange_with(WatchedClient(101), []) == []
        for arrived in in_parallel(lambda each: exchange_with(WatchedClient(each, 64), []), range(102, 301)):
            assert arrived == [largest]
        assert len(WatchedClient(1).receipts(id_of(largest))[0]) == 200

        assert subprocess.run(COMMAND, timeout=30).returncode == 3, "the data is in use"
        check_stops_cleanly(restarted)


def a_bad_roster_is_refused():
    pathlib.Path("roster").write_text("1 short\n")
    assert subprocess.run(COMMAND, timeout=30).returncode == 2


def main():
    write_roster(range(1, 301))

    # These share a server, so that the last one restarts it on a large mailbox.
    with running_server() as server:
        datagrams_of_the_wrong_size_are_ignored()
        scattered_notices_on_bad_links()
        a_large_inbox_costs_little_to_summarize()
        the_largest_notice_and_one_confirmation_of_it_outlast_a_kill(server)

    with fresh_server() as server:
        carried_notices_count_toward_their_authors_quota()
        check_stops_cleanly(server)

    a_bad_roster_is_refused()


main()
