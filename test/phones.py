#!/usr/bin/env python3
"""Runs the built server against the demo's phone, which shares no code with it."""
import collections
import os
import pathlib
import random
import subprocess
import sys

sys.dont_write_bytecode = True
from helpers import COMMAND, KEYS, PORT, TOMORROW, check_stops_cleanly, exchange_with, fill_memory, fresh_server
from helpers import in_parallel, running_server, with_token, write_roster
from client import CARRY, FETCH, LIST, NOTED, REFUSED, REQUEST_OVERHEAD, SUMMARY, TOKEN, Client
from exchange import WHOLE_SPAN, Exchange
from notices import id_of, seal_of, write_notice


class WatchedClient(Client):
    """Checks each reply's size, counts what it sends, and can lose and repeat datagrams."""

    def __init__(self, volunteer, limit=1472, loss=0.0):
        super().__init__(("127.0.0.1", PORT), volunteer, KEYS[volunteer], limit, timeout=1.0)
        self.loss, self.random = loss, random.Random(volunteer)
        self.bytes_sent = collections.Counter()

    def send(self, datagram):
        self.bytes_sent[datagram[17]] += len(datagram)
        super().send(datagram)
        if self.random.random() < self.loss:
            super().send(datagram)

    def receive(self):
        reply = super().receive()
        assert len(reply) <= min(self.limit, 1472), len(reply)
        if self.random.random() < self.loss:
            raise TimeoutError
        return reply


def post_all(notices):
    def post_batch(batch):
        for notice in batch:
            assert WatchedClient(notice.author).post(notice) == id_of(notice)

    in_parallel(post_batch, [notices[start::32] for start in range(32)])


def numbered(count, authors, addressees):
    """Returns notices in the order that they should arrive."""
    return [
        write_notice(authors[i % len(authors)], 3 * i // count, TOMORROW + i, addressees, b"rice %d" % i)
        for i in range(count)
    ]


def sync_without(client, notices, missing_count):
    missing = set(client.random.sample(notices, missing_count))
    arrived = exchange_with(client, [notice for notice in notices if notice not in missing])
    assert arrived == [notice for notice in notices if notice in missing], client.volunteer


def scattered_notices_on_bad_links():
    addressees = range(10, 30)
    notices = numbered(300, [1, 2], addressees)
    post_all(notices)

    def sync(volunteer):
        client = WatchedClient(volunteer, [64, 128, 512, 65535][volunteer % 4], loss=0.1)
        sync_without(client, notices, [0, 3, 40, 150, 300][volunteer % 5])

    in_parallel(sync, addressees)
    for notice in notices[::50]:
        times, unconfirmed = WatchedClient(notice.author, limit=64).receipts(id_of(notice))
        assert list(times) == list(addressees) and unconfirmed == 0


def a_large_inbox_costs_little_to_summarize():
    notices = numbered(10_000, range(30, 50), [3, 4, 5])
    post_all(notices)
    for volunteer, missing_count, most_bytes in [(3, 5, 2_000), (4, 500, 30_000), (5, 5_000, 45_000)]:
        client = WatchedClient(volunteer)
        sync_without(client, notices, missing_count)
        spent = client.bytes_sent[SUMMARY] + client.bytes_sent[LIST]
        print(f"{missing_count} missing of 10,000: {spent} bytes of summaries and lists")
        assert spent <= most_bytes


def carried_notices_count_toward_their_authors_quota():
    def sealed(author, number):
        notice = write_notice(author, 2, TOMORROW, [2], b"rice %d" % number)
        return notice, seal_of(notice, KEYS[author])

    def carry_share(start):
        carrier = WatchedClient(101 + start)
        for notice, seal in on_record[start::32]:
            assert carrier.carry(notice, seal) == id_of(notice)

    on_record, extra, carriers_own = [sealed(1, number) for number in range(10_000)], sealed(1, -1), sealed(4, 0)
    in_parallel(carry_share, range(32))

    carrier = WatchedClient(4)
    carrier.timeout = 30
    assert list(carrier.offer(on_record + [extra])) == [extra]
    assert carrier.try_once(CARRY, extra[1] + extra[0]) == (REFUSED, b"\7")
    assert carrier.carry(*on_record[0]) == id_of(on_record[0][0])
    assert WatchedClient(1).carry(*carriers_own) == id_of(carriers_own[0])


def datagrams_of_the_wrong_size_are_ignored():
    client = WatchedClient(6)
    client.timeout = 0.2
    client.socket.send(b"")
    for size in [1_473, 65_507]:
        try:
            client.try_once(LIST, bytes(size - REQUEST_OVERHEAD))
        except TimeoutError:
            continue
        raise AssertionError(f"{size} bytes were answered")

    client.timeout = 10
    assert client.try_once(LIST, bytes(1_472 - REQUEST_OVERHEAD))[0] == TOKEN


def send_more_requests_than_can_be_remembered():
    for volunteer in range(61, 301):
        client = with_token(WatchedClient(volunteer))
        for _ in range(1_100):
            assert client.try_once(LIST, b"") == (NOTED, b"")


def summarize(client, held):
    """Settles the summaries, and fetches nothing. Returns the emergencies that came early."""
    arrived = []
    exchange = Exchange(client, held, arrived.append)
    exchange.settle(WHOLE_SPAN)
    return [notice for notice in arrived if notice.id not in exchange.arrived_ids]


def phones_can_confirm_when_memory_is_full():
    notices = numbered(1_200, [1], range(10, 40))
    post_all(notices)
    fill_memory(1000)
    send_more_requests_than_can_be_remembered()
    sync_without(WatchedClient(10), notices, 1)

    # Each way to confirm works for any number of notices, up to the most that it can name.
    clients = map(WatchedClient, range(11, 40))
    for most, kind in [(179, LIST), (178, FETCH), (len(notices), SUMMARY)]:
        for count in [most >> halvings for halvings in range(8)]:
            client, held, early = next(clients), notices[:count], []
            if kind == SUMMARY:
                early = summarize(client, held)
            else:
                client.ask(kind, (bytes(10) if kind == FETCH else b"") + b"".join(notice.id for notice in held))
            assert early + exchange_with(client, []) == notices[count:], count


def the_largest_notice_and_one_confirmation_of_it_outlast_a_kill(server):
    largest = write_notice(1, 0, TOMORROW, range(101, 301), os.urandom(1000))
    post_all([largest])
    assert exchange_with(WatchedClient(101), []) == [largest]
    server.kill()
    server.wait()

    with fresh_server() as restarted:  # It starts on the killed one's data.
        assert exchange_with(WatchedClient(101), []) == []
        for arrived in in_parallel(lambda each: exchange_with(WatchedClient(each, 64), []), range(102, 301)):
            assert arrived == [largest]
        assert len(WatchedClient(1).receipts(id_of(largest))[0]) == 200

        assert subprocess.run(COMMAND, timeout=30).returncode == 3, "the data is in use"
        check_stops_cleanly(restarted)


def a_bad_roster_is_refused():
    pathlib.Path("roster").write_text("1 short\n")
    assert subprocess.run(COMMAND, timeout=30).returncode == 2


def main():
    write_roster(range(1, 301))

    # These share a server, so that the last one restarts it on a large mailbox.
    with running_server() as server:
        datagrams_of_the_wrong_size_are_ignored()
        scattered_notices_on_bad_links()
        a_large_inbox_costs_little_to_summarize()
        the_largest_notice_and_one_confirmation_of_it_outlast_a_kill(server)

    with fresh_server() as server:
        carried_notices_count_toward_their_authors_quota()
        check_stops_cleanly(server)

    with fresh_server(STET_MEMORY="96M") as server:
        phones_can_confirm_when_memory_is_full()
        check_stops_cleanly(server)

    a_bad_roster_is_refused()


main()
