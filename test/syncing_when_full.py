#!/usr/bin/env python3
"""Checks that phones can get and confirm every notice when the built server's memory is full."""
import hashlib
import random
import shutil
import struct
import sys

sys.dont_write_bytecode = True
from helpers import TOMORROW, check_stops_cleanly, client_of, exchange_with, fill_memory, fresh_server, in_parallel
from helpers import running_server, with_token, write_roster
from watched import WatchedClient, numbered, post_all, sync_without
from client import FETCH, LIST, LISTS, NOTED, NOTICES, SUMMARY
from exchange import WHOLE_SPAN, Exchange, sketch_of
from notices import id_of, write_notice


def post_inbox(count):
    """Has volunteers 1 to 50 post notices for 100. Returns them."""

    def post_share(author):
        client = client_of(author)
        for notice in notices[author - 1 :: 50]:
            client.post(notice)

    notices = [write_notice(1 + number % 50, 2, TOMORROW, [100], b"%020d" % number) for number in range(count)]
    in_parallel(post_share, range(1, 51), 50)
    return notices


def check_sync(volunteer, notices, missing_count):
    client = client_of(volunteer)
    assert sorted(exchange_with(client, notices[missing_count:])) == sorted(notices[:missing_count]), volunteer
    assert client.ask(FETCH, bytes(10)) == (NOTICES, b"")


def with_full_memory(memory, fill, check, is_restarted):
    with running_server(STET_MEMORY=memory):
        notices = fill()
        if not is_restarted:
            check(notices)
    if is_restarted:
        with running_server(STET_MEMORY=memory):
            check(notices)
    shutil.rmtree("data")


def a_phone_with_a_large_inbox_can_sync(memory, count, is_restarted, patience=20):
    def fill():
        notices = post_inbox(count)
        fill_memory(1000, patience=patience)
        return notices

    with_full_memory(memory, fill, lambda notices: check_sync(100, notices, 5), is_restarted)


def only_a_summary_that_is_too_large_falls_back_to_lists():
    """Once posts are refused at 32M, a summary can have at most 3.6 MB. The largest here needs 3.8 MB."""

    def fill():
        notices = post_inbox(30_000)
        client_of(1).post(boats)
        fill_memory(1000, patience=1)
        return notices

    def check(notices):
        client, replies = with_token(client_of(100)), []
        for last in [254, 200, 150, 100, 50, 25, 0]:
            held = sorted(notice.id for notice in notices if notice.id[0] <= last)
            fingerprint = hashlib.sha256(b"".join(held)).digest()[:16]
            header = struct.pack(">BBBI16s", 1, 0, last, len(held), fingerprint)
            replies.append(client.try_once(SUMMARY, header + sketch_of(held, 8)))
            if last == 254:
                assert client_of(1).receipts(id_of(next(each for each in notices[::50] if id_of(each) in held)))[0] == {}

        lists, noted = (LISTS, struct.pack(">8sHHH", id_of(boats), len(boats), 0, len(boats)) + boats), (NOTED, b"")
        assert replies[0] == lists and replies[-2:] == [noted] * 2 and set(replies) == {lists, noted}

    boats = write_notice(1, 0, TOMORROW, [100], b"Boats needed")
    with_full_memory("32M", fill, check, is_restarted=False)


def many_phones_can_sync(memory, text_size, missing_count, patience=20):
    """With no count, the phones hold nothing."""

    def check(notices):
        in_parallel(lambda each: check_sync(each, notices, missing_count or len(notices)), range(101, 301), 16)

    with_full_memory(memory, lambda: fill_memory(text_size, patience=patience), check, is_restarted=False)


def send_more_requests_than_can_be_remembered():
    for volunteer in range(61, 301):
        client = with_token(WatchedClient(volunteer))
        for _ in range(1_100):
            assert client.try_once(LIST, b"") == (NOTED, b"")


def summarize(client, held):
    """Settles the summaries, and fetches nothing. Returns the emergencies that came early."""
    arrived = []
    exchange = Exchange(client, held, arrived.append)
    exchange.settle(WHOLE_SPAN)
    return [notice for notice in arrived if notice.id not in exchange.arrived_ids]


def each_way_to_confirm_works_for_any_number_of_notices():
    notices = numbered(1_200, [1], range(10, 40))
    post_all(notices)
    fill_memory(1000)
    send_more_requests_than_can_be_remembered()
    sync_without(WatchedClient(10), notices, 1)

    # Each way goes up to the most that it can name.
    clients = map(WatchedClient, range(11, 40))
    for most, kind in [(179, LIST), (178, FETCH), (len(notices), SUMMARY)]:
        for count in [most >> halvings for halvings in range(8)]:
            client, held, early = next(clients), notices[:count], []
            if kind == SUMMARY:
                early = summarize(client, held)
            else:
                client.ask(kind, (bytes(10) if kind == FETCH else b"") + b"".join(notice.id for notice in held))
            assert early + exchange_with(client, []) == notices[count:], count


def every_request_is_answered_until_a_full_mailbox_is_all_confirmed(memory, seed):
    """Confirming takes most memory when every phone is equally far along, each in an order of its own.

    Only slow/syncing_when_full.py runs this, since a development build needs more memory than is kept for it.
    """
    draw = random.Random(seed)
    text_size, is_restarted = [(8, True), (1000, False), (1000, True), (8, False)][seed % 4]

    def check(notices):
        clients = [with_token(client_of(volunteer)) for volunteer in range(101, 301)]
        orders = [draw.sample(notices, len(notices)) for _ in clients]
        for client in clients:
            client.ask = client.try_once  # From now on, silence or a refusal fails the test.

        def take_turn(client, order, way):
            ids = b"".join(notice.id for notice in order[done : done + count])
            if way == "fetch":
                kind, pieces = client.ask(FETCH, bytes(10) + ids)
                assert kind == NOTICES and bool(pieces) == (done + count < len(order))
            elif way == "list":
                assert client.ask(LIST, ids) == (NOTED, b"")
            else:
                Exchange(client, order[: done + count], keep=lambda notice: None).settle(way)
                take_turn(client, order, "list")

        done = 0
        while done < len(notices):
            count = draw.choice([1, 25, 50, 178])
            spans = [range(256), range(draw.randrange(256) + 1)]
            ways = draw.choices(["fetch", "list", *spans], [20, 20, 1, 1], k=len(clients))
            in_parallel(lambda turn: take_turn(*turn), zip(clients, orders, ways), 16)
            done += count
        assert all(client.ask(FETCH, bytes(10)) == (NOTICES, b"") for client in clients)
        assert all(client_of(newcomer).ask(FETCH, bytes(10)) == (NOTICES, b"") for newcomer in range(1, 101))

    with_full_memory(memory, lambda: fill_memory(text_size, patience=5), check, is_restarted)


def main():
    write_roster(range(1, 301))
    a_phone_with_a_large_inbox_can_sync("32M", 16_000, is_restarted=True, patience=5)
    only_a_summary_that_is_too_large_falls_back_to_lists()
    many_phones_can_sync("32M", text_size=1000, missing_count=3, patience=5)
    with fresh_server(STET_MEMORY="96M") as server:
        each_way_to_confirm_works_for_any_number_of_notices()
        check_stops_cleanly(server)


if __name__ == "__main__":
    main()
