#!/usr/bin/env python3
"""Checks what the demo phone does with the emergencies that a failed summary brings."""
import itertools
import os
import pathlib
import select
import shutil
import socket
import sys
import time
from unittest import mock

sys.dont_write_bytecode = True
from helpers import PORT, TOMORROW, fresh_server, result_of, run, running_server, start_apart, write_roster
from folder_helpers import AUTHOR, confirmers, put_file
from client import LARGER, LIST, LISTS, NOTED, SUMMARY, Client
from notices import URGENCIES, id_of, write_notice

BOATS_LINE = "emergency from 1: Boats needed at Johi"


def post_full_inbox(folder):
    """Posts 102 notices for 2, who holds 40. Returns them, boats first, and the lines for the other missing ones."""
    expires = int(time.time()) + 7200
    rice = sorted((write_notice(1, 2, expires, [2], b"rice %d" % i) for i in range(100)), key=id_of)
    boats = write_notice(1, 0, expires, [2], b"Boats needed at Johi")
    road = write_notice(1, 1, expires, [2], b"Road closed")
    for notice in [*rice, road, boats]:
        AUTHOR.post(notice)
    for notice in rice[:40]:
        put_file(folder, notice, notice)
    lines = ["urgent from 1: Road closed"] + [f"routine from 1: {notice.text.decode()}" for notice in rice[40:]]
    return [boats, road, *rice], lines


@fresh_server()
def an_emergency_is_stored_before_the_request_that_follows_a_failed_summary():
    ask, steps = Client.ask, []

    def watched_ask(self, kind, body):
        is_stored = os.path.exists(f"early/{id_of(boats).hex()}.notice")
        reply = ask(self, kind, body)
        steps.append((is_stored, kind, reply[0]))
        return reply

    [boats, *_], lines = post_full_inbox("early")
    with mock.patch.object(Client, "ask", watched_ask):
        assert run(2, "early", "sync") == ([BOATS_LINE] + lines, [])
    assert steps[:2] == [(False, SUMMARY, LISTS), (True, LIST, NOTED)]
    times, unconfirmed = AUTHOR.receipts(id_of(boats))
    assert (list(times), unconfirmed) == ([2], 0)


@fresh_server()
def an_early_emergency_that_is_already_held_is_not_printed_as_new():
    notices, lines = post_full_inbox("copied")
    put_file("copied", notices[0], notices[0])
    assert run(2, "copied", "sync") == ([f"held {BOATS_LINE}"] + lines, [])
    assert [confirmers(notice) for notice in notices] == [[2]] * 102


def an_early_emergency_is_shown_and_kept_when_the_server_stops():
    with running_server() as server, socket.socket(type=socket.SOCK_DGRAM) as relay:
        [boats, *_], lines = post_full_inbox("cut-off")
        relay.bind(("127.0.0.1", 0))
        relay.settimeout(30)
        sync = start_apart(2, "cut-off", "--server", "%s:%d" % relay.getsockname(), "sync")
        while True:
            datagram, sender = relay.recvfrom(2048)
            if sender[1] != PORT:
                phone_address = sender
                relay.sendto(datagram, ("127.0.0.1", PORT))
                continue
            relay.sendto(datagram, phone_address)
            if datagram[4] == LISTS:
                break
        server.kill()

        # Even through a pipe, the line is out before the next request.
        while relay.recv(2048)[17] != LIST:
            pass
        was_printed = bool(select.select([sync.stdout], [], [], 0)[0])

    assert result_of(sync, timeout=60)[:2] == (1, [BOATS_LINE]) and was_printed
    assert pathlib.Path(f"cut-off/{id_of(boats).hex()}.notice").read_bytes() == boats
    with running_server():
        assert confirmers(boats) == []
        assert run(2, "cut-off", "sync") == (lines, [])
        assert confirmers(boats) == [2]
    shutil.rmtree("data")


def each_emergency_is_printed_once_however_the_summaries_are_split():
    ask, early = Client.ask, set()

    def watched_ask(self, kind, body):
        reply_kind, reply = ask(self, kind, body)
        if reply_kind in (LARGER, LISTS) and len(reply) > 5:
            early.add(reply_kind)
        return reply_kind, reply

    def some(count, urgency, quarter):
        notices = (write_notice(1, urgency, TOMORROW, [2], b"%d" % i) for i in itertools.count())
        return list(itertools.islice((each for each in notices if id_of(each)[0] // 64 == quarter), count))

    # The first emergency is all that's missing of the first quarter, which can be settled before it's sent.
    emergencies = [some(1, 0, quarter)[0] for quarter in range(4)]
    held, missing = some(100, 2, 1), sorted(some(120, 2, 1)[100:] + some(10, 2, 3), key=id_of)
    lines = [f"{URGENCIES[notice.urgency]} from 1: {notice.text.decode()}" for notice in emergencies + missing]
    for limit in ["64", "128", "200", "512"]:
        with fresh_server(), mock.patch.object(Client, "ask", watched_ask):
            for notice in emergencies + held + missing:
                AUTHOR.post(notice)
            for notice in held:
                put_file(f"split-{limit}", notice, notice)
            assert run(2, f"split-{limit}", "--limit", limit, "sync") == (lines, []), limit
            assert all(confirmers(notice) == [2] for notice in emergencies + held + missing)
    assert early == {LARGER, LISTS}


def main():
    write_roster(range(1, 10))
    an_emergency_is_stored_before_the_request_that_follows_a_failed_summary()
    an_early_emergency_that_is_already_held_is_not_printed_as_new()
    an_early_emergency_is_shown_and_kept_when_the_server_stops()
    each_emergency_is_printed_once_however_the_summaries_are_split()


main()
