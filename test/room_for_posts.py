#!/usr/bin/env python3
"""Checks that requests which save nothing don't take the memory that the built server's posts need."""
import os
import random
import struct
import sys

sys.dont_write_bytecode = True
from helpers import KEYS, TOMORROW, client_of, fill_memory, fresh_server, with_token, write_roster
from client import CARRY, FETCH, LIST, NOTICES, OFFER, POST, POSTED, RECEIPTS, SUMMARY
from exchange import sketch_of
from notices import id_of, write_notice


def send_many(volunteers, count, kind, body):
    """Has each volunteer in turn send a request `count` times. Returns the kinds of the replies."""
    client, kinds = with_token(client_of(volunteers[0])), set()  # One token does for everyone at this address.
    for volunteer in volunteers:
        client.key = KEYS[volunteer]
        for sent in range(0, count, 50):
            for _ in range(sent, min(sent + 50, count)):
                signed = struct.pack(">BH4sH8sB", 1, volunteer, os.urandom(4), 64, client.token, kind) + body
                client.send(signed + client.tag(b"request" + signed))
            kinds.update(client.receive()[4] for _ in range(sent, min(sent + 50, count)))
    return kinds


def posts_are_taken_after_many_fetches(memory, volunteer_count):
    write_roster(range(1, volunteer_count + 1))
    with fresh_server(STET_MEMORY=memory):
        author, step = with_token(client_of(1)), volunteer_count // 20
        for first in range(1, volunteer_count, step):
            assert send_many(range(first, first + step), 1_100, FETCH, bytes(10)) == {NOTICES}
            rice = write_notice(1, 2, TOMORROW, [2], b"rice %d" % first)
            assert author.try_once(POST, rice) == (POSTED, id_of(rice)), first
        boats = write_notice(1, 0, TOMORROW, [2], b"Boats needed")
        assert author.try_once(POST, boats) == (POSTED, id_of(boats))


def requests_that_save_nothing_leave_as_much_room_for_notices(memory, volunteer_count):
    write_roster(range(volunteer_count))
    with fresh_server(STET_MEMORY=memory):
        capacity = len(fill_memory(1000, patience=1))

    expired = write_notice(1, 0, 0, [2], b"expired")
    requests = [
        (FETCH, bytes(10)),
        (LIST, bytes(8)),
        (RECEIPTS, bytes(10)),
        (SUMMARY, struct.pack(">BBBI16s", 1, 0, 255, 0, b"") + sketch_of([], 1)),
        (OFFER, bytes(24)),
        (CARRY, bytes(16) + expired),
        (POST, expired),
        (99, b""),
    ]

    # They may come from a few volunteers or from all, and when the mailbox is empty or nearly full.
    draw = random.Random(1)
    for count in [32, 300, 2_100]:
        with fresh_server(STET_MEMORY=memory):
            posted_count = 0
            for share in [0, draw.uniform(0.3, 0.8), 0.95]:
                if wanted := int(share * capacity) - posted_count:
                    posted_count += len(fill_memory(1000, wanted, patience=1))
                senders = draw.sample(range(301, volunteer_count), 12 * volunteer_count // count)
                for at, request in enumerate(requests):
                    send_many(senders[at :: len(requests)], count, *request)
            posted_count += len(fill_memory(1000, patience=1))

            # The runtime measures memory by its pages, which blurs it by up to 1 MB, or 65 of these notices.
            assert posted_count >= capacity - 65, (count, posted_count, capacity)


def main():
    posts_are_taken_after_many_fetches("16M", 300)
    requests_that_save_nothing_leave_as_much_room_for_notices("32M", 12_000)


if __name__ == "__main__":
    main()
