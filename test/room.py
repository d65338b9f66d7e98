#!/usr/bin/env python3
"""Checks that requests which save nothing don't take the memory that the built server's posts need."""
import os
import struct
import sys

sys.dont_write_bytecode = True
from helpers import KEYS, TOMORROW, fresh_server, phone_of, write_roster
from phone import FETCH, LIST, NOTICES, POST, POSTED, id_of, write_notice


def send_many(volunteers, count, kind, body):
    """Has each volunteer in turn send a request `count` times. Returns the kinds of the replies."""
    phone, kinds = phone_of(volunteers[0], timeout=30), set()
    phone.ask(LIST, b"")  # This gets a token, which is the same for everyone at this address.
    for volunteer in volunteers:
        phone.key = KEYS[volunteer]
        for sent in range(0, count, 50):
            for _ in range(sent, min(sent + 50, count)):
                signed = struct.pack(">BH4sH8sB", 1, volunteer, os.urandom(4), 64, phone.token, kind) + body
                phone.send(signed + phone.tag(b"request" + signed))
            kinds.update(phone.receive()[4] for _ in range(sent, min(sent + 50, count)))
    return kinds


def posts_are_taken_after_many_fetches(memory, volunteer_count):
    write_roster(range(1, volunteer_count + 1))
    with fresh_server(STET_MEMORY=memory):
        author, step = phone_of(1, timeout=30), volunteer_count // 20
        author.ask(LIST, b"")
        for first in range(1, volunteer_count, step):
            assert send_many(range(first, first + step), 1_100, FETCH, bytes(10)) == {NOTICES}
            rice = write_notice(1, 2, TOMORROW, [2], b"rice %d" % first)
            assert author.try_once(POST, rice) == (POSTED, id_of(rice)), first
        boats = write_notice(1, 0, TOMORROW, [2], b"Boats needed")
        assert author.try_once(POST, boats) == (POSTED, id_of(boats))


def main():
    posts_are_taken_after_many_fetches("16M", 300)


if __name__ == "__main__":
    main()
