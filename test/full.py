#!/usr/bin/env python3
"""Checks that phones can get and confirm every notice when the built server's memory is full."""
import concurrent.futures
import shutil
import sys

sys.dont_write_bytecode = True
from helpers import TOMORROW, fill_memory, phone_of, running_server, write_roster
from phone import FETCH, NOTICES, write_notice


def in_parallel(work, items, count):
    with concurrent.futures.ThreadPoolExecutor(count) as pool:
        return list(pool.map(work, items))


def post_inbox(count):
    """Has volunteers 1 to 50 post notices for 100. Returns them."""

    def post_share(author):
        phone = phone_of(author)
        for notice in notices[author - 1 :: 50]:
            phone.post(notice)

    notices = [write_notice(1 + number % 50, 2, TOMORROW, [100], b"%020d" % number) for number in range(count)]
    in_parallel(post_share, range(1, 51), 50)
    return notices


def check_sync(volunteer, notices, missing_count):
    phone = phone_of(volunteer)
    assert sorted(phone.sync(notices[missing_count:])) == sorted(notices[:missing_count]), volunteer
    assert phone.ask(FETCH, bytes(10)) == (NOTICES, b"")


def with_full_memory(memory, fill, check, is_restarted):
    with running_server(STET_MEMORY=memory):
        notices = fill()
        if not is_restarted:
            check(notices)
    if is_restarted:
        with running_server(STET_MEMORY=memory):
            check(notices)
    shutil.rmtree("data")


def a_phone_with_a_large_inbox_can_sync(memory, count, is_restarted):
    def fill():
        notices = post_inbox(count)
        fill_memory(1000)
        return notices

    with_full_memory(memory, fill, lambda notices: check_sync(100, notices, 5), is_restarted)


def many_phones_can_sync(memory, text_size, missing_count):
    """With no count, the phones hold nothing."""

    def check(notices):
        in_parallel(lambda each: check_sync(each, notices, missing_count or len(notices)), range(101, 301), 16)

    with_full_memory(memory, lambda: fill_memory(text_size), check, is_restarted=False)


def main():
    write_roster(range(1, 301))
    a_phone_with_a_large_inbox_can_sync("32M", 16_000, is_restarted=True)


if __name__ == "__main__":
    main()
