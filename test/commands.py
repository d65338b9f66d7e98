#!/usr/bin/env python3
"""Runs the demo phone's commands as a user would, and checks just what they print and exit with."""
import os
import pathlib
import shutil
import sys
from unittest import mock

sys.dont_write_bytecode = True
from helpers import KEYS, TOMORROW, client_of, fresh_server, run, run_apart, running_server, write_roster
from folder_helpers import carried, write
from client import OFFER, TOKEN, Client
from notices import id_of, write_notice


@fresh_server()
def an_emergency_to_oneself_is_shown_as_held_before_it_is_confirmed():
    assert run_apart(1, "oneself", "post", "emergency", "Leave now", "2", "1", "2")[0] == 0
    assert run_apart(1, "oneself", "receipts") == (0, ["Leave now: confirmed by [], and 2 to go"], [])
    assert run_apart(1, "oneself", "sync") == (0, ["held emergency from 1: Leave now"], [])
    assert run_apart(1, "oneself", "sync") == (0, [], [])
    assert run_apart(1, "oneself", "receipts") == (0, ["Leave now: confirmed by [1], and 1 to go"], [])


def a_new_key_shows_the_emergencies_once_more():
    with running_server():
        run(1, "old-key", "post", "emergency", "Boats needed", "2")
        run(1, "old-key", "post", "routine", "Rice", "2")
        assert run_apart(2, "new-key", "sync") == (0, ["emergency from 1: Boats needed", "routine from 1: Rice"], [])

    KEYS[2] = os.urandom(32)
    write_roster(range(1, 10))
    with fresh_server():  # It starts on the first one's data.
        assert run_apart(2, "new-key", "sync") == (0, ["held emergency from 1: Boats needed"], [])
        assert run_apart(2, "new-key", "sync") == (0, [], [])


@fresh_server()
def a_text_is_printed_as_one_harmless_line_and_stored_unchanged():
    road = write_notice(1, 1, TOMORROW, [2], b"Road\nclosed\x1b[2J\xff")
    client_of(1).post(road)
    assert run_apart(2, "escapes", "sync") == (0, ["urgent from 1: Road closed [2J\ufffd"], [])
    assert pathlib.Path(f"escapes/{id_of(road).hex()}.notice").read_bytes() == road


@fresh_server()
def a_refused_post_gives_its_reason_and_stores_nothing():
    for reason, arguments in [(5, ["routine", "Rice", "2", "99"]), (6, ["--hours", "9000", "routine", "Rice", "2"])]:
        why = f"phone: refused, for reason {reason} in PROTOCOL.md"
        assert run_apart(1, "refused", "post", *arguments) == (1, [], [why])
        assert os.listdir("refused") == []
    assert run_apart(2, "unsent", "sync") == (0, [], [])


def no_command_starts_without_a_key():
    for command in ["sync", "receipts", "post routine Rice 2", "write routine Rice 2"]:
        assert run_apart(1, "keyless", *command.split(), has_key=False) == (1, [], ["set PHONE_KEY"])
        assert not os.path.exists("keyless")


@fresh_server()
def receipts_leaves_out_a_notice_that_expired_over_a_week_ago():
    write("late", "--hours", "-169", "routine", "Old", "2")
    id = write("late", "--hours", "-167", "routine", "Late", "2")
    assert run_apart(1, "late", "receipts") == (0, [], [f"phone: {id} hasn't reached the server yet: Late"])


@fresh_server()
def the_smallest_limit_offers_three_notices_at_a_time():
    try_once, pair_counts = Client.try_once, []

    def watched_try(self, kind, body):
        reply = try_once(self, kind, body)
        if kind == OFFER and reply[0] != TOKEN:
            pair_counts.append(len(body) / 24)
        return reply

    ids = [write("seven", f"--hours={hours}", "routine", "Rice", "2") for hours in range(1, 8)]
    shutil.copytree("seven", "narrow")
    with mock.patch.object(Client, "try_once", watched_try):
        assert run(4, "narrow", "--limit", "64", "sync") == (carried(ids), [])
    assert pair_counts == [3, 3, 1]


def main():
    write_roster(range(1, 10))
    an_emergency_to_oneself_is_shown_as_held_before_it_is_confirmed()
    a_new_key_shows_the_emergencies_once_more()
    a_text_is_printed_as_one_harmless_line_and_stored_unchanged()
    a_refused_post_gives_its_reason_and_stores_nothing()
    no_command_starts_without_a_key()
    receipts_leaves_out_a_notice_that_expired_over_a_week_ago()
    the_smallest_limit_offers_three_notices_at_a_time()


main()
