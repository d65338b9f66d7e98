#!/usr/bin/env python3
"""Checks that the demo phone skips damaged files, and confirms nothing that a power cut could take."""
import contextlib
import itertools
import os
import pathlib
import shutil
import sys
from unittest import mock

sys.dont_write_bytecode = True
from helpers import TOMORROW, fresh_server, run, write_roster
from disk import Disk
from folder_helpers import confirmers, post, put_file
from client import FETCH, LIST, SUMMARY, Client
from exchange import sketch_of
from notices import id_of, write_notice


@fresh_server()
def an_empty_file_is_skipped_and_replaced():
    boats = post(2, b"Boats needed at Johi")
    path = put_file("empty", boats, b"")
    output, [warning] = run(2, "empty", "sync")
    assert output == ["emergency from 1: Boats needed at Johi"] and path.name in warning
    assert path.read_bytes() == boats and confirmers(boats) == [2]
    assert run(2, "empty", "sync") == ([], [])


@fresh_server()
def every_command_skips_just_the_files_that_are_not_whole():
    cut = [post(5, b"cut %2d" % size) for size in range(16)]
    zeroed = post(5, b"zeroed")
    bad = [put_file("damaged", notice, notice[:size]) for size, notice in enumerate(cut)]
    bad.append(put_file("damaged", zeroed, zeroed[:-3] + bytes(3)))

    # These match their names, but no notice is like them.
    header = zeroed[:7]
    for contents in [
        write_notice(5, 3, TOMORROW, [5], b"no such urgency"),
        write_notice(5, 0, TOMORROW, [], b"no addressees"),
        write_notice(5, 0, TOMORROW, range(201), b"too many addressees"),
        write_notice(5, 0, TOMORROW, [5], b""),
        write_notice(5, 0, TOMORROW, range(200), bytes(1001)),
        header + b"\2\0\5\0\5repeated addressee",
        header + b"\2\0\5",
        header,
    ]:
        bad.append(put_file("damaged", contents, contents))
    bad.append(pathlib.Path("damaged/folder.notice"))
    bad[-1].mkdir()

    largest, renamed = write_notice(1, 0, TOMORROW, range(200), bytes(1000)), post(5, b"renamed")
    put_file("damaged", largest, largest)
    pathlib.Path("damaged/from Chand.notice").write_bytes(renamed)

    for command, line_count in [(["post", "routine", "rice", "6"], 1), (["receipts"], 1), (["sync"], 19)]:
        output, warnings = run(5, "damaged", *command)
        assert len(output) == line_count and len(warnings) == len(bad), command
        assert all(any(path.name in warning for warning in warnings) for path in bad)

    assert [line.startswith("held") for line in output] == [True] * 2 + [False] * 17
    assert [path.read_bytes() for path in bad[:17]] == cut + [zeroed]
    assert all(confirmers(notice) == [5] for notice in cut + [zeroed, renamed])


@fresh_server()
def a_notice_that_cannot_be_synced_is_not_confirmed():
    rice = post(3, b"Rice at the school")
    with mock.patch("os.fsync", side_effect=OSError), contextlib.suppress(OSError):
        run(3, "unsynced", "sync")
    assert confirmers(rice) == []


def watched_sync(volunteer, folder, disk):
    """Checks each id as the phone names it. Returns the kinds of request that named any."""
    kinds, ask = set(), Client.ask

    def check(kind, ids):
        for id in ids:
            assert id in disk.safe_ids(folder), f"request {kind} names a notice that isn't safe"
            kinds.add(kind)

    def watched_ask(self, kind, body):
        named = {FETCH: body[10:], LIST: body}.get(kind, b"")
        check(kind, [named[at : at + 8] for at in range(0, len(named), 8)])
        return ask(self, kind, body)

    def watched_sketch(ids, width):
        check(SUMMARY, ids)
        return sketch_of(ids, width)

    with (
        mock.patch("os.fsync", disk.fsync),
        mock.patch("client.Client.ask", watched_ask),
        mock.patch("exchange.sketch_of", watched_sketch),
    ):
        run(volunteer, folder, "sync")
    return kinds


@fresh_server()
def whatever_fails_only_notices_that_would_survive_a_power_cut_are_named():
    kinds, folder = set(), pathlib.Path("card/notices")
    for passed_count, missing_count in [(0, 2), (2, 2), (2, 20)]:
        for failing_sync in itertools.count(1):
            notices = [post(4, os.urandom(8)) for _ in range(passed_count + missing_count)]
            for notice in notices[:passed_count]:
                put_file(folder, notice, notice)

            # The second sync starts from whatever the first left behind.
            disk = Disk(failing_sync)
            with contextlib.suppress(OSError):
                kinds |= watched_sync(4, folder, disk)
            has_failed, disk.failing_sync = disk.sync_count >= failing_sync, None
            kinds |= watched_sync(4, folder, disk)
            assert all(confirmers(notice) == [4] for notice in notices)
            assert disk.safe_ids(folder) == set(map(id_of, notices))
            shutil.rmtree("card")
            if not has_failed:
                break
    assert kinds == {FETCH, LIST, SUMMARY}


def main():
    write_roster(range(1, 10))
    an_empty_file_is_skipped_and_replaced()
    every_command_skips_just_the_files_that_are_not_whole()
    a_notice_that_cannot_be_synced_is_not_confirmed()
    whatever_fails_only_notices_that_would_survive_a_power_cut_are_named()


main()
