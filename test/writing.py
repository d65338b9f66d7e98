#!/usr/bin/env python3
"""Checks what the demo phone's `write` stores, and which notices it and `post` refuse."""
import contextlib
import itertools
import os
import pathlib
import shutil
import sys
import time
from unittest import mock

sys.dont_write_bytecode = True
from helpers import KEYS, fresh_server, run, run_apart, write_roster
from disk import Disk
from client import Client, Refused
from notices import Notice, id_of, seal_of


def writing_needs_no_network_and_outlasts_a_power_cut():
    example = bytes.fromhex("00010000000001010002426f617473")
    assert seal_of(example, b"\1" * 32).hex() == "e1a2502b9525ed1fa8f2e5bb2b04157b"

    for failing_sync in itertools.count(1):
        disk, folder = Disk(failing_sync), pathlib.Path(f"village-{failing_sync}/notices")
        with (
            mock.patch("os.fsync", disk.fsync),
            mock.patch("client.socket", None),
            contextlib.suppress(OSError),
        ):
            output, warnings = run(1, folder, "write", "--hours", "1", "urgent", "Boats", "3", "2")
            break
        assert all(path.with_suffix(".seal").name in disk.safe_files(folder) for path in folder.glob("*.notice"))

    [path] = folder.glob("*.notice")
    notice = Notice(path.read_bytes())
    id = id_of(notice).hex()
    assert (output, warnings) == ([f"written {id}"], []) and disk.sync_count < failing_sync
    assert disk.safe_files(folder) == {f"{id}.notice": notice, f"{id}.seal": seal_of(notice, KEYS[1])}
    assert (notice.author, notice.urgency, list(notice.addressees), notice.text) == (1, 1, [2, 3], b"Boats")
    assert 3000 < notice.expires - time.time() <= 3600


def a_malformed_notice_is_not_written():
    for word, arguments in [
        ("text", ["routine", "", "2"]),
        ("text", ["routine", "é" * 500 + "x", "2"]),
        ("encode", ["routine", b"\xff", "2"]),
        *[("addressees", ["routine", "rice", *map(str, range(count))]) for count in [201, 256]],
        *[("number", ["routine", "rice", addressee]) for addressee in ["-1", "65536"]],
        *[("expiry", [f"--hours={hours}", "routine", "rice", "2"]) for hours in ["1e9", "-1e9", "inf", "nan"]],
    ]:
        code, output, [why] = run_apart(1, "unwritten", "write", *arguments)
        assert (code, output) == (1, []) and word in why, why
        assert not os.path.exists("unwritten")
    assert run_apart(1, "unwritten", "write", "routine", "é" * 500, "0", *map(str, range(200)))[0] == 0


def post_says_at_once_what_is_wrong_with_a_notice():
    """No server is running, so it can't be the one to say."""
    for why, arguments in [
        ("its text must be 1 to 1000 bytes", ["ٻ" * 720, "2"]),
        ("a volunteer's number is from 0 to 65535", ["Boats", "70000"]),
        ("it has over 200 addressees", ["Boats", *map(str, range(256))]),
        ("its expiry is out of range", ["Boats", "2", "--hours", "nan"]),
    ]:
        result = run_apart(1, "unposted", "post", "urgent", *arguments)
        assert result == (1, [], [f"phone: the notice would be malformed: {why}"]), result
        assert not os.path.exists("unposted")


@fresh_server()
def post_refuses_just_what_write_does():
    def outcome(command, arguments):
        """Returns why it was refused, or else None. The server must take whatever is sent as well formed."""
        shutil.rmtree("alike", ignore_errors=True)
        with mock.patch.object(Client, "send", autospec=True, side_effect=Client.send) as send:
            try:
                run(1, "alike", command, *arguments)
            except SystemExit as stop:
                assert not send.called and not os.path.exists("alike"), arguments
                return stop.code
            except Refused as refusal:
                assert refusal.reason != b"\1", arguments

    for hours, text, addressees in itertools.product(
        ["1", "-1", "-1e9", "1e9", "inf", "nan"],
        ["x", "é" * 500, "", "é" * 500 + "x", "\udcff"],
        [[2], [2] * 300, [0, 65535], range(200), range(201), range(256), [-1], [65536]],
    ):
        arguments = [f"--hours={hours}", "routine", text, *map(str, addressees)]
        assert outcome("post", arguments) == outcome("write", arguments), arguments


def main():
    write_roster(range(1, 10))
    writing_needs_no_network_and_outlasts_a_power_cut()
    a_malformed_notice_is_not_written()
    post_says_at_once_what_is_wrong_with_a_notice()
    post_refuses_just_what_write_does()


main()
