#!/usr/bin/env python3
"""Runs the demo phone's commands against the built server, and checks what it keeps in its folder.

The test runner sets PROGRAM and PORT, and starts this in an empty folder.
"""
import contextlib
import io
import itertools
import os
import pathlib
import shutil
import subprocess
import sys
import time
from unittest import mock

sys.dont_write_bytecode = True
sys.path.insert(0, str(pathlib.Path(__file__).resolve().parent.parent / "demo"))
import phone
from phone import FETCH, LIST, SUMMARY, Phone, id_of, seal_of, sketch_of, write_notice

PORT = int(os.environ["PORT"])
COMMAND = [os.environ["PROGRAM"], "--listen", f"127.0.0.1:{PORT}", "--data", "data", "--roster", "roster"]
KEYS = {volunteer: os.urandom(32) for volunteer in range(1, 10)}
TOMORROW = int(time.time()) + 86400
AUTHOR = Phone(("127.0.0.1", PORT), 1, KEYS[1])


def run(volunteer, folder, *command):
    """Returns the lines of a command's standard output, and of its standard error."""
    os.environ["PHONE_KEY"] = KEYS[volunteer].hex()
    sys.argv = ["phone", "--server", f"127.0.0.1:{PORT}", str(volunteer), str(folder), *command]
    with contextlib.redirect_stdout(io.StringIO()) as output, contextlib.redirect_stderr(io.StringIO()) as errors:
        phone.main()
    return output.getvalue().splitlines(), errors.getvalue().splitlines()


def post(addressee, text):
    notice = write_notice(1, 0, TOMORROW, [addressee], text)
    AUTHOR.post(notice)
    return notice


def confirmers(notice):
    return list(AUTHOR.receipts(id_of(notice))[0])


def put_file(folder, notice, contents):
    """Writes under a notice's name, and like cp, syncs nothing."""
    path = pathlib.Path(folder, f"{id_of(notice).hex()}.notice")
    path.parent.mkdir(parents=True, exist_ok=True)
    path.write_bytes(contents)
    return path


def an_empty_file_is_skipped_and_replaced():
    boats = post(2, b"Boats needed at Johi")
    path = put_file("empty", boats, b"")
    output, [warning] = run(2, "empty", "sync")
    assert output == ["emergency from 1: Boats needed at Johi"] and path.name in warning
    assert path.read_bytes() == boats and confirmers(boats) == [2]
    assert run(2, "empty", "sync") == ([], [])


def a_notice_that_cannot_be_synced_is_not_confirmed():
    rice = post(3, b"Rice at the school")
    with mock.patch("os.fsync", side_effect=OSError), contextlib.suppress(OSError):
        run(3, "unsynced", "sync")
    assert confirmers(rice) == []


class Disk:
    """Knows what a power cut would be sure to leave: each file and folder as it was when last synced."""

    def __init__(self, failing_sync):
        self.synced, self.sync_count, self.failing_sync = {}, 0, failing_sync

    def fsync(self, descriptor):
        self.sync_count += 1
        if self.sync_count == self.failing_sync:
            raise OSError("the sync failed")
        inode = os.fstat(descriptor).st_ino
        for path in [pathlib.Path(), *pathlib.Path().rglob("*")]:
            if path.parts[:1] != ("data",) and path.stat().st_ino == inode:
                self.synced[inode] = self.contents(path)

    def contents(self, path):
        return {each.name: each.stat().st_ino for each in path.iterdir()} if path.is_dir() else path.read_bytes()

    def safe_files(self, folder):
        entries = self.synced.get(os.stat(".").st_ino, {})
        for name in folder.parts:
            entries = self.synced.get(entries.get(name), {})
        return {name: self.synced.get(inode, b"") for name, inode in entries.items()}

    def safe_ids(self, folder):
        return {id_of(contents) for name, contents in self.safe_files(folder).items() if name.endswith(".notice")}


def watched_sync(volunteer, folder, disk):
    """Checks each id as the phone names it. Returns the kinds of request that named any."""
    kinds, ask = set(), Phone.ask

    def check(kind, ids):
        for id in ids:
            assert id in disk.safe_ids(folder), f"request {kind} names a notice that isn't safe"
            kinds.add(kind)

    def watched_ask(self, kind, body):
        named = {FETCH: body[10:], LIST: body}.get(kind, b"")
        check(kind, [named[at : at + 8] for at in range(0, len(named), 8)])
        return ask(self, kind, body)

    def watched_sketch(ids, width):
        check(SUMMARY, ids)
        return sketch_of(ids, width)

    with (
        mock.patch("os.fsync", disk.fsync),
        mock.patch("phone.Phone.ask", watched_ask),
        mock.patch("phone.sketch_of", watched_sketch),
    ):
        run(volunteer, folder, "sync")
    return kinds


def whatever_fails_only_notices_that_would_survive_a_power_cut_are_named():
    kinds, folder = set(), pathlib.Path("card/notices")
    for passed_count, missing_count in [(0, 2), (2, 2), (2, 20)]:
        for failing_sync in itertools.count(1):
            notices = [post(4, os.urandom(8)) for _ in range(passed_count + missing_count)]
            for notice in notices[:passed_count]:
                put_file(folder, notice, notice)

            # The second sync starts from whatever the first left behind.
            disk = Disk(failing_sync)
            with contextlib.suppress(OSError):
                kinds |= watched_sync(4, folder, disk)
            has_failed, disk.failing_sync = disk.sync_count >= failing_sync, None
            kinds |= watched_sync(4, folder, disk)
            assert all(confirmers(notice) == [4] for notice in notices)
            assert disk.safe_ids(folder) == set(map(id_of, notices))
            shutil.rmtree("card")
            if not has_failed:
                break
    assert kinds == {FETCH, LIST, SUMMARY}


def every_command_skips_just_the_files_that_are_not_whole():
    cut = [post(5, b"cut %2d" % size) for size in range(16)]
    zeroed = post(5, b"zeroed")
    bad = [put_file("damaged", notice, notice[:size]) for size, notice in enumerate(cut)]
    bad.append(put_file("damaged", zeroed, zeroed[:-3] + bytes(3)))

    # These match their names, but no notice is like them.
    header = zeroed[:7]
    for contents in [
        write_notice(5, 3, TOMORROW, [5], b"no such urgency"),
        write_notice(5, 0, TOMORROW, [], b"no addressees"),
        write_notice(5, 0, TOMORROW, range(201), b"too many addressees"),
        write_notice(5, 0, TOMORROW, [5], b""),
        write_notice(5, 0, TOMORROW, range(200), bytes(1001)),
        header + b"\2\0\5\0\5repeated addressee",
        header + b"\2\0\5",
        header,
    ]:
        bad.append(put_file("damaged", contents, contents))
    bad.append(pathlib.Path("damaged/folder.notice"))
    bad[-1].mkdir()

    largest, renamed = write_notice(1, 0, TOMORROW, range(200), bytes(1000)), post(5, b"renamed")
    put_file("damaged", largest, largest)
    pathlib.Path("damaged/from Chand.notice").write_bytes(renamed)

    for command, line_count in [(["post", "routine", "rice", "6"], 1), (["receipts"], 1), (["sync"], 17)]:
        output, warnings = run(5, "damaged", *command)
        assert len(output) == line_count and len(warnings) == len(bad), command
        assert all(any(path.name in warning for warning in warnings) for path in bad)

    assert [path.read_bytes() for path in bad[:17]] == cut + [zeroed]
    assert all(confirmers(notice) == [5] for notice in cut + [zeroed, renamed])


def writing_needs_no_network_and_outlasts_a_power_cut():
    example = bytes.fromhex("00010000000001010002426f617473")
    assert seal_of(example, b"\1" * 32).hex() == "e1a2502b9525ed1fa8f2e5bb2b04157b"

    for failing_sync in itertools.count(1):
        disk, folder = Disk(failing_sync), pathlib.Path(f"village-{failing_sync}/notices")
        with (
            mock.patch("os.fsync", disk.fsync),
            mock.patch("phone.socket", None),
            contextlib.suppress(OSError),
        ):
            output, warnings = run(1, folder, "write", "--hours", "1", "urgent", "Boats", "3", "2")
            break
        assert all(path.with_suffix(".seal").name in disk.safe_files(folder) for path in folder.glob("*.notice"))

    [path] = folder.glob("*.notice")
    notice = path.read_bytes()
    id = id_of(notice).hex()
    assert (output, warnings) == ([f"written {id}"], []) and disk.sync_count < failing_sync
    assert disk.safe_files(folder) == {f"{id}.notice": notice, f"{id}.seal": seal_of(notice, KEYS[1])}
    author, urgency, expires, addressees, text = phone.read_notice(notice)
    assert (author, urgency, addressees, text) == (1, 1, (2, 3), b"Boats") and 3000 < expires - time.time() <= 3600


def a_malformed_notice_is_not_written():
    def write(*arguments):
        command = [sys.executable, phone.__file__, "1", "unwritten", "write", *arguments]
        return subprocess.run(command, env=os.environ | {"PHONE_KEY": KEYS[1].hex()}, capture_output=True, text=True)

    for word, arguments in [
        ("text", ["routine", "", "2"]),
        ("text", ["routine", "é" * 500 + "x", "2"]),
        ("encode", ["routine", b"\xff", "2"]),
        *[("addressees", ["routine", "rice", *map(str, range(count))]) for count in [201, 256]],
        *[("number", ["routine", "rice", addressee]) for addressee in ["-1", "65536"]],
        *[("expiry", [f"--hours={hours}", "routine", "rice", "2"]) for hours in ["1e9", "-1e9", "inf", "nan"]],
    ]:
        result = write(*arguments)
        [why] = result.stderr.splitlines()
        assert (result.returncode, result.stdout) == (1, "") and word in why, why
        assert not os.path.exists("unwritten")
    assert write("routine", "é" * 500, "0", *map(str, range(200))).returncode == 0


def main():
    pathlib.Path("roster").write_text("".join(f"{each} {key.hex()}\n" for each, key in KEYS.items()))
    server = subprocess.Popen(COMMAND, stdout=subprocess.PIPE)
    try:
        assert server.stdout.readline() == b"ready\n"
        an_empty_file_is_skipped_and_replaced()
        a_notice_that_cannot_be_synced_is_not_confirmed()
        whatever_fails_only_notices_that_would_survive_a_power_cut_are_named()
        every_command_skips_just_the_files_that_are_not_whole()
        writing_needs_no_network_and_outlasts_a_power_cut()
        a_malformed_notice_is_not_written()
    finally:
        server.kill()


main()
