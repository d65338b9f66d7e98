#!/usr/bin/env python3
"""Runs the demo phone's commands against the built server, and checks what it keeps in its folder.

The test runner sets PROGRAM and PORT, and starts this in an empty folder.
"""
import contextlib
import io
import os
import pathlib
import subprocess
import sys
import time
from unittest import mock

sys.dont_write_bytecode = True
sys.path.insert(0, str(pathlib.Path(__file__).resolve().parent.parent / "demo"))
import phone
from phone import Phone, id_of, write_notice

PORT = int(os.environ["PORT"])
COMMAND = [os.environ["PROGRAM"], "--listen", f"127.0.0.1:{PORT}", "--data", "data", "--roster", "roster"]
KEYS = {volunteer: os.urandom(32) for volunteer in range(1, 10)}
TOMORROW = int(time.time()) + 86400
AUTHOR = Phone(("127.0.0.1", PORT), 1, KEYS[1])


def run(volunteer, folder, *command):
    """Returns the lines of a command's standard output, and of its standard error."""
    os.environ["PHONE_KEY"] = KEYS[volunteer].hex()
    sys.argv = ["phone", "--server", f"127.0.0.1:{PORT}", str(volunteer), str(folder), *command]
    with contextlib.redirect_stdout(io.StringIO()) as output, contextlib.redirect_stderr(io.StringIO()) as errors:
        phone.main()
    return output.getvalue().splitlines(), errors.getvalue().splitlines()


def post(addressee, text):
    notice = write_notice(1, 0, TOMORROW, [addressee], text)
    AUTHOR.post(notice)
    return notice


def confirmers(notice):
    return list(AUTHOR.receipts(id_of(notice))[0])


def put_file(folder, notice, contents):
    """Writes under a notice's name, and like cp, syncs nothing."""
    path = pathlib.Path(folder, f"{id_of(notice).hex()}.notice")
    path.parent.mkdir(parents=True, exist_ok=True)
    path.write_bytes(contents)
    return path


def an_empty_file_is_skipped_and_replaced():
    boats = post(2, b"Boats needed at Johi")
    path = put_file("empty", boats, b"")
    output, [warning] = run(2, "empty", "sync")
    assert output == ["emergency from 1: Boats needed at Johi"] and path.name in warning
    assert path.read_bytes() == boats and confirmers(boats) == [2]
    assert run(2, "empty", "sync") == ([], [])


def a_notice_that_cannot_be_synced_is_not_confirmed():
    rice = post(3, b"Rice at the school")
    with mock.patch("os.fsync", side_effect=OSError), contextlib.suppress(OSError):
        run(3, "unsynced", "sync")
    assert confirmers(rice) == []


def main():
    pathlib.Path("roster").write_text("".join(f"{each} {key.hex()}\n" for each, key in KEYS.items()))
    server = subprocess.Popen(COMMAND, stdout=subprocess.PIPE)
    try:
        assert server.stdout.readline() == b"ready\n"
        an_empty_file_is_skipped_and_replaced()
        a_notice_that_cannot_be_synced_is_not_confirmed()
    finally:
        server.kill()


main()
