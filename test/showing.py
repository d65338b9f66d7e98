#!/usr/bin/env python3
"""Checks that the demo phone shows each emergency before it confirms it, and no held notice as new."""
import contextlib
import io
import os
import pathlib
import random
import shutil
import sys
import time
from unittest import mock

sys.dont_write_bytecode = True
from helpers import TOMORROW, fresh_server, run, run_apart, run_to, write_roster
from folder_helpers import AUTHOR, EXPIRIES, carried, confirmers, post, put_file, write
from client import Client
from notices import write_notice


@fresh_server()
def a_held_notice_is_not_printed_as_new_when_the_phones_clock_is_fast():
    boats, rice = post(7, b"Boats needed at Johi"), write_notice(1, 2, TOMORROW, [7], b"Rice")
    AUTHOR.post(rice)
    for notice in [boats, rice]:
        put_file("fast", notice, notice)
    with mock.patch("time.time", return_value=TOMORROW):
        assert run(7, "fast", "sync") == (["held emergency from 1: Boats needed at Johi"], [])
    assert confirmers(boats) == confirmers(rice) == [7]
    assert run(7, "fast", "sync") == ([], [])


@fresh_server()
def characters_that_the_output_lacks_are_printed_as_question_marks():
    run(1, "sindhi-1", "post", "emergency", "ٻيڙيون گهرجن", "2")
    run(1, "sindhi-1", "post", "urgent", "Road closed", "2")
    lines = ["emergency from 1: ?????? ?????", "urgent from 1: Road closed"]
    assert run_apart(2, "sindhi-2", "sync", encoding="cp1252") == (0, lines, [])
    assert run_apart(2, "sindhi-2", "sync", encoding="cp1252") == (0, [], [])

    id = write("sindhi-1", "routine", "چانور é", "2")
    code, output, warnings = run_apart(1, "sindhi-1", "receipts", encoding="cp1252")
    assert code == 0 and "?????? ?????: confirmed by [2], and 0 to go" in output
    assert warnings == [f"phone: {id} hasn't reached the server yet: ????? é"]


def each_addressee_is_shown_an_emergency_that_was_copied_in():
    bund, rice = write("bund-1", "emergency", "Bund breached", "2", "3"), write("bund-1", "routine", "Rice", "2", "3")
    line = "held emergency from 1: Bund breached"
    shutil.copytree("bund-1", "bund-2")
    with fresh_server():
        assert run(2, "bund-2", "sync") == ([line] + carried([bund, rice]), [])
        assert run(2, "bund-2", "sync") == ([], [])
        for folder in ["bund-3", "bund-4"]:
            shutil.copytree("bund-2", folder)
        assert run(3, "bund-3", "sync") == ([line], [])
        assert run(4, "bund-4", "sync") == ([], [])
        assert [list(AUTHOR.receipts(bytes.fromhex(id))[0]) for id in [bund, rice]] == [[2, 3]] * 2


def held_emergencies_are_shown_by_expiry_even_with_no_network():
    for number in range(10):
        notice = write_notice(1, 0, TOMORROW + number, [2], b"%d" % number)
        path = put_file("offline", notice, notice)
    shutil.copy(path, "offline/copy.notice")
    for urgency, expires, addressee in [(0, 1, 2), (0, TOMORROW, 3), (1, TOMORROW, 2), (2, TOMORROW, 2)]:
        put_file("offline", *[write_notice(1, urgency, expires, [addressee], b"unprinted")] * 2)

    for lines in [[f"held emergency from 1: {number}" for number in range(10)], []]:
        output = io.StringIO()
        with mock.patch("socket.getaddrinfo", side_effect=OSError), contextlib.suppress(OSError):
            run_to(output, sys.stderr, 2, "offline", "sync")
        assert output.getvalue().splitlines() == lines


def an_emergency_is_not_confirmed_until_the_output_works():
    unread_end, broken_pipe = os.pipe()
    os.close(unread_end)
    for folder, options in [("broken", {"stdout": broken_pipe}), ("closed", {"preexec_fn": lambda: os.close(1)})]:
        with fresh_server():
            leave = post(2, b"Leave now")
            for _ in range(2):
                assert run_apart(2, folder, "sync", **options)[0] != 0 and confirmers(leave) == []
            assert run_apart(2, folder, "sync") == (0, ["held emergency from 1: Leave now"], [])
            assert confirmers(leave) == [2]
            assert run_apart(2, folder, "sync") == (0, [], [])


class Killed(BaseException):
    pass


class Trouble:
    """Counts a sync's requests, writes and disk syncs, and raises an exception at one of them."""

    def __init__(self, steps_left, exception):
        self.steps_left, self.exception = steps_left, exception

    def before(self, action):
        def step(*arguments):
            self.steps_left -= 1
            if self.steps_left == 0:
                raise self.exception
            return action(*arguments)

        return step


def troubled_sync(volunteer, folder, draw):
    """Returns the lines that got past the output's buffer, and whether the sync had no trouble."""
    trouble, screen = Trouble(draw.randrange(1, 30), draw.choice([OSError, Killed])), io.BytesIO()
    screen.write = trouble.before(screen.write)
    encoding, now = draw.choice(["utf-8", "cp1252", "ascii", None]), time.time()
    output = encoding and io.TextIOWrapper(screen, encoding)
    clock = draw.choice([[now], [now], [now + 2 * 86400], [now, now + 2 * 86400]])
    with (
        mock.patch("os.fsync", trouble.before(os.fsync)),
        mock.patch.object(Client, "ask", trouble.before(Client.ask)),
        mock.patch("time.time", lambda: draw.choice(clock)),
        contextlib.suppress(OSError, Killed, UnicodeError),
    ):
        run_to(output, io.StringIO(), volunteer, folder, "--limit", draw.choice(["64", "512"]), "sync")
        if output:
            output.flush()
    is_clean, trouble.steps_left = trouble.steps_left > 0, -1
    return screen.getvalue().decode(errors="replace").splitlines(), is_clean


@fresh_server()
def whatever_happens_an_emergency_is_shown_before_it_is_confirmed(seed):
    draw, emergencies, shown, settled = random.Random(seed), [], {2: set(), 3: set()}, {2: set(), 3: set()}
    folders = {volunteer: pathlib.Path(f"drawn-{seed}-{volunteer}") for volunteer in shown}
    for folder in folders.values():
        folder.mkdir()

    def check(volunteer, lines, is_clean):
        numbers = [int(line.split()[-1]) for line in lines if "emergency from 1: " in line]
        assert len(numbers) == len(set(numbers)) and not settled[volunteer] & set(numbers), f"{seed}: shown again"
        shown[volunteer].update(numbers)
        settled[volunteer].update(numbers if is_clean else [])
        for number, notice in enumerate(emergencies):
            assert number in shown[volunteer] or volunteer not in confirmers(notice), f"{seed}: confirmed unseen"

    for _ in range(12):
        volunteer, other = draw.sample([2, 3], 2)
        for _ in range(draw.choice([0, 0, 20])):  # These make a first summary fail.
            AUTHOR.post(write_notice(1, 2, next(EXPIRIES), [volunteer], b"rice"))
        text = f"{draw.choice(['Boats', 'ٻيڙيون'])} {len(emergencies)}".encode()
        notice = write_notice(1, 0, next(EXPIRIES), [2, 3], text)
        emergencies.append(notice)
        AUTHOR.post(notice)
        if draw.random() < 0.3:
            put_file(folders[volunteer], notice, notice)
        if draw.random() < 0.3:
            shutil.copytree(folders[other], folders[volunteer], dirs_exist_ok=True)
        check(volunteer, *troubled_sync(volunteer, folders[volunteer], draw))

    for volunteer, folder in folders.items():
        check(volunteer, run(volunteer, folder, "sync")[0], True)
    assert all(confirmers(notice) == [2, 3] for notice in emergencies)


def main():
    write_roster(range(1, 10))
    a_held_notice_is_not_printed_as_new_when_the_phones_clock_is_fast()
    characters_that_the_output_lacks_are_printed_as_question_marks()
    each_addressee_is_shown_an_emergency_that_was_copied_in()
    held_emergencies_are_shown_by_expiry_even_with_no_network()
    an_emergency_is_not_confirmed_until_the_output_works()
    for seed in range(20):
        whatever_happens_an_emergency_is_shown_before_it_is_confirmed(seed)


main()
