#!/usr/bin/env python3
"""Runs the demo phone's commands against the built server, and checks what it keeps in its folder."""
import contextlib
import io
import itertools
import os
import pathlib
import random
import select
import shutil
import socket
import sys
import time
from unittest import mock

sys.dont_write_bytecode = True
from helpers import KEYS, PORT, TOMORROW, fresh_server, result_of, run, run_apart, run_to, running_server
from helpers import start_apart, write_roster
from client import CARRY, FETCH, LARGER, LIST, LISTS, NOTED, OFFER, REFUSED, SUMMARY, TRY_LATER, Client, Refused
from exchange import sketch_of
from notices import URGENCIES, Notice, id_of, seal_of, write_notice

EXPIRIES = itertools.count(TOMORROW)
AUTHOR = Client(("127.0.0.1", PORT), 1, KEYS[1])


def post(addressee, text):
    notice = write_notice(1, 0, TOMORROW, [addressee], text)
    AUTHOR.post(notice)
    return notice


def confirmers(notice):
    return list(AUTHOR.receipts(id_of(notice))[0])


def put_file(folder, notice, contents):
    """Writes under a notice's name, and like cp, syncs nothing."""
    path = pathlib.Path(folder, f"{id_of(notice).hex()}.notice")
    path.parent.mkdir(parents=True, exist_ok=True)
    path.write_bytes(contents)
    return path


@fresh_server()
def an_empty_file_is_skipped_and_replaced():
    boats = post(2, b"Boats needed at Johi")
    path = put_file("empty", boats, b"")
    output, [warning] = run(2, "empty", "sync")
    assert output == ["emergency from 1: Boats needed at Johi"] and path.name in warning
    assert path.read_bytes() == boats and confirmers(boats) == [2]
    assert run(2, "empty", "sync") == ([], [])


@fresh_server()
def a_notice_that_cannot_be_synced_is_not_confirmed():
    rice = post(3, b"Rice at the school")
    with mock.patch("os.fsync", side_effect=OSError), contextlib.suppress(OSError):
        run(3, "unsynced", "sync")
    assert confirmers(rice) == []


@fresh_server()
def a_held_notice_is_not_printed_as_new_when_the_phones_clock_is_fast():
    boats, rice = post(7, b"Boats needed at Johi"), write_notice(1, 2, TOMORROW, [7], b"Rice")
    AUTHOR.post(rice)
    for notice in [boats, rice]:
        put_file("fast", notice, notice)
    with mock.patch("time.time", return_value=TOMORROW):
        assert run(7, "fast", "sync") == (["held emergency from 1: Boats needed at Johi"], [])
    assert confirmers(boats) == confirmers(rice) == [7]
    assert run(7, "fast", "sync") == ([], [])


class Disk:
    """Knows what a power cut would be sure to leave: each file and folder as it was when last synced."""

    def __init__(self, failing_sync):
        self.synced, self.sync_count, self.failing_sync = {}, 0, failing_sync

    def fsync(self, descriptor):
        self.sync_count += 1
        if self.sync_count == self.failing_sync:
            raise OSError("the sync failed")
        inode = os.fstat(descriptor).st_ino
        for path in [pathlib.Path(), *pathlib.Path().rglob("*")]:
            if path.parts[:1] != ("data",) and path.stat().st_ino == inode:
                self.synced[inode] = self.contents(path)

    def contents(self, path):
        return {each.name: each.stat().st_ino for each in path.iterdir()} if path.is_dir() else path.read_bytes()

    def safe_files(self, folder):
        entries = self.synced.get(os.stat(".").st_ino, {})
        for name in folder.parts:
            entries = self.synced.get(entries.get(name), {})
        return {name: self.synced.get(inode, b"") for name, inode in entries.items()}

    def safe_ids(self, folder):
        return {id_of(contents) for name, contents in self.safe_files(folder).items() if name.endswith(".notice")}


def watched_sync(volunteer, folder, disk):
    """Checks each id as the phone names it. Returns the kinds of request that named any."""
    kinds, ask = set(), Client.ask

    def check(kind, ids):
        for id in ids:
            assert id in disk.safe_ids(folder), f"request {kind} names a notice that isn't safe"
            kinds.add(kind)

    def watched_ask(self, kind, body):
        named = {FETCH: body[10:], LIST: body}.get(kind, b"")
        check(kind, [named[at : at + 8] for at in range(0, len(named), 8)])
        return ask(self, kind, body)

    def watched_sketch(ids, width):
        check(SUMMARY, ids)
        return sketch_of(ids, width)

    with (
        mock.patch("os.fsync", disk.fsync),
        mock.patch("client.Client.ask", watched_ask),
        mock.patch("exchange.sketch_of", watched_sketch),
    ):
        run(volunteer, folder, "sync")
    return kinds


@fresh_server()
def whatever_fails_only_notices_that_would_survive_a_power_cut_are_named():
    kinds, folder = set(), pathlib.Path("card/notices")
    for passed_count, missing_count in [(0, 2), (2, 2), (2, 20)]:
        for failing_sync in itertools.count(1):
            notices = [post(4, os.urandom(8)) for _ in range(passed_count + missing_count)]
            for notice in notices[:passed_count]:
                put_file(folder, notice, notice)

            # The second sync starts from whatever the first left behind.
            disk = Disk(failing_sync)
            with contextlib.suppress(OSError):
                kinds |= watched_sync(4, folder, disk)
            has_failed, disk.failing_sync = disk.sync_count >= failing_sync, None
            kinds |= watched_sync(4, folder, disk)
            assert all(confirmers(notice) == [4] for notice in notices)
            assert disk.safe_ids(folder) == set(map(id_of, notices))
            shutil.rmtree("card")
            if not has_failed:
                break
    assert kinds == {FETCH, LIST, SUMMARY}


@fresh_server()
def every_command_skips_just_the_files_that_are_not_whole():
    cut = [post(5, b"cut %2d" % size) for size in range(16)]
    zeroed = post(5, b"zeroed")
    bad = [put_file("damaged", notice, notice[:size]) for size, notice in enumerate(cut)]
    bad.append(put_file("damaged", zeroed, zeroed[:-3] + bytes(3)))

    # These match their names, but no notice is like them.
    header = zeroed[:7]
    for contents in [
        write_notice(5, 3, TOMORROW, [5], b"no such urgency"),
        write_notice(5, 0, TOMORROW, [], b"no addressees"),
        write_notice(5, 0, TOMORROW, range(201), b"too many addressees"),
        write_notice(5, 0, TOMORROW, [5], b""),
        write_notice(5, 0, TOMORROW, range(200), bytes(1001)),
        header + b"\2\0\5\0\5repeated addressee",
        header + b"\2\0\5",
        header,
    ]:
        bad.append(put_file("damaged", contents, contents))
    bad.append(pathlib.Path("damaged/folder.notice"))
    bad[-1].mkdir()

    largest, renamed = write_notice(1, 0, TOMORROW, range(200), bytes(1000)), post(5, b"renamed")
    put_file("damaged", largest, largest)
    pathlib.Path("damaged/from Chand.notice").write_bytes(renamed)

    for command, line_count in [(["post", "routine", "rice", "6"], 1), (["receipts"], 1), (["sync"], 19)]:
        output, warnings = run(5, "damaged", *command)
        assert len(output) == line_count and len(warnings) == len(bad), command
        assert all(any(path.name in warning for warning in warnings) for path in bad)

    assert [line.startswith("held") for line in output] == [True] * 2 + [False] * 17
    assert [path.read_bytes() for path in bad[:17]] == cut + [zeroed]
    assert all(confirmers(notice) == [5] for notice in cut + [zeroed, renamed])


def writing_needs_no_network_and_outlasts_a_power_cut():
    example = bytes.fromhex("00010000000001010002426f617473")
    assert seal_of(example, b"\1" * 32).hex() == "e1a2502b9525ed1fa8f2e5bb2b04157b"

    for failing_sync in itertools.count(1):
        disk, folder = Disk(failing_sync), pathlib.Path(f"village-{failing_sync}/notices")
        with (
            mock.patch("os.fsync", disk.fsync),
            mock.patch("client.socket", None),
            contextlib.suppress(OSError),
        ):
            output, warnings = run(1, folder, "write", "--hours", "1", "urgent", "Boats", "3", "2")
            break
        assert all(path.with_suffix(".seal").name in disk.safe_files(folder) for path in folder.glob("*.notice"))

    [path] = folder.glob("*.notice")
    notice = Notice(path.read_bytes())
    id = id_of(notice).hex()
    assert (output, warnings) == ([f"written {id}"], []) and disk.sync_count < failing_sync
    assert disk.safe_files(folder) == {f"{id}.notice": notice, f"{id}.seal": seal_of(notice, KEYS[1])}
    assert (notice.author, notice.urgency, list(notice.addressees), notice.text) == (1, 1, [2, 3], b"Boats")
    assert 3000 < notice.expires - time.time() <= 3600


def a_malformed_notice_is_not_written():
    for word, arguments in [
        ("text", ["routine", "", "2"]),
        ("text", ["routine", "é" * 500 + "x", "2"]),
        ("encode", ["routine", b"\xff", "2"]),
        *[("addressees", ["routine", "rice", *map(str, range(count))]) for count in [201, 256]],
        *[("number", ["routine", "rice", addressee]) for addressee in ["-1", "65536"]],
        *[("expiry", [f"--hours={hours}", "routine", "rice", "2"]) for hours in ["1e9", "-1e9", "inf", "nan"]],
    ]:
        code, output, [why] = run_apart(1, "unwritten", "write", *arguments)
        assert (code, output) == (1, []) and word in why, why
        assert not os.path.exists("unwritten")
    assert run_apart(1, "unwritten", "write", "routine", "é" * 500, "0", *map(str, range(200)))[0] == 0


def post_says_at_once_what_is_wrong_with_a_notice():
    """No server is running, so it can't be the one to say."""
    for why, arguments in [
        ("its text must be 1 to 1000 bytes", ["ٻ" * 720, "2"]),
        ("a volunteer's number is from 0 to 65535", ["Boats", "70000"]),
        ("it has over 200 addressees", ["Boats", *map(str, range(256))]),
        ("its expiry is out of range", ["Boats", "2", "--hours", "nan"]),
    ]:
        result = run_apart(1, "unposted", "post", "urgent", *arguments)
        assert result == (1, [], [f"phone: the notice would be malformed: {why}"]), result
        assert not os.path.exists("unposted")


@fresh_server()
def post_refuses_just_what_write_does():
    def outcome(command, arguments):
        """Returns why it was refused, or else None. The server must take whatever is sent as well formed."""
        shutil.rmtree("alike", ignore_errors=True)
        with mock.patch.object(Client, "send", autospec=True, side_effect=Client.send) as send:
            try:
                run(1, "alike", command, *arguments)
            except SystemExit as stop:
                assert not send.called and not os.path.exists("alike"), arguments
                return stop.code
            except Refused as refusal:
                assert refusal.reason != b"\1", arguments

    for hours, text, addressees in itertools.product(
        ["1", "-1", "-1e9", "1e9", "inf", "nan"],
        ["x", "é" * 500, "", "é" * 500 + "x", "\udcff"],
        [[2], [2] * 300, [0, 65535], range(200), range(201), range(256), [-1], [65536]],
    ):
        arguments = [f"--hours={hours}", "routine", text, *map(str, addressees)]
        assert outcome("post", arguments) == outcome("write", arguments), arguments


def write(folder, *arguments):
    """Has phone 1 write a notice, and returns its id in hex."""
    [line], [] = run(1, folder, "write", *arguments)
    return line.removeprefix("written ")


def put_sealed(folder, text, urgency=2, expires=TOMORROW):
    """Copies in a notice that 1 wrote for 2, and its seal. Returns its id in hex."""
    notice = write_notice(1, urgency, expires, [2], text)
    put_file(folder, notice, notice).with_suffix(".seal").write_bytes(seal_of(notice, KEYS[1]))
    return id_of(notice).hex()


def recorded_sync(volunteer, folder, *options):
    """Returns a sync's output, the number of pairs in each of its offers, and how many carries it sent."""
    with mock.patch.object(Client, "ask", autospec=True, side_effect=Client.ask) as ask:
        output, [] = run(volunteer, folder, *options, "sync")
    sent = [call.args[1:] for call in ask.call_args_list]
    return output, [len(body) / 24 for kind, body in sent if kind == OFFER], sum(kind == CARRY for kind, _ in sent)


def carried(ids):
    return [f"carried {id}" for id in ids]


def notices_are_carried_out_of_a_village():
    rice = write("phone-1", "routine", "Rice at the school", "2", "3")
    boats = write("phone-1", "emergency", "Boats needed at Johi", "3")
    assert len(os.listdir("phone-1")) == 4
    for folder in ["phone-2", "phone-4"]:
        shutil.copytree("phone-1", folder)

    with fresh_server():
        assert recorded_sync(2, "phone-2") == (carried([boats, rice]), [2], 2)
        assert recorded_sync(4, "phone-4") == ([], [2], 0)
        output, [] = run(1, "phone-1", "receipts")
        assert sorted(output) == [
            "Boats needed at Johi: confirmed by [], and 1 to go",
            "Rice at the school: confirmed by [2], and 1 to go",
        ]
        output, [] = run(3, "phone-3", "sync")
        assert output == ["emergency from 1: Boats needed at Johi", "routine from 1: Rice at the school"]


@fresh_server()
def each_live_sealed_notice_is_offered_once_and_carried_in_order():
    ids = [put_sealed("boat", b"rice", i // 40, TOMORROW + i % 40) for i in range(120)]
    for id in ids[::3]:
        AUTHOR.post(pathlib.Path(f"boat/{id}.notice").read_bytes())
    put_sealed("boat", b"expired", expires=1)
    os.remove(f"boat/{put_sealed('boat', b'unsealed')}.seal")
    for suffix in ["notice", "seal"]:
        shutil.copy(f"boat/{ids[1]}.{suffix}", f"boat/copy.{suffix}")
        os.rename(f"boat/{ids[2]}.{suffix}", f"boat/renamed.{suffix}")
    os.rename(f"boat/{ids[4]}.notice", "boat/from Chand.notice")

    new = [id for id in ids if id not in ids[::3]]
    assert recorded_sync(4, "boat") == (carried(new), [19] * 6 + [6], 80)
    assert recorded_sync(4, "boat", "--limit", "1472") == ([], [59, 59, 2], 0)


def check_own_notice_arrives(folder, failed, sound):
    """Checks that phone 4's sync names some notices, carries the others, and then gets its own."""
    road = write_notice(5, 1, next(EXPIRIES), [4], b"Road closed")
    Client(("127.0.0.1", PORT), 5, KEYS[5]).post(road)
    files = set(os.listdir(folder))
    output, warnings = run(4, folder, "sync")
    assert output == carried(sound) + ["urgent from 5: Road closed"], output
    assert len(warnings) == len(failed) and all(any(word in line for line in warnings) for word in failed), warnings
    assert files < set(os.listdir(folder))


@fresh_server()
def bad_seals_and_refusals_do_not_stop_a_sync():
    failed = [write("mixed", "emergency", text, to) for text, to in [("empty", "2"), ("flipped", "2"), ("lost", "99")]]
    sound = write("mixed", "routine", "sound", "2")
    empty, flipped, _ = [pathlib.Path(f"mixed/{id}.seal") for id in failed]
    empty.write_bytes(b"")
    seal = flipped.read_bytes()
    flipped.write_bytes(bytes([seal[0] ^ 1]) + seal[1:])
    check_own_notice_arrives("mixed", failed, [sound])

    for damage in [os.mkdir, os.mkfifo, lambda path: path.symlink_to("gone"), lambda path: path.write_bytes(bytes(17))]:
        failed.append(put_sealed("mixed", os.urandom(8)))
        path = pathlib.Path(f"mixed/{failed[-1]}.seal")
        path.unlink()
        damage(path)
    check_own_notice_arrives("mixed", failed, [])


@fresh_server()
def a_bad_link_or_a_busy_server_leaves_carrying_to_the_next_sync():
    try_once = Client.try_once
    for folder, is_hit, reply, try_count, failed_count in [
        ("busy", lambda kind, body: kind == CARRY and len(body) > 500, (REFUSED, TRY_LATER), 3, 3),
        ("narrow", lambda kind, body: len(body) > 500, None, 20, 3),
        ("silent", lambda kind, body: kind == CARRY, None, 40, 6),
        ("no-offers", lambda kind, body: kind == OFFER, None, 20, 6),
        ("old-server", lambda kind, body: kind in (CARRY, OFFER), (REFUSED, b"\1"), 1, 6),
    ]:
        hits = []

        def faulty_try(self, kind, body):
            if not is_hit(kind, body):
                return try_once(self, kind, body)
            hits.append(kind)
            if reply is None:
                raise TimeoutError
            return reply

        sizes = [1000, 900, 800, 30, 20, 10]
        ids = [put_sealed(folder, os.urandom(size), expires=next(EXPIRIES)) for size in sizes]
        failed, sound = ids[:failed_count], ids[failed_count:]
        with mock.patch.object(Client, "try_once", faulty_try):
            check_own_notice_arrives(folder, ["can't offer"] if is_hit(OFFER, b"") else failed, sound)
        assert len(hits) == try_count, folder
        check_own_notice_arrives(folder, [], failed)


@fresh_server()
def a_carried_file_that_cannot_be_synced_does_not_stop_a_sync():
    id, fsync = put_sealed("worn", b"worn"), os.fsync

    def failing_fsync(descriptor):
        if os.path.samestat(os.fstat(descriptor), os.stat(f"worn/{id}.notice")):
            raise OSError("the sync failed")
        fsync(descriptor)

    with mock.patch("os.fsync", failing_fsync):
        check_own_notice_arrives("worn", [], [id])


@fresh_server()
def a_notice_that_is_still_on_its_way_hides_no_receipts():
    arrived = write("author", "routine", "arrived", "2")
    assert run(1, "author", "sync") == (carried([arrived]), [])
    on_its_way = write("author", "routine", "on its way", "2")
    output, [warning] = run(1, "author", "receipts")
    assert output == ["arrived: confirmed by [], and 1 to go"] and on_its_way in warning


@fresh_server()
def notices_that_the_server_does_not_know_hide_no_receipts():
    for number in range(6):
        run(4, "unknown", "post", "routine", f"notice {number}", "2")
    whole = next(pathlib.Path("unknown").glob("*.notice"))
    cut = whole.with_name(f"{whole.stem} (1).notice")
    cut.write_bytes(whole.read_bytes()[:-2])
    forged = put_file("unknown", *[write_notice(4, 2, TOMORROW, [2], b"forged")] * 2)

    code, output, warnings = run_apart(4, "unknown", "receipts")
    assert (code, sorted(output)) == (0, [f"notice {number}: confirmed by [], and 1 to go" for number in range(6)])
    assert len(warnings) == 2 and all(any(path.name in line for line in warnings) for path in [cut, forged])


@fresh_server()
def no_other_file_changes_an_authors_receipts():
    folder, draw = pathlib.Path("littered"), random.Random(1)
    for text in ["Boats", "Rice", "Tents"]:
        run(4, folder, "post", "routine", text, "2", "3")
    sound, lines = [path.read_bytes() for path in folder.iterdir()], sorted(run(4, folder, "receipts")[0])

    for _ in range(200):
        damaged = bytearray(draw.choice(sound))
        at = draw.randrange(len(damaged))
        damaged[at : at + draw.choice([1, 99])] = draw.choice([b"", bytes([damaged[at] ^ draw.randrange(1, 256)])])
        path = folder / draw.choice([f"{id_of(damaged).hex()}.notice", "copy.notice", "ٻ\udcff\n.notice"])
        path.write_bytes(damaged)
        output, warnings = run(4, folder, "receipts")
        assert sorted(output) == lines and len(warnings) <= 1, damaged
        path.unlink()


BOATS_LINE = "emergency from 1: Boats needed at Johi"


def post_full_inbox(folder):
    """Posts 102 notices for 2, who holds 40. Returns them, boats first, and the lines for the other missing ones."""
    expires = int(time.time()) + 7200
    rice = sorted((write_notice(1, 2, expires, [2], b"rice %d" % i) for i in range(100)), key=id_of)
    boats = write_notice(1, 0, expires, [2], b"Boats needed at Johi")
    road = write_notice(1, 1, expires, [2], b"Road closed")
    for notice in [*rice, road, boats]:
        AUTHOR.post(notice)
    for notice in rice[:40]:
        put_file(folder, notice, notice)
    lines = ["urgent from 1: Road closed"] + [f"routine from 1: {notice.text.decode()}" for notice in rice[40:]]
    return [boats, road, *rice], lines


def an_emergency_is_stored_before_the_request_that_follows_a_failed_summary():
    ask, steps = Client.ask, []

    def watched_ask(self, kind, body):
        is_stored = os.path.exists(f"early/{id_of(boats).hex()}.notice")
        reply = ask(self, kind, body)
        steps.append((is_stored, kind, reply[0]))
        return reply

    with fresh_server():
        [boats, *_], lines = post_full_inbox("early")
        with mock.patch.object(Client, "ask", watched_ask):
            assert run(2, "early", "sync") == ([BOATS_LINE] + lines, [])
        assert steps[:2] == [(False, SUMMARY, LISTS), (True, LIST, NOTED)]
        times, unconfirmed = AUTHOR.receipts(id_of(boats))
        assert (list(times), unconfirmed) == ([2], 0)


def an_early_emergency_that_is_already_held_is_not_printed_as_new():
    with fresh_server():
        notices, lines = post_full_inbox("copied")
        put_file("copied", notices[0], notices[0])
        assert run(2, "copied", "sync") == ([f"held {BOATS_LINE}"] + lines, [])
        assert [confirmers(notice) for notice in notices] == [[2]] * 102


def an_early_emergency_is_shown_and_kept_when_the_server_stops():
    with running_server() as server, socket.socket(type=socket.SOCK_DGRAM) as relay:
        [boats, *_], lines = post_full_inbox("cut-off")
        relay.bind(("127.0.0.1", 0))
        relay.settimeout(30)
        sync = start_apart(2, "cut-off", "--server", "%s:%d" % relay.getsockname(), "sync")
        while True:
            datagram, sender = relay.recvfrom(2048)
            if sender[1] != PORT:
                phone_address = sender
                relay.sendto(datagram, ("127.0.0.1", PORT))
                continue
            relay.sendto(datagram, phone_address)
            if datagram[4] == LISTS:
                break
        server.kill()

        # Even through a pipe, the line is out before the next request.
        while relay.recv(2048)[17] != LIST:
            pass
        was_printed = bool(select.select([sync.stdout], [], [], 0)[0])

    assert result_of(sync, timeout=60)[:2] == (1, [BOATS_LINE]) and was_printed
    assert pathlib.Path(f"cut-off/{id_of(boats).hex()}.notice").read_bytes() == boats
    with running_server():
        assert confirmers(boats) == []
        assert run(2, "cut-off", "sync") == (lines, [])
        assert confirmers(boats) == [2]
    shutil.rmtree("data")


def each_emergency_is_printed_once_however_the_summaries_are_split():
    ask, early = Client.ask, set()

    def watched_ask(self, kind, body):
        reply_kind, reply = ask(self, kind, body)
        if reply_kind in (LARGER, LISTS) and len(reply) > 5:
            early.add(reply_kind)
        return reply_kind, reply

    def some(count, urgency, quarter):
        notices = (write_notice(1, urgency, TOMORROW, [2], b"%d" % i) for i in itertools.count())
        return list(itertools.islice((each for each in notices if id_of(each)[0] // 64 == quarter), count))

    # The first emergency is all that's missing of the first quarter, which can be settled before it's sent.
    emergencies = [some(1, 0, quarter)[0] for quarter in range(4)]
    held, missing = some(100, 2, 1), sorted(some(120, 2, 1)[100:] + some(10, 2, 3), key=id_of)
    lines = [f"{URGENCIES[notice.urgency]} from 1: {notice.text.decode()}" for notice in emergencies + missing]
    for limit in ["64", "128", "200", "512"]:
        with fresh_server(), mock.patch.object(Client, "ask", watched_ask):
            for notice in emergencies + held + missing:
                AUTHOR.post(notice)
            for notice in held:
                put_file(f"split-{limit}", notice, notice)
            assert run(2, f"split-{limit}", "--limit", limit, "sync") == (lines, []), limit
            assert all(confirmers(notice) == [2] for notice in emergencies + held + missing)
    assert early == {LARGER, LISTS}


def characters_that_the_output_lacks_are_printed_as_question_marks():
    with fresh_server():
        run(1, "sindhi-1", "post", "emergency", "ٻيڙيون گهرجن", "2")
        run(1, "sindhi-1", "post", "urgent", "Road closed", "2")
        lines = ["emergency from 1: ?????? ?????", "urgent from 1: Road closed"]
        assert run_apart(2, "sindhi-2", "sync", encoding="cp1252") == (0, lines, [])
        assert run_apart(2, "sindhi-2", "sync", encoding="cp1252") == (0, [], [])

        id = write("sindhi-1", "routine", "چانور é", "2")
        code, output, warnings = run_apart(1, "sindhi-1", "receipts", encoding="cp1252")
        assert code == 0 and "?????? ?????: confirmed by [2], and 0 to go" in output
        assert warnings == [f"phone: {id} hasn't reached the server yet: ????? é"]


def each_addressee_is_shown_an_emergency_that_was_copied_in():
    bund, rice = write("bund-1", "emergency", "Bund breached", "2", "3"), write("bund-1", "routine", "Rice", "2", "3")
    line = "held emergency from 1: Bund breached"
    shutil.copytree("bund-1", "bund-2")
    with fresh_server():
        assert run(2, "bund-2", "sync") == ([line] + carried([bund, rice]), [])
        assert run(2, "bund-2", "sync") == ([], [])
        for folder in ["bund-3", "bund-4"]:
            shutil.copytree("bund-2", folder)
        assert run(3, "bund-3", "sync") == ([line], [])
        assert run(4, "bund-4", "sync") == ([], [])
        assert [list(AUTHOR.receipts(bytes.fromhex(id))[0]) for id in [bund, rice]] == [[2, 3]] * 2


def held_emergencies_are_shown_by_expiry_even_with_no_network():
    for number in range(10):
        notice = write_notice(1, 0, TOMORROW + number, [2], b"%d" % number)
        path = put_file("offline", notice, notice)
    shutil.copy(path, "offline/copy.notice")
    for urgency, expires, addressee in [(0, 1, 2), (0, TOMORROW, 3), (1, TOMORROW, 2), (2, TOMORROW, 2)]:
        put_file("offline", *[write_notice(1, urgency, expires, [addressee], b"unprinted")] * 2)

    for lines in [[f"held emergency from 1: {number}" for number in range(10)], []]:
        output = io.StringIO()
        with mock.patch("socket.getaddrinfo", side_effect=OSError), contextlib.suppress(OSError):
            run_to(output, sys.stderr, 2, "offline", "sync")
        assert output.getvalue().splitlines() == lines


def an_emergency_is_not_confirmed_until_the_output_works():
    unread_end, broken_pipe = os.pipe()
    os.close(unread_end)
    for folder, options in [("broken", {"stdout": broken_pipe}), ("closed", {"preexec_fn": lambda: os.close(1)})]:
        with fresh_server():
            leave = post(2, b"Leave now")
            for _ in range(2):
                assert run_apart(2, folder, "sync", **options)[0] != 0 and confirmers(leave) == []
            assert run_apart(2, folder, "sync") == (0, ["held emergency from 1: Leave now"], [])
            assert confirmers(leave) == [2]
            assert run_apart(2, folder, "sync") == (0, [], [])


class Killed(BaseException):
    pass


class Trouble:
    """Counts a sync's requests, writes and disk syncs, and raises an exception at one of them."""

    def __init__(self, steps_left, exception):
        self.steps_left, self.exception = steps_left, exception

    def before(self, action):
        def step(*arguments):
            self.steps_left -= 1
            if self.steps_left == 0:
                raise self.exception
            return action(*arguments)

        return step


def troubled_sync(volunteer, folder, draw):
    """Returns the lines that got past the output's buffer, and whether the sync had no trouble."""
    trouble, screen = Trouble(draw.randrange(1, 30), draw.choice([OSError, Killed])), io.BytesIO()
    screen.write = trouble.before(screen.write)
    encoding, now = draw.choice(["utf-8", "cp1252", "ascii", None]), time.time()
    output = encoding and io.TextIOWrapper(screen, encoding)
    clock = draw.choice([[now], [now], [now + 2 * 86400], [now, now + 2 * 86400]])
    with (
        mock.patch("os.fsync", trouble.before(os.fsync)),
        mock.patch.object(Client, "ask", trouble.before(Client.ask)),
        mock.patch("time.time", lambda: draw.choice(clock)),
        contextlib.suppress(OSError, Killed, UnicodeError),
    ):
        run_to(output, io.StringIO(), volunteer, folder, "--limit", draw.choice(["64", "512"]), "sync")
        if output:
            output.flush()
    is_clean, trouble.steps_left = trouble.steps_left > 0, -1
    return screen.getvalue().decode(errors="replace").splitlines(), is_clean


@fresh_server()
def whatever_happens_an_emergency_is_shown_before_it_is_confirmed(seed):
    draw, emergencies, shown, settled = random.Random(seed), [], {2: set(), 3: set()}, {2: set(), 3: set()}
    folders = {volunteer: pathlib.Path(f"drawn-{seed}-{volunteer}") for volunteer in shown}
    for folder in folders.values():
        folder.mkdir()

    def check(volunteer, lines, is_clean):
        numbers = [int(line.split()[-1]) for line in lines if "emergency from 1: " in line]
        assert len(numbers) == len(set(numbers)) and not settled[volunteer] & set(numbers), f"{seed}: shown again"
        shown[volunteer].update(numbers)
        settled[volunteer].update(numbers if is_clean else [])
        for number, notice in enumerate(emergencies):
            assert number in shown[volunteer] or volunteer not in confirmers(notice), f"{seed}: confirmed unseen"

    for _ in range(12):
        volunteer, other = draw.sample([2, 3], 2)
        for _ in range(draw.choice([0, 0, 20])):  # These make a first summary fail.
            AUTHOR.post(write_notice(1, 2, next(EXPIRIES), [volunteer], b"rice"))
        text = f"{draw.choice(['Boats', 'ٻيڙيون'])} {len(emergencies)}".encode()
        notice = write_notice(1, 0, next(EXPIRIES), [2, 3], text)
        emergencies.append(notice)
        AUTHOR.post(notice)
        if draw.random() < 0.3:
            put_file(folders[volunteer], notice, notice)
        if draw.random() < 0.3:
            shutil.copytree(folders[other], folders[volunteer], dirs_exist_ok=True)
        check(volunteer, *troubled_sync(volunteer, folders[volunteer], draw))

    for volunteer, folder in folders.items():
        check(volunteer, run(volunteer, folder, "sync")[0], True)
    assert all(confirmers(notice) == [2, 3] for notice in emergencies)


def main():
    write_roster(range(1, 10))
    an_empty_file_is_skipped_and_replaced()
    a_notice_that_cannot_be_synced_is_not_confirmed()
    a_held_notice_is_not_printed_as_new_when_the_phones_clock_is_fast()
    whatever_fails_only_notices_that_would_survive_a_power_cut_are_named()
    every_command_skips_just_the_files_that_are_not_whole()
    writing_needs_no_network_and_outlasts_a_power_cut()
    a_malformed_notice_is_not_written()
    post_refuses_just_what_write_does()

    post_says_at_once_what_is_wrong_with_a_notice()
    notices_are_carried_out_of_a_village()
    bad_seals_and_refusals_do_not_stop_a_sync()
    each_live_sealed_notice_is_offered_once_and_carried_in_order()
    a_bad_link_or_a_busy_server_leaves_carrying_to_the_next_sync()
    a_carried_file_that_cannot_be_synced_does_not_stop_a_sync()
    a_notice_that_is_still_on_its_way_hides_no_receipts()
    notices_that_the_server_does_not_know_hide_no_receipts()
    no_other_file_changes_an_authors_receipts()

    an_emergency_is_stored_before_the_request_that_follows_a_failed_summary()
    an_early_emergency_that_is_already_held_is_not_printed_as_new()
    an_early_emergency_is_shown_and_kept_when_the_server_stops()
    each_emergency_is_printed_once_however_the_summaries_are_split()

    characters_that_the_output_lacks_are_printed_as_question_marks()
    each_addressee_is_shown_an_emergency_that_was_copied_in()
    held_emergencies_are_shown_by_expiry_even_with_no_network()
    an_emergency_is_not_confirmed_until_the_output_works()
    for seed in range(20):
        whatever_happens_an_emergency_is_shown_before_it_is_confirmed(seed)


main()
