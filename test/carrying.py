#!/usr/bin/env python3
"""Checks that the demo phone carries sealed notices, and that none of them keeps it from its own."""
import os
import pathlib
import shutil
import sys
from unittest import mock

sys.dont_write_bytecode = True
from helpers import KEYS, TOMORROW, client_of, fresh_server, run, write_roster
from folder_helpers import AUTHOR, EXPIRIES, carried, put_file, write
from client import CARRY, OFFER, REFUSED, TRY_LATER, Client
from notices import id_of, seal_of, write_notice


def put_sealed(folder, text, urgency=2, expires=TOMORROW):
    """Copies in a notice that 1 wrote for 2, and its seal. Returns its id in hex."""
    notice = write_notice(1, urgency, expires, [2], text)
    put_file(folder, notice, notice).with_suffix(".seal").write_bytes(seal_of(notice, KEYS[1]))
    return id_of(notice).hex()


def recorded_sync(volunteer, folder, *options):
    """Returns a sync's output, the number of pairs in each of its offers, and how many carries it sent."""
    with mock.patch.object(Client, "ask", autospec=True, side_effect=Client.ask) as ask:
        output, [] = run(volunteer, folder, *options, "sync")
    sent = [call.args[1:] for call in ask.call_args_list]
    return output, [len(body) / 24 for kind, body in sent if kind == OFFER], sum(kind == CARRY for kind, _ in sent)


def notices_are_carried_out_of_a_village():
    rice = write("phone-1", "routine", "Rice at the school", "2", "3")
    boats = write("phone-1", "emergency", "Boats needed at Johi", "3")
    assert len(os.listdir("phone-1")) == 4
    for folder in ["phone-2", "phone-4"]:
        shutil.copytree("phone-1", folder)

    with fresh_server():
        assert recorded_sync(2, "phone-2") == (carried([boats, rice]), [2], 2)
        assert recorded_sync(4, "phone-4") == ([], [2], 0)
        output, [] = run(1, "phone-1", "receipts")
        assert sorted(output) == [
            "Boats needed at Johi: confirmed by [], and 1 to go",
            "Rice at the school: confirmed by [2], and 1 to go",
        ]
        output, [] = run(3, "phone-3", "sync")
        assert output == ["emergency from 1: Boats needed at Johi", "routine from 1: Rice at the school"]


@fresh_server()
def each_live_sealed_notice_is_offered_once_and_carried_in_order():
    ids = [put_sealed("boat", b"rice", i // 40, TOMORROW + i % 40) for i in range(120)]
    for id in ids[::3]:
        AUTHOR.post(pathlib.Path(f"boat/{id}.notice").read_bytes())
    put_sealed("boat", b"expired", expires=1)
    os.remove(f"boat/{put_sealed('boat', b'unsealed')}.seal")
    for suffix in ["notice", "seal"]:
        shutil.copy(f"boat/{ids[1]}.{suffix}", f"boat/copy.{suffix}")
        os.rename(f"boat/{ids[2]}.{suffix}", f"boat/renamed.{suffix}")
    os.rename(f"boat/{ids[4]}.notice", "boat/from Chand.notice")

    new = [id for id in ids if id not in ids[::3]]
    assert recorded_sync(4, "boat") == (carried(new), [19] * 6 + [6], 80)
    assert recorded_sync(4, "boat", "--limit", "1472") == ([], [59, 59, 2], 0)


def check_own_notice_arrives(folder, failed, sound):
    """Checks that phone 4's sync names some notices, carries the others, and then gets its own."""
    road = write_notice(5, 1, next(EXPIRIES), [4], b"Road closed")
    client_of(5).post(road)
    files = set(os.listdir(folder))
    output, warnings = run(4, folder, "sync")
    assert output == carried(sound) + ["urgent from 5: Road closed"], output
    assert len(warnings) == len(failed) and all(any(word in line for line in warnings) for word in failed), warnings
    assert files < set(os.listdir(folder))


@fresh_server()
def bad_seals_and_refusals_do_not_stop_a_sync():
    failed = [write("mixed", "emergency", text, to) for text, to in [("empty", "2"), ("flipped", "2"), ("lost", "99")]]
    sound = write("mixed", "routine", "sound", "2")
    empty, flipped, _ = [pathlib.Path(f"mixed/{id}.seal") for id in failed]
    empty.write_bytes(b"")
    seal = flipped.read_bytes()
    flipped.write_bytes(bytes([seal[0] ^ 1]) + seal[1:])
    check_own_notice_arrives("mixed", failed, [sound])

    for damage in [os.mkdir, os.mkfifo, lambda path: path.symlink_to("gone"), lambda path: path.write_bytes(bytes(17))]:
        failed.append(put_sealed("mixed", os.urandom(8)))
        path = pathlib.Path(f"mixed/{failed[-1]}.seal")
        path.unlink()
        damage(path)
    check_own_notice_arrives("mixed", failed, [])


@fresh_server()
def a_bad_link_or_a_busy_server_leaves_carrying_to_the_next_sync():
    try_once = Client.try_once
    for folder, is_hit, reply, try_count, failed_count in [
        ("busy", lambda kind, body: kind == CARRY and len(body) > 500, (REFUSED, TRY_LATER), 3, 3),
        ("narrow", lambda kind, body: len(body) > 500, None, 20, 3),
        ("silent", lambda kind, body: kind == CARRY, None, 40, 6),
        ("no-offers", lambda kind, body: kind == OFFER, None, 20, 6),
        ("old-server", lambda kind, body: kind in (CARRY, OFFER), (REFUSED, b"\1"), 1, 6),
    ]:
        hits = []

        def faulty_try(self, kind, body):
            if not is_hit(kind, body):
                return try_once(self, kind, body)
            hits.append(kind)
            if reply is None:
                raise TimeoutError
            return reply

        sizes = [1000, 900, 800, 30, 20, 10]
        ids = [put_sealed(folder, os.urandom(size), expires=next(EXPIRIES)) for size in sizes]
        failed, sound = ids[:failed_count], ids[failed_count:]
        with mock.patch.object(Client, "try_once", faulty_try):
            check_own_notice_arrives(folder, ["can't offer"] if is_hit(OFFER, b"") else failed, sound)
        assert len(hits) == try_count, folder
        check_own_notice_arrives(folder, [], failed)


@fresh_server()
def a_carried_file_that_cannot_be_synced_does_not_stop_a_sync():
    id, fsync = put_sealed("worn", b"worn"), os.fsync

    def failing_fsync(descriptor):
        if os.path.samestat(os.fstat(descriptor), os.stat(f"worn/{id}.notice")):
            raise OSError("the sync failed")
        fsync(descriptor)

    with mock.patch("os.fsync", failing_fsync):
        check_own_notice_arrives("worn", [], [id])


def main():
    write_roster(range(1, 10))
    notices_are_carried_out_of_a_village()
    each_live_sealed_notice_is_offered_once_and_carried_in_order()
    bad_seals_and_refusals_do_not_stop_a_sync()
    a_bad_link_or_a_busy_server_leaves_carrying_to_the_next_sync()
    a_carried_file_that_cannot_be_synced_does_not_stop_a_sync()


main()
