#!/usr/bin/env python3
"""A volunteer's phone, as PROTOCOL.md describes it. Its key comes from PHONE_KEY, in hex.

It keeps each notice as a file in its folder, so copying a file passes a notice to another phone.
With the seal's file too, that phone can carry it to the server.
"""
import argparse
import math
import os
import pathlib
import sys
import time

from client import UNKNOWN_NOTICE, Client, Refused
from exchange import Exchange
from folder import Folder, load_sealed
from notices import EMERGENCY, MAX_ADDRESSEES, MAX_TEXT_SIZE, URGENCIES, seal_of, write_notice
from screen import has_output, prepare_outputs, print_notice, printable, warn

# The server keeps a notice's receipts for this many seconds after it expires.
RECEIPTS_OUTLAST_EXPIRY = 7 * 86400


def open_folder(options, key):
    return Folder(options.folder, options.volunteer, key)


def connect(options, key):
    host, _, port = options.server.rpartition(":")
    return Client((host.strip("[]"), int(port)), options.volunteer, key, options.limit)


def compose(options):
    """Returns the notice that a command describes, or exits if it would be malformed."""
    expires = time.time() + options.hours * 3600
    try:
        if len(set(options.addressees)) > MAX_ADDRESSEES:
            raise ValueError(f"it has over {MAX_ADDRESSEES} addressees")
        if not all(0 <= each < 2**16 for each in [options.volunteer, *options.addressees]):
            raise ValueError("a volunteer's number is from 0 to 65535")
        if not 1 <= len(options.text.encode()) <= MAX_TEXT_SIZE:
            raise ValueError(f"its text must be 1 to {MAX_TEXT_SIZE} bytes")
        if not 0 <= expires < 2**32:
            raise ValueError("its expiry is out of range")
    except ValueError as error:
        sys.exit(f"phone: the notice would be malformed: {error}")

    urgency = URGENCIES.index(options.urgency)
    return write_notice(options.volunteer, urgency, int(expires), options.addressees, options.text.encode())


def post(options, key):
    notice = compose(options)
    folder = open_folder(options, key)
    folder.load()  # This is only for its warnings.
    print("posted", connect(options, key).post(notice).hex())
    folder.save(notice)


def write(options, key):
    """This doesn't connect, since with no network even that can fail."""
    notice = compose(options)
    folder = open_folder(options, key)
    folder.make_safe()
    folder.save_sealed(notice, seal_of(notice, key))
    print("written", notice.id.hex())


def sync(options, key):
    folder = open_folder(options, key)
    files = folder.load()
    held = {file.notice for file in files}
    unshown = show_held_emergencies(folder, held)

    client = connect(options, key)
    carry_all(client, load_sealed(files))
    folder.make_safe(file for file in files if file.notice.is_for(options.volunteer))

    def keep(notice):
        if notice not in held:
            folder.save(notice)
            show(folder, notice, is_held=False)
        elif notice in unshown:  # It has only expired by this phone's clock, since the server sent it.
            show(folder, notice, is_held=True)

    Exchange(client, held - unshown, keep).run()


def is_unshown_emergency(folder, notice):
    return notice.urgency == EMERGENCY and notice.is_for(folder.volunteer) and not folder.is_marked_shown(notice)


def show(folder, notice, is_held):
    """Prints a notice, and marks it as shown if it's an emergency."""
    print_notice(notice, is_held)
    if not is_unshown_emergency(folder, notice):
        return
    if not has_output():
        raise OSError("can't show an emergency, since the output is closed")
    try:
        folder.mark_shown(notice)
    except OSError as error:
        warn(f"{notice.id.hex()} may be shown again: {error}")


def show_held_emergencies(folder, held):
    """Returns those that are still unshown, since they've expired."""
    unshown, expired = [notice for notice in held if is_unshown_emergency(folder, notice)], set()
    for notice in sorted(unshown, key=lambda notice: (notice.expires, notice)):
        if notice.has_expired():
            expired.add(notice)
        else:
            show(folder, notice, is_held=True)
    return expired


def carry_all(client, sealed):
    """Carries the notices that the server wants. No failure is passed on, since the phone's own come next."""
    wanted = []
    try:
        for pair in client.offer(sealed):
            wanted.append(pair)
    except OSError as error:
        warn(f"can't offer notices: {error}")

    longest = math.inf
    for notice, seal in wanted:
        name, size = notice.id.hex(), len(seal + notice)
        if size > longest:
            warn(f"can't carry {name}: an earlier one got no answer")
            continue
        try:
            client.carry(notice, seal)
        except OSError as error:
            warn(f"can't carry {name}: {error}")
            if not isinstance(error, Refused):
                # Each silence costs all of a request's tries, but the link may only be losing long datagrams.
                longest = client.room if size > client.room else 0
        else:
            print("carried", name)


def receipts(options, key):
    files = open_folder(options, key).load()
    client = connect(options, key)
    for file in files:
        if file.notice.author == options.volunteer and time.time() < file.notice.expires + RECEIPTS_OUTLAST_EXPIRY:
            show_receipts(client, file)


def show_receipts(client, file):
    text = printable(file.notice.text)
    try:
        times, unconfirmed = client.receipts(file.notice.id)
    except Refused as refusal:
        if refusal.reason != UNKNOWN_NOTICE:
            raise
        if file.has_seal():
            warn(f"{file.notice.id.hex()} hasn't reached the server yet: {text}")
        else:
            warn(f"skipping {printable(bytes(file.path))}, which the server has no record of")
    else:
        print(f"{text}: confirmed by {sorted(times)}, and {unconfirmed} to go")


COMMANDS = {"post": post, "write": write, "sync": sync, "receipts": receipts}


def parse_arguments():
    parser = argparse.ArgumentParser(description=__doc__)
    parser.add_argument("--server", default="127.0.0.1:9000", metavar="HOST:PORT")
    parser.add_argument("--limit", type=int, default=512, help="the largest reply, in bytes")
    parser.add_argument("volunteer", type=int)
    parser.add_argument("folder", type=pathlib.Path)
    commands = parser.add_subparsers(dest="command", required=True)
    for name, purpose in [("post", "post it"), ("write", "seal it, for any phone to carry")]:
        command = commands.add_parser(name, help=f"write a notice and {purpose}")
        command.add_argument("--hours", type=float, default=48, help="how long until it expires")
        command.add_argument("urgency", choices=URGENCIES)
        command.add_argument("text")
        command.add_argument("addressees", type=int, nargs="+")
    commands.add_parser("sync", help="show held emergencies, carry what's sealed, confirm what's held, and get the rest")
    commands.add_parser("receipts", help="show who has confirmed this volunteer's notices")
    return parser.parse_args()


def main():
    prepare_outputs()
    options = parse_arguments()
    key = bytes.fromhex(os.environ.get("PHONE_KEY") or sys.exit("set PHONE_KEY"))
    COMMANDS[options.command](options, key)


if __name__ == "__main__":
    try:
        main()
    except OSError as error:
        sys.exit(f"phone: {error}")
