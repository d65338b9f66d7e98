#!/usr/bin/env python3
"""A volunteer's phone, as PROTOCOL.md describes it. Its key comes from PHONE_KEY, in hex.

It keeps each notice as a file in its folder, so copying a file passes a notice to another phone.
With the seal's file too, that phone can carry it to the server.
"""
import argparse
import hmac
import io
import math
import os
import pathlib
import re
import struct
import sys
import time

from client import UNKNOWN_NOTICE, Client, Refused
from exchange import Exchange
from notices import EMERGENCY, MAX_ADDRESSEES, MAX_TEXT_SIZE, SEAL_SIZE, URGENCIES, Notice, seal_of, write_notice


def read_whole_notice(path):
    """Returns None unless the file can be read, and is a whole notice."""
    try:
        with open(path, "rb", buffering=0) as file:
            notice = Notice(file.read())
    except (OSError, ValueError):
        return None

    # Only the id in a file's name can show that the text was cut short.
    name = path.stem.lower()
    if name != notice.id.hex() and re.fullmatch("[0-9a-f]{16}", name):
        return None
    return notice if notice.is_well_formed() else None


def load(folder):
    """Returns a folder's whole notices, by their paths."""
    held = {}
    for path in folder.glob("*.notice"):
        if notice := read_whole_notice(path):
            held[path] = notice
        else:
            warn(f"skipping {printable(bytes(path))}, which can't be read as a whole notice")
    return held


def seal_paths(path, notice):
    return [path.with_name(f"{notice.id.hex()}.seal"), path.with_suffix(".seal")]


def read_seal(path):
    """Returns None if there's no such file, and no bytes if it can't be a seal."""
    try:
        return path.read_bytes() if path.stat().st_size == SEAL_SIZE else b""
    except OSError:
        return b"" if os.path.lexists(path) else None


def load_sealed(held):
    """Returns each unexpired notice that has a seal, with that seal, by urgency and then by expiry."""
    notices = {seal_path: notice for path, notice in held.items() for seal_path in seal_paths(path, notice)}
    sealed = set()
    for seal_path, notice in notices.items():
        if notice.has_expired() or (seal := read_seal(seal_path)) is None:
            continue
        if len(seal) == SEAL_SIZE:
            sealed.add((notice.urgency, notice.expires, notice, seal))
        else:
            warn(f"can't carry {notice.id.hex()}: its seal can't be read as {SEAL_SIZE} bytes")
    return [(notice, seal) for _, _, notice, seal in sorted(sealed)]


def carry_all(client, sealed):
    """Carries the notices that the server wants. No failure is passed on, since the phone's own come next."""
    wanted = []
    try:
        for pair in client.offer(sealed):
            wanted.append(pair)
    except OSError as error:
        warn(f"can't offer notices: {error}")

    longest = math.inf
    for notice, seal in wanted:
        name, size = notice.id.hex(), len(seal + notice)
        if size > longest:
            warn(f"can't carry {name}: an earlier one got no answer")
            continue
        try:
            client.carry(notice, seal)
        except OSError as error:
            warn(f"can't carry {name}: {error}")
            if not isinstance(error, Refused):
                # Each silence costs all of a request's tries, but the link may only be losing long datagrams.
                longest = client.room if size > client.room else 0
        else:
            print("carried", name)


def show_receipts(client, path, notice):
    text = printable(notice.text)
    try:
        times, unconfirmed = client.receipts(notice.id)
    except Refused as refusal:
        if refusal.reason != UNKNOWN_NOTICE:
            raise
        if any(map(os.path.lexists, seal_paths(path, notice))):
            warn(f"{notice.id.hex()} hasn't reached the server yet: {text}")
        else:
            warn(f"skipping {printable(bytes(path))}, which the server has no record of")
    else:
        print(f"{text}: confirmed by {sorted(times)}, and {unconfirmed} to go")


def flush(path):
    """Waits until a file's bytes, or a folder's names, are on disk."""
    descriptor = os.open(path, os.O_RDONLY)
    try:
        os.fsync(descriptor)  # On Apple's systems, it takes F_FULLFSYNC to outlast a power cut.
    finally:
        os.close(descriptor)


def flush_folder(folder, files):
    """Makes files safe that may only just have been copied in, along with the folders that lead to them."""
    parents = [parent for parent in folder.resolve().parents if os.access(parent, os.R_OK | os.W_OK)]
    for path in [*files, folder, *parents]:
        flush(path)


def store(path, contents):
    """Writes a file so that a power cut leaves all of it there or none."""
    draft = path.with_suffix(f".{os.getpid()}.draft")
    try:
        draft.write_bytes(contents)
        flush(draft)
        draft.replace(path)
    finally:
        draft.unlink(missing_ok=True)
    flush(path.parent)


def save(folder, notice):
    store(folder / f"{notice.id.hex()}.notice", notice)


class Screen:
    """Shows notices to a volunteer, and keeps an empty file for each emergency that they've been shown."""

    def __init__(self, folder, volunteer, key):
        self.folder, self.volunteer, self.key = folder, volunteer, key

    def mark_of(self, notice):
        """Its name takes the volunteer's key, so nothing in someone else's folder can pass for it."""
        tag = hmac.digest(self.key, b"shown" + struct.pack(">H", self.volunteer) + notice, "sha256")[:16]
        return self.folder / f"{notice.id.hex()}.{tag.hex()}.shown"

    def owes(self, notice):
        return notice.urgency == EMERGENCY and notice.is_for(self.volunteer) and not os.path.exists(self.mark_of(notice))

    def show(self, notice, is_held):
        line = f"{URGENCIES[notice.urgency]} from {notice.author}: {printable(notice.text)}"
        print(f"held {line}" if is_held else line, flush=True)
        if not self.owes(notice):
            return
        if sys.stdout is None:  # `print` does nothing then, and doesn't fail.
            raise OSError("can't show an emergency, since the output is closed")
        try:
            self.mark_of(notice).touch()
            flush(self.folder)
        except OSError as error:
            warn(f"{notice.id.hex()} may be shown again: {error}")


def connect(options, key):
    host, _, port = options.server.rpartition(":")
    return Client((host.strip("[]"), int(port)), options.volunteer, key, options.limit)


def sync_folder(options, key, held):
    screen, stored = Screen(options.folder, options.volunteer, key), set(held.values())
    unshown = set(filter(screen.owes, stored))
    for notice in sorted(unshown, key=lambda notice: (notice.expires, notice)):
        if not notice.has_expired():
            screen.show(notice, is_held=True)
            unshown.discard(notice)

    client = connect(options, key)
    carry_all(client, load_sealed(held))
    own = [path for path, notice in held.items() if notice.is_for(options.volunteer)]
    flush_folder(options.folder, own)

    def keep(notice):
        if notice not in stored:
            save(options.folder, notice)
            screen.show(notice, is_held=False)
        elif notice in unshown:  # It has only expired by this phone's clock, since the server sent it.
            screen.show(notice, is_held=True)

    Exchange(client, stored - unshown, keep).run()


def compose(options):
    """Returns the notice that a command describes, or exits if it would be malformed."""
    expires = time.time() + options.hours * 3600
    try:
        if len(set(options.addressees)) > MAX_ADDRESSEES:
            raise ValueError(f"it has over {MAX_ADDRESSEES} addressees")
        if not all(0 <= each < 2**16 for each in [options.volunteer, *options.addressees]):
            raise ValueError("a volunteer's number is from 0 to 65535")
        if not 1 <= len(options.text.encode()) <= MAX_TEXT_SIZE:
            raise ValueError(f"its text must be 1 to {MAX_TEXT_SIZE} bytes")
        if not 0 <= expires < 2**32:
            raise ValueError("its expiry is out of range")
    except ValueError as error:
        sys.exit(f"phone: the notice would be malformed: {error}")

    urgency = URGENCIES.index(options.urgency)
    return write_notice(options.volunteer, urgency, int(expires), options.addressees, options.text.encode())


def write_sealed(options, key, notice):
    options.folder.mkdir(parents=True, exist_ok=True)
    flush_folder(options.folder, [])

    # The seal goes first, since a notice that was left without one would never be carried.
    store(options.folder / f"{notice.id.hex()}.seal", seal_of(notice, key))
    save(options.folder, notice)
    print("written", notice.id.hex())


def parse_arguments():
    parser = argparse.ArgumentParser(description=__doc__)
    parser.add_argument("--server", default="127.0.0.1:9000", metavar="HOST:PORT")
    parser.add_argument("--limit", type=int, default=512, help="the largest reply, in bytes")
    parser.add_argument("volunteer", type=int)
    parser.add_argument("folder", type=pathlib.Path)
    commands = parser.add_subparsers(dest="command", required=True)
    for name, purpose in [("post", "post it"), ("write", "seal it, for any phone to carry")]:
        command = commands.add_parser(name, help=f"write a notice and {purpose}")
        command.add_argument("--hours", type=float, default=48, help="how long until it expires")
        command.add_argument("urgency", choices=URGENCIES)
        command.add_argument("text")
        command.add_argument("addressees", type=int, nargs="+")
    commands.add_parser("sync", help="show held emergencies, carry what's sealed, confirm what's held, and get the rest")
    commands.add_parser("receipts", help="show who has confirmed this volunteer's notices")
    return parser.parse_args()


def printable(text):
    return "".join(c if c.isprintable() else " " for c in text.decode(errors="replace"))


def warn(message):
    print(f"phone: {message}", file=sys.stderr)


def main():
    for stream in [sys.stdout, sys.stderr]:
        if isinstance(stream, io.TextIOWrapper):
            stream.reconfigure(errors="replace")  # It prints ? for a character that it lacks.

    options = parse_arguments()
    key = bytes.fromhex(os.environ.get("PHONE_KEY") or sys.exit("set PHONE_KEY"))
    composed = compose(options) if options.command in ("post", "write") else None
    if options.command == "write":  # With no network, even making a Client can fail.
        return write_sealed(options, key, composed)

    options.folder.mkdir(parents=True, exist_ok=True)
    held = load(options.folder)
    if options.command == "sync":
        return sync_folder(options, key, held)

    client = connect(options, key)
    if options.command == "post":
        print("posted", client.post(composed).hex())
        save(options.folder, composed)
    else:
        for path, notice in held.items():
            if notice.author == options.volunteer and time.time() < notice.expires + 7 * 86400:
                show_receipts(client, path, notice)


if __name__ == "__main__":
    try:
        main()
    except OSError as error:
        sys.exit(f"phone: {error}")
