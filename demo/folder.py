"""The phone's files: ID.notice for each notice, ID.seal for its seal, and a mark for a shown emergency."""
import collections
import hmac
import os
import re
import struct

from notices import SEAL_SIZE, Notice
from screen import printable, warn


class NoticeFile(collections.namedtuple("NoticeFile", "path notice")):
    def seal_paths(self):
        return [self.path.with_name(f"{self.notice.id.hex()}.seal"), self.path.with_suffix(".seal")]

    def has_seal(self):
        return any(map(os.path.lexists, self.seal_paths()))


def read_whole_notice(path):
    """Returns None unless the file can be read, and is a whole notice."""
    try:
        with open(path, "rb", buffering=0) as file:
            notice = Notice(file.read())
    except (OSError, ValueError):
        return None

    # Only the id in a file's name can show that the text was cut short.
    name = path.stem.lower()
    if name != notice.id.hex() and re.fullmatch("[0-9a-f]{16}", name):
        return None
    return notice if notice.is_well_formed() else None


def read_seal(path):
    """Returns None unless the file can be read, and is as long as a seal."""
    try:
        seal = path.read_bytes() if path.stat().st_size == SEAL_SIZE else b""
    except OSError:
        return None
    return seal if len(seal) == SEAL_SIZE else None


def load_sealed(files):
    """Returns each unexpired notice that has a seal, with that seal, by urgency and then by expiry."""
    notices = {path: file.notice for file in files for path in file.seal_paths()}
    sealed = set()
    for path, notice in notices.items():
        if notice.has_expired() or not os.path.lexists(path):
            continue
        if seal := read_seal(path):
            sealed.add((notice.urgency, notice.expires, notice, seal))
        else:
            warn(f"can't carry {notice.id.hex()}: its seal can't be read as {SEAL_SIZE} bytes")
    return [(notice, seal) for _, _, notice, seal in sorted(sealed)]


def flush(path):
    """Waits until a file's bytes, or a folder's names, are on disk."""
    descriptor = os.open(path, os.O_RDONLY)
    try:
        os.fsync(descriptor)  # On Apple's systems, it takes F_FULLFSYNC to outlast a power cut.
    finally:
        os.close(descriptor)


def store(path, contents):
    """Writes a file so that a power cut leaves all of it there or none."""
    draft = path.with_suffix(f".{os.getpid()}.draft")
    try:
        draft.write_bytes(contents)
        flush(draft)
        draft.replace(path)
    finally:
        draft.unlink(missing_ok=True)
    flush(path.parent)


class Folder:
    """One volunteer's folder, which is made if it isn't there."""

    def __init__(self, path, volunteer, key):
        self.path, self.volunteer, self.key = path, volunteer, key
        path.mkdir(parents=True, exist_ok=True)

    def load(self):
        """Returns the files that are whole notices, and warns of the others."""
        files = []
        for path in self.path.glob("*.notice"):
            if notice := read_whole_notice(path):
                files.append(NoticeFile(path, notice))
            else:
                warn(f"skipping {printable(bytes(path))}, which can't be read as a whole notice")
        return files

    def make_safe(self, files=()):
        """Flushes files that may only just have been copied in, along with the folders that lead to them."""
        parents = [parent for parent in self.path.resolve().parents if os.access(parent, os.R_OK | os.W_OK)]
        for path in [*(file.path for file in files), self.path, *parents]:
            flush(path)

    def save(self, notice):
        store(self.path / f"{notice.id.hex()}.notice", notice)

    def save_sealed(self, notice, seal):
        # The seal goes first, since a notice that was left without one would never be carried.
        store(self.path / f"{notice.id.hex()}.seal", seal)
        self.save(notice)

    def mark_of(self, emergency):
        """Its name takes the volunteer's key, so nothing in someone else's folder can pass for it."""
        tag = hmac.digest(self.key, b"shown" + struct.pack(">H", self.volunteer) + emergency, "sha256")[:16]
        return self.path / f"{emergency.id.hex()}.{tag.hex()}.shown"

    def is_marked_shown(self, emergency):
        return os.path.exists(self.mark_of(emergency))

    def mark_shown(self, emergency):
        self.mark_of(emergency).touch()
        flush(self.path)
