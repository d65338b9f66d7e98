"""A notice, its id and its seal, as PROTOCOL.md describes them."""
import array
import hashlib
import hmac
import struct
import sys
import time

URGENCIES = ["emergency", "urgent", "routine"]
EMERGENCY = 0
MAX_ADDRESSEES, MAX_TEXT_SIZE = 200, 1000
ID_SIZE, SEAL_SIZE = 8, 16
HEADER = struct.Struct(">HBIB")


def id_of(contents):
    return hashlib.sha256(contents).digest()[:ID_SIZE]


def seal_of(notice, key):
    return hmac.digest(key, b"seal" + hashlib.sha256(notice).digest(), "sha256")[:SEAL_SIZE]


class Notice(bytes):
    """A notice's bytes, with its fields. Too few bytes raise ValueError, or leave it with no text."""

    def __init__(self, contents):
        if len(contents) < HEADER.size:
            raise ValueError("a notice is cut short")
        self.author, self.urgency, self.expires, count = HEADER.unpack_from(contents)
        self.id = id_of(contents)

        # As a tuple, 200 addressees would take five times the memory of the largest notice.
        self.addressees = array.array("H", contents[HEADER.size : HEADER.size + 2 * count])
        if sys.byteorder == "little":
            self.addressees.byteswap()
        self.text = contents[HEADER.size + 2 * count :]

    def is_well_formed(self):
        addressees = list(self.addressees)
        are_rising = addressees == sorted(set(addressees))
        fits = 1 <= len(addressees) <= MAX_ADDRESSEES and 1 <= len(self.text) <= MAX_TEXT_SIZE
        return self.urgency < len(URGENCIES) and are_rising and fits

    def is_for(self, volunteer):
        return volunteer in self.addressees

    def has_expired(self):
        return self.expires <= time.time()


def write_notice(author, urgency, expires, addressees, text):
    to = sorted(set(addressees))
    return Notice(HEADER.pack(author, urgency, expires, len(to)) + struct.pack(f">{len(to)}H", *to) + text)
