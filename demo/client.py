"""Sends each of PROTOCOL.md's requests until it's answered, and reads the reply."""
import collections
import hmac
import os
import socket
import struct
import time

from notices import ID_SIZE, SEAL_SIZE

VERSION = 1
POST, FETCH, LIST, RECEIPTS, SUMMARY, CARRY, OFFER = range(1, 8)
REFUSED, POSTED, NOTICES, NOTED, REPORT, LARGER, LISTS, TOKEN, WANTED = range(9)
TRY_LATER, UNKNOWN_NOTICE = b"\2", b"\x08"

REQUEST_HEADER = struct.Struct(">BH4sH8sB")
PIECE_HEADER = struct.Struct(">8sHHH")
NONCE_SIZE, TAG_SIZE = 4, 16
REQUEST_OVERHEAD = REQUEST_HEADER.size + TAG_SIZE
OFFERED_PAIR_SIZE = ID_SIZE + SEAL_SIZE

# Summaries, lists and offers are held to the phone's limit, unless that's outside these sizes.
MIN_REQUEST_LIMIT, MAX_DATAGRAM_SIZE = 128, 1472

MAX_TRIES = 20

Piece = collections.namedtuple("Piece", "id notice_size offset contents")


def read_pieces(body):
    pieces = []
    while body:
        id, notice_size, offset, size = PIECE_HEADER.unpack_from(body)
        end = PIECE_HEADER.size + size
        pieces.append(Piece(id, notice_size, offset, body[PIECE_HEADER.size : end]))
        body = body[end:]
    return pieces


class Refused(OSError):
    def __init__(self, reason):
        super().__init__(f"refused, for reason {reason[0]} in PROTOCOL.md")
        self.reason = reason


class Client:
    def __init__(self, server, volunteer, key, limit=512, timeout=2.0):
        self.volunteer, self.key, self.limit, self.timeout = volunteer, key, limit, timeout
        family, kind, _, _, address = socket.getaddrinfo(*server, type=socket.SOCK_DGRAM)[0]
        self.socket = socket.socket(family, kind)
        self.socket.connect(address)
        self.token = bytes(8)
        self.unanswered = {}  # the tags of the current request's tries, by their nonces
        self.room = min(max(limit, MIN_REQUEST_LIMIT), MAX_DATAGRAM_SIZE) - REQUEST_OVERHEAD  # for a request's body

    def tag(self, message):
        return hmac.digest(self.key, message, "sha256")[:TAG_SIZE]

    def send(self, datagram):
        self.socket.send(datagram)

    def receive(self):
        return self.socket.recv(2048)

    def try_once(self, kind, body):
        """Returns the first reply to this try or an earlier one, since a round trip can outlast several."""
        nonce = os.urandom(NONCE_SIZE)
        header = REQUEST_HEADER.pack(VERSION, self.volunteer, nonce, self.limit, self.token, kind)
        self.unanswered[nonce] = self.tag(b"request" + header + body)
        self.send(header + body + self.unanswered[nonce])
        deadline = time.monotonic() + self.timeout
        while (left := deadline - time.monotonic()) > 0:
            self.socket.settimeout(left)
            reply = self.receive()
            answered, signed = reply[:NONCE_SIZE], reply[:-TAG_SIZE]
            tag = self.unanswered.get(answered)
            if tag and hmac.compare_digest(reply[-TAG_SIZE:], self.tag(b"reply" + tag + signed)):
                del self.unanswered[answered]
                return signed[NONCE_SIZE], signed[NONCE_SIZE + 1 :]
        raise TimeoutError

    def ask(self, kind, body):
        self.unanswered.clear()
        for _ in range(MAX_TRIES):
            try:
                reply_kind, reply = self.try_once(kind, body)
            except TimeoutError:
                continue
            if reply_kind == TOKEN:
                self.token = reply
                self.unanswered.clear()  # They'd only bring it again.
            elif reply_kind != REFUSED:
                return reply_kind, reply
            elif reply == TRY_LATER and kind != CARRY:  # A carry waits for the next sync.
                time.sleep(self.timeout)
            else:
                raise Refused(reply)
        raise OSError("the server isn't answering")

    def batches(self, items, item_size):
        """Splits a list into parts that each fit in one request."""
        count = self.room // item_size
        return (items[at : at + count] for at in range(0, len(items), count))

    def post(self, notice):
        return self.ask(POST, notice)[1]

    def carry(self, notice, seal):
        return self.ask(CARRY, seal + notice)[1]

    def offer(self, sealed):
        """Takes pairs of a notice and its seal, and yields those that the server wants."""
        for batch in self.batches(sealed, OFFERED_PAIR_SIZE):
            _, bits = self.ask(OFFER, b"".join(notice.id + seal for notice, seal in batch))
            yield from (pair for i, pair in enumerate(batch) if bits[i // 8] & (0x80 >> i % 8))

    def list(self, held_ids):
        for batch in self.batches(held_ids, ID_SIZE):
            self.ask(LIST, b"".join(batch))

    def fetch(self, resume_id, offset, held_ids):
        _, body = self.ask(FETCH, struct.pack(">8sH", resume_id, offset) + b"".join(held_ids))
        return read_pieces(body)

    def receipts(self, id):
        """Returns when each volunteer confirmed, and how many haven't."""
        times, first = {}, 0
        while True:
            _, report = self.ask(RECEIPTS, id + struct.pack(">H", first))
            unconfirmed, has_more = report[:2]
            times.update(struct.iter_unpack(">HI", report[2:]))
            if not has_more:
                return times, unconfirmed
            first = max(times) + 1
