"""Confirms the notices that a phone holds, by summaries or lists, and then fetches the rest."""
import hashlib
import math
import os
import struct

from client import LARGER, LISTS, NOTICES, SUMMARY, read_pieces
from notices import ID_SIZE, Notice, id_of

SUMMARY_HEADER = struct.Struct(">BBBI16s")
LARGER_HEADER = struct.Struct(">BI")
CELL = struct.Struct(">BQH")
SEED_SIZE, ROW_COUNT = 4, 4
SUMMARY_OVERHEAD = SUMMARY_HEADER.size + SEED_SIZE
COLUMN_SIZE = ROW_COUNT * CELL.size
FIRST_CELL_COUNT = 16

# A span is a range of ids' first bytes.
WHOLE_SPAN = range(256)


def sketch_of(ids, width):
    seed, cells = os.urandom(SEED_SIZE), [[0, 0, 0] for _ in range(ROW_COUNT * width)]
    for id in ids:
        *positions, check = struct.unpack_from(">4IH", hashlib.sha256(seed + id).digest())
        for row, position in enumerate(positions):
            cell = cells[row * width + position % width]
            cell[:] = (cell[0] + 1) % 256, cell[1] ^ int.from_bytes(id, "big"), cell[2] ^ check
    return seed + b"".join(CELL.pack(*cell) for cell in cells)


def summary_of(ids, span, attempt, width):
    fingerprint = hashlib.sha256(b"".join(ids)).digest()[:16]
    return SUMMARY_HEADER.pack(attempt, span[0], span[-1], len(ids), fingerprint) + sketch_of(ids, width)


def split(span, count):
    return [span[len(span) * part // count : len(span) * (part + 1) // count] for part in range(count)]


class Exchange:
    """Confirms those of the `held` notices that are live and for this volunteer.

    Every other notice that arrives is passed to `keep`, once, and is confirmed after that returns.

    A confirmation is final. So the held notices must be safely stored, and shown if they're
    emergencies, and `keep` must see to the same.
    """

    def __init__(self, client, held, keep):
        self.client, self.keep = client, keep
        self.held = [set() for _ in WHOLE_SPAN]  # by their ids' first bytes
        for notice in held:
            if notice.is_for(client.volunteer) and not notice.has_expired():
                self.held[notice.id[0]].add(notice)

        # What the next fetch says: the notice that was cut short, and those that the last reply completed.
        self.partial_id, self.partial, self.arrived_ids = bytes(ID_SIZE), b"", []
        self.is_finished = False

    def run(self):
        self.settle(WHOLE_SPAN)
        while not self.is_finished:
            self.take_next(self.client.fetch(self.partial_id, len(self.partial), self.arrived_ids))

    def settle(self, span, attempt=1, cell_count=FIRST_CELL_COUNT):
        """Tells the server which of a span's notices are held."""
        width = math.ceil(cell_count / ROW_COUNT)
        part_count = math.ceil(width / ((self.client.room - SUMMARY_OVERHEAD) // COLUMN_SIZE))
        if part_count == 1:
            self.summarize(span, attempt, width)
        elif part_count <= len(span):
            for part in split(span, part_count):
                self.settle(part, attempt, math.ceil(cell_count / part_count))
        else:
            self.client.list(self.ids_in(span))

    def summarize(self, span, attempt, width):
        kind, body = self.client.ask(SUMMARY, summary_of(self.ids_in(span), span, attempt, width))
        if kind == NOTICES:
            self.take_next(read_pieces(body))
        elif kind == LARGER:
            self.take_early(read_pieces(body[LARGER_HEADER.size :]))
            self.settle(span, *LARGER_HEADER.unpack_from(body))
        elif kind == LISTS:
            self.take_early(read_pieces(body))
            self.client.list(self.ids_in(span))

    def ids_in(self, span):
        return sorted({notice.id for first_byte in span for notice in self.held[first_byte]})

    def take_early(self, emergencies):
        for piece in emergencies:
            if id_of(piece.contents) == piece.id:
                self.hold(Notice(piece.contents))

    def take_next(self, pieces):
        """Takes a reply of `notices`, which is only empty if nothing is waiting."""
        self.arrived_ids, self.is_finished = [], not pieces
        for piece in pieces:
            contents = self.partial[: piece.offset] + piece.contents
            if len(contents) < piece.notice_size:
                self.partial_id, self.partial = piece.id, contents
            elif id_of(contents) == piece.id:
                self.hold(Notice(contents))
                self.arrived_ids.append(piece.id)

    def hold(self, notice):
        if notice not in self.held[notice.id[0]]:
            self.keep(notice)
            self.held[notice.id[0]].add(notice)
