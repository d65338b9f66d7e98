"""A client that checks its replies and can lose them, and inboxes to try it on."""
import collections
import random

from helpers import KEYS, PORT, TOMORROW, exchange_with, in_parallel
from client import Client
from notices import id_of, write_notice


class WatchedClient(Client):
    """Checks each reply's size, counts what it sends, and can lose and repeat datagrams."""

    def __init__(self, volunteer, limit=1472, loss=0.0):
        super().__init__(("127.0.0.1", PORT), volunteer, KEYS[volunteer], limit, timeout=1.0)
        self.loss, self.random = loss, random.Random(volunteer)
        self.bytes_sent = collections.Counter()

    def send(self, datagram):
        self.bytes_sent[datagram[17]] += len(datagram)
        super().send(datagram)
        if self.random.random() < self.loss:
            super().send(datagram)

    def receive(self):
        reply = super().receive()
        assert len(reply) <= min(self.limit, 1472), len(reply)
        if self.random.random() < self.loss:
            raise TimeoutError
        return reply


def post_all(notices):
    def post_batch(batch):
        for notice in batch:
            assert WatchedClient(notice.author).post(notice) == id_of(notice)

    in_parallel(post_batch, [notices[start::32] for start in range(32)])


def numbered(count, authors, addressees):
    """Returns notices in the order that they should arrive."""
    return [
        write_notice(authors[i % len(authors)], 3 * i // count, TOMORROW + i, addressees, b"rice %d" % i)
        for i in range(count)
    ]


def sync_without(client, notices, missing_count):
    missing = set(client.random.sample(notices, missing_count))
    arrived = exchange_with(client, [notice for notice in notices if notice not in missing])
    assert arrived == [notice for notice in notices if notice in missing], client.volunteer
