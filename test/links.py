#!/usr/bin/env python3
"""Runs the demo phone's commands against the built server, over links that are slow or dead."""
import concurrent.futures
import contextlib
import heapq
import math
import random
import socket
import sys
import threading
import time
from unittest import mock

sys.dont_write_bytecode = True
from helpers import PORT, fresh_server, run, run_apart, write_roster
from client import Client

SERVER = ("127.0.0.1", PORT)


@contextlib.contextmanager
def relay(delay):
    """Yields the address of a link for one phone, which takes about `delay` seconds each way."""

    def pass_on():
        on_the_way = []
        while not is_done.is_set():
            with contextlib.suppress(TimeoutError):
                datagram, sender = link.recvfrom(2048)
                if sender != SERVER:
                    phone_address = sender
                arrival = time.monotonic() + delay * random.uniform(0.95, 1.05)
                heapq.heappush(on_the_way, (arrival, datagram, phone_address if sender == SERVER else SERVER))
            while on_the_way and on_the_way[0][0] <= time.monotonic():
                link.sendto(*heapq.heappop(on_the_way)[1:])

    is_done = threading.Event()
    with socket.socket(type=socket.SOCK_DGRAM) as link, concurrent.futures.ThreadPoolExecutor() as pool:
        link.bind(("127.0.0.1", 0))
        link.settimeout(0.01)
        pool.submit(pass_on)
        try:
            yield "%s:%d" % link.getsockname()
        finally:
            is_done.set()


def every_command_works_on_a_slow_link_and_gives_up_on_a_dead_one():
    def run_over(delay, seconds, volunteer, folder, *command):
        with relay(delay) as address:
            began = time.monotonic()
            result = run_apart(volunteer, folder, "--server", address, *command)
            assert time.monotonic() - began < seconds, (delay, command)
            return result

    # Each command has its own notice, so that they can all wait at the same time.
    links = [(2.5, 30, 2), (4.5, 60, 3)]
    for _, _, addressee in links:
        run(1, f"for-{addressee}", "post", "emergency", "Boats needed", str(addressee))
    run(1, "author", "post", "emergency", "Boats needed", "4")
    run(4, "addressee", "sync")

    with concurrent.futures.ThreadPoolExecutor(7) as pool:
        dead = pool.submit(run_over, 1000, 60, 5, "dead", "sync")
        runs = [
            [
                pool.submit(run_over, delay, seconds, 1, f"post-{delay}", "post", "emergency", "Boats needed", "6"),
                pool.submit(run_over, delay, seconds, addressee, f"sync-{delay}", "sync"),
                pool.submit(run_over, delay, seconds, 1, "author", "receipts"),
            ]
            for delay, seconds, addressee in links
        ]

    assert dead.result() == (1, [], ["phone: the server isn't answering"])
    for post, sync, receipts in runs:
        assert sync.result() == (0, ["emergency from 1: Boats needed"], [])
        assert receipts.result() == (0, ["Boats needed: confirmed by [4], and 0 to go"], [])
        code, [line], [] = post.result()
        assert code == 0 and line.startswith("posted ")


class SimulatedLink:
    """Stands in for the phone's socket and clock. It delays and repeats replies, and slips in junk."""

    def __init__(self, draw, round_trip, answered_count=math.inf):
        self.draw, self.round_trip, self.answers_left = draw, round_trip, answered_count
        self.now, self.longest_wait, self.request_count = 0, 0, 0
        self.on_the_way = [(at, draw.randbytes(30)) for at in range(0, draw.choice([0, 1000]))]

    def connect(self, _address):
        pass

    def settimeout(self, timeout):
        assert timeout > 0
        self.timeout = timeout

    def send(self, datagram):
        self.answers_left -= 1
        if self.answers_left >= 0:
            self.wire.sendto(datagram, SERVER)
            reply = self.wire.recv(2048)
            for _ in range(self.draw.choice([1, 1, 2])):
                heapq.heappush(self.on_the_way, (self.now + self.round_trip * self.draw.uniform(0.9, 1), reply))

    def recv(self, _size):
        if not self.on_the_way or self.on_the_way[0][0] > self.now + self.timeout:
            self.now += self.timeout
            raise TimeoutError
        arrival, datagram = heapq.heappop(self.on_the_way)
        self.now = max(self.now, arrival)
        return datagram

    def run(self, *arguments):
        def sleep(seconds):
            self.now += seconds

        def timed_ask(*request):
            began, self.request_count = self.now, self.request_count + 1
            try:
                return ask(*request)
            finally:
                self.longest_wait = max(self.longest_wait, self.now - began)

        ask = Client.ask
        with (
            socket.socket(type=socket.SOCK_DGRAM) as self.wire,
            mock.patch("socket.socket", return_value=self),
            mock.patch("time.monotonic", lambda: self.now),
            mock.patch("time.sleep", sleep),
            mock.patch.object(Client, "ask", timed_ask),
        ):
            self.wire.settimeout(30)
            return run(*arguments)


def a_request_takes_one_round_trip_of_up_to_ten_seconds(seed):
    draw = random.Random(seed)
    round_trip = draw.choice([0.01, 2, 10, draw.uniform(0, 10)])

    def run_over_link(volunteer, *command):
        link, limit = SimulatedLink(draw, round_trip), draw.choice(["64", "512"])
        output, [] = link.run(volunteer, f"drawn-{seed}-{volunteer}", "--limit", limit, *command)
        assert link.now <= (link.request_count + 1) * round_trip, f"{seed}: it's slow"  # One brings a token.
        return output

    texts = [f"{number:02} " + "x" * draw.choice([1, 200]) for number in range(draw.choice([1, 20]))]
    for hours, text in enumerate(texts, 1):
        run_over_link(1, "post", f"--hours={hours}", "emergency", text, "2")
    [written], [] = run(1, f"drawn-{seed}-1", "write", "routine", "Rice", "2")
    assert run_over_link(1, "sync") == [written.replace("written", "carried")]
    assert run_over_link(2, "sync") == [f"emergency from 1: {text}" for text in texts] + ["routine from 1: Rice"]
    assert sorted(run_over_link(1, "receipts")) == [f"{each}: confirmed by [2], and 0 to go" for each in texts + ["Rice"]]

    # The link may die at any point.
    link = SimulatedLink(draw, round_trip, answered_count=draw.randrange(20))
    with contextlib.suppress(OSError):
        link.run(1, f"drawn-{seed}-1", draw.choice(["sync", "receipts"]))
    assert link.longest_wait < 60, f"{seed}: it waits too long"


def main():
    write_roster(range(1, 10))
    for seed in range(30):
        with fresh_server():
            a_request_takes_one_round_trip_of_up_to_ten_seconds(seed)
    with fresh_server():
        every_command_works_on_a_slow_link_and_gives_up_on_a_dead_one()


main()
