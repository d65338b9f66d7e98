#!/usr/bin/env python3
"""Runs the demo phone's commands against the built server, over links that are slow or dead."""
import concurrent.futures
import contextlib
import heapq
import random
import socket
import sys
import threading
import time

sys.dont_write_bytecode = True
from helpers import PORT, fresh_server, run, run_apart, write_roster

SERVER = ("127.0.0.1", PORT)


@contextlib.contextmanager
def relay(delay):
    """Yields the address of a link for one phone, which takes about `delay` seconds each way."""

    def pass_on():
        on_the_way = []
        while not is_done.is_set():
            with contextlib.suppress(TimeoutError):
                datagram, sender = link.recvfrom(2048)
                if sender != SERVER:
                    phone_address = sender
                arrival = time.monotonic() + delay * random.uniform(0.95, 1.05)
                heapq.heappush(on_the_way, (arrival, datagram, phone_address if sender == SERVER else SERVER))
            while on_the_way and on_the_way[0][0] <= time.monotonic():
                link.sendto(*heapq.heappop(on_the_way)[1:])

    is_done = threading.Event()
    with socket.socket(type=socket.SOCK_DGRAM) as link, concurrent.futures.ThreadPoolExecutor() as pool:
        link.bind(("127.0.0.1", 0))
        link.settimeout(0.01)
        pool.submit(pass_on)
        try:
            yield "%s:%d" % link.getsockname()
        finally:
            is_done.set()


def every_command_works_on_a_slow_link_and_gives_up_on_a_dead_one():
    def run_over(delay, seconds, volunteer, folder, *command):
        with relay(delay) as address:
            began = time.monotonic()
            result = run_apart(volunteer, folder, "--server", address, *command)
            assert time.monotonic() - began < seconds, (delay, command)
            return result

    # Each command has its own notice, so that they can all wait at the same time.
    links = [(2.5, 30, 2), (4.5, 60, 3)]
    for _, _, addressee in links:
        run(1, f"for-{addressee}", "post", "emergency", "Boats needed", str(addressee))
    run(1, "author", "post", "emergency", "Boats needed", "4")
    run(4, "addressee", "sync")

    with concurrent.futures.ThreadPoolExecutor(7) as pool:
        dead = pool.submit(run_over, 1000, 60, 5, "dead", "sync")
        runs = [
            [
                pool.submit(run_over, delay, seconds, 1, f"post-{delay}", "post", "emergency", "Boats needed", "6"),
                pool.submit(run_over, delay, seconds, addressee, f"sync-{delay}", "sync"),
                pool.submit(run_over, delay, seconds, 1, "author", "receipts"),
            ]
            for delay, seconds, addressee in links
        ]

    assert dead.result() == (1, [], ["phone: the server isn't answering"])
    for post, sync, receipts in runs:
        assert sync.result() == (0, ["emergency from 1: Boats needed"], [])
        assert receipts.result() == (0, ["Boats needed: confirmed by [4], and 0 to go"], [])
        code, [line], [] = post.result()
        assert code == 0 and line.startswith("posted ")


def main():
    write_roster(range(1, 10))
    with fresh_server():
        every_command_works_on_a_slow_link_and_gives_up_on_a_dead_one()


main()
