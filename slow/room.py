#!/usr/bin/env python3
"""Runs test/room.py's checks at full size. Set PROGRAM and PORT, and start it in an empty folder."""
import pathlib
import sys

sys.dont_write_bytecode = True
sys.path.insert(0, str(pathlib.Path(__file__).resolve().parent.parent / "test"))
import room


def main():
    room.posts_are_taken_after_many_fetches("96M", 2_000)
    room.requests_that_save_nothing_leave_as_much_room_for_notices("96M", 65_536)


main()
