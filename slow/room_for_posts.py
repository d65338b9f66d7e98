#!/usr/bin/env python3
"""Runs test/room_for_posts.py's checks at full size.

Set PROGRAM to what `stet build` writes, and PORT, and start it in an empty folder.
"""
import pathlib
import sys

sys.dont_write_bytecode = True
sys.path.insert(0, str(pathlib.Path(__file__).resolve().parent.parent / "test"))
import room_for_posts as checks


def main():
    checks.posts_are_taken_after_many_fetches("96M", 2_000)
    checks.requests_that_save_nothing_leave_as_much_room_for_notices("96M", 65_536)


main()
