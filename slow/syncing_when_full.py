#!/usr/bin/env python3
"""Runs test/syncing_when_full.py's checks at full size.

Set PROGRAM to what `stet build` writes, and PORT, and start it in an empty folder.
"""
import pathlib
import sys

sys.dont_write_bytecode = True
sys.path.insert(0, str(pathlib.Path(__file__).resolve().parent.parent / "test"))
import syncing_when_full as checks


def main():
    checks.write_roster(range(1, 301))
    for count in [30_000, 50_000]:
        for is_restarted in [False, True]:
            checks.a_phone_with_a_large_inbox_can_sync("96M", count, is_restarted)
    checks.many_phones_can_sync("96M", text_size=1000, missing_count=3)
    checks.many_phones_can_sync("96M", text_size=20, missing_count=None)
    for memory in ["32M", "96M"]:
        for seed in range(4):
            checks.every_request_is_answered_until_a_full_mailbox_is_all_confirmed(memory, seed)


main()
