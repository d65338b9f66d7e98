#!/usr/bin/env python3
"""Checks that no file in an author's folder keeps the demo phone from showing their receipts."""
import pathlib
import random
import sys

sys.dont_write_bytecode = True
from helpers import TOMORROW, fresh_server, run, run_apart, write_roster
from folder_helpers import carried, put_file, write
from notices import id_of, write_notice


@fresh_server()
def a_notice_that_is_still_on_its_way_hides_no_receipts():
    arrived = write("author", "routine", "arrived", "2")
    assert run(1, "author", "sync") == (carried([arrived]), [])
    on_its_way = write("author", "routine", "on its way", "2")
    output, [warning] = run(1, "author", "receipts")
    assert output == ["arrived: confirmed by [], and 1 to go"] and on_its_way in warning


@fresh_server()
def notices_that_the_server_does_not_know_hide_no_receipts():
    for number in range(6):
        run(4, "unknown", "post", "routine", f"notice {number}", "2")
    whole = next(pathlib.Path("unknown").glob("*.notice"))
    cut = whole.with_name(f"{whole.stem} (1).notice")
    cut.write_bytes(whole.read_bytes()[:-2])
    forged = put_file("unknown", *[write_notice(4, 2, TOMORROW, [2], b"forged")] * 2)

    code, output, warnings = run_apart(4, "unknown", "receipts")
    assert (code, sorted(output)) == (0, [f"notice {number}: confirmed by [], and 1 to go" for number in range(6)])
    assert len(warnings) == 2 and all(any(path.name in line for line in warnings) for path in [cut, forged])


@fresh_server()
def no_other_file_changes_an_authors_receipts():
    folder, draw = pathlib.Path("littered"), random.Random(1)
    for text in ["Boats", "Rice", "Tents"]:
        run(4, folder, "post", "routine", text, "2", "3")
    sound, lines = [path.read_bytes() for path in folder.iterdir()], sorted(run(4, folder, "receipts")[0])

    for _ in range(200):
        damaged = bytearray(draw.choice(sound))
        at = draw.randrange(len(damaged))
        damaged[at : at + draw.choice([1, 99])] = draw.choice([b"", bytes([damaged[at] ^ draw.randrange(1, 256)])])
        path = folder / draw.choice([f"{id_of(damaged).hex()}.notice", "copy.notice", "ٻ\udcff\n.notice"])
        path.write_bytes(damaged)
        output, warnings = run(4, folder, "receipts")
        assert sorted(output) == lines and len(warnings) <= 1, damaged
        path.unlink()


def main():
    write_roster(range(1, 10))
    a_notice_that_is_still_on_its_way_hides_no_receipts()
    notices_that_the_server_does_not_know_hide_no_receipts()
    no_other_file_changes_an_authors_receipts()


main()
