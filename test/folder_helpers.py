"""Has volunteer 1 post and write notices, and puts files in phones' folders."""
import itertools
import pathlib

from helpers import TOMORROW, client_of, run
from notices import id_of, write_notice

AUTHOR = client_of(1, limit=512)
EXPIRIES = itertools.count(TOMORROW)


def post(addressee, text):
    notice = write_notice(1, 0, TOMORROW, [addressee], text)
    AUTHOR.post(notice)
    return notice


def confirmers(notice):
    return list(AUTHOR.receipts(id_of(notice))[0])


def put_file(folder, notice, contents):
    """Writes under a notice's name, and like cp, syncs nothing."""
    path = pathlib.Path(folder, f"{id_of(notice).hex()}.notice")
    path.parent.mkdir(parents=True, exist_ok=True)
    path.write_bytes(contents)
    return path


def write(folder, *arguments):
    """Has phone 1 write a notice, and returns its id in hex."""
    [line], [] = run(1, folder, "write", *arguments)
    return line.removeprefix("written ")


def carried(ids):
    return [f"carried {id}" for id in ids]
