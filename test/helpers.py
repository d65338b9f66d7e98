"""Starts the built server, and runs the demo phone's commands against it, for the scripts.

The test runner sets PROGRAM and PORT, and starts each script in an empty folder.
"""
import concurrent.futures
import contextlib
import io
import itertools
import os
import pathlib
import shutil
import subprocess
import sys
import time

sys.path.insert(0, str(pathlib.Path(__file__).resolve().parent.parent / "demo"))
import phone
from client import LIST, POST, POSTED, REFUSED, TRY_LATER, Client
from exchange import Exchange
from notices import write_notice

PORT = int(os.environ["PORT"])
COMMAND = [os.environ["PROGRAM"], "--listen", f"127.0.0.1:{PORT}", "--data", "data", "--roster", "roster"]
KEYS = [os.urandom(32) for _ in range(2**16)]
TOMORROW = int(time.time()) + 86400


def write_roster(volunteers):
    pathlib.Path("roster").write_text("".join(f"{each} {KEYS[each].hex()}\n" for each in volunteers))


@contextlib.contextmanager
def running_server(**settings):
    with subprocess.Popen(COMMAND, stdout=subprocess.PIPE, env=os.environ | settings) as server:
        try:
            assert server.stdout.readline() == b"ready\n"
            yield server
        finally:
            server.kill()


@contextlib.contextmanager
def fresh_server(**settings):
    """Runs a server, and then removes its data. As a decorator, it gives a test a server of its own."""
    with running_server(**settings) as server:
        yield server
    shutil.rmtree("data")


def check_stops_cleanly(server):
    server.terminate()
    assert server.wait(30) == 0


def in_parallel(work, items, count=32):
    with concurrent.futures.ThreadPoolExecutor(count) as pool:
        return list(pool.map(work, items))


def client_of(volunteer, limit=1472):
    return Client(("127.0.0.1", PORT), volunteer, KEYS[volunteer], limit)


def with_token(client):
    """Readies a client for requests that are each tried just once. It has a token, and waits long."""
    client.timeout = 30
    client.ask(LIST, b"")
    return client


def exchange_with(client, held):
    """Confirms the held notices, and returns the others in the order that they arrive."""
    arrived = []
    Exchange(client, held, arrived.append).run()
    return arrived


def fill_memory(text_size, most=100_000, patience=20):
    """Posts for 101 to 300 until `patience` in a row are refused, or `most` are taken. Returns those."""
    authors, notices, refusals = [with_token(client_of(author)) for author in range(51, 61)], [], 0
    for author in itertools.cycle(authors):  # They take turns, to stay under the rate limit.
        notice = write_notice(author.volunteer, 2, TOMORROW, range(101, 301), os.urandom(text_size))
        reply = author.try_once(POST, notice)
        if reply == (POSTED, notice.id):
            notices.append(notice)
            refusals = 0
        else:
            assert reply == (REFUSED, TRY_LATER)
            refusals += 1
            time.sleep(0.1)  # After the first refusal, there's often room a second later.
        if refusals == patience or len(notices) == most:
            return notices


def run_to(output, errors, volunteer, folder, *command):
    os.environ["PHONE_KEY"] = KEYS[volunteer].hex()
    sys.argv = ["phone", "--server", f"127.0.0.1:{PORT}", str(volunteer), str(folder), *command]
    with contextlib.redirect_stdout(output), contextlib.redirect_stderr(errors):
        phone.main()


def run(volunteer, folder, *command):
    """Returns the lines of a command's standard output, and of its standard error."""
    output, errors = io.StringIO(), io.StringIO()
    run_to(output, errors, volunteer, folder, *command)
    return output.getvalue().splitlines(), errors.getvalue().splitlines()


def start_apart(volunteer, folder, *command, encoding="utf-8", has_key=True, **options):
    """Starts a command in a process of its own."""
    arguments = [sys.executable, phone.__file__, "--server", f"127.0.0.1:{PORT}", str(volunteer), folder, *command]
    settings = {"PHONE_KEY": KEYS[volunteer].hex(), "PYTHONIOENCODING": encoding, "PYTHONUNBUFFERED": ""}
    environment = os.environ | settings
    if not has_key:
        del environment["PHONE_KEY"]
    options = {"stdout": subprocess.PIPE, "stderr": subprocess.PIPE} | options
    return subprocess.Popen(arguments, env=environment, encoding=encoding, **options)


def result_of(process, timeout=90):
    """Waits for a command. Returns its exit code, and the lines of its two outputs."""
    try:
        output, errors = process.communicate(timeout=timeout)
    finally:
        process.kill()
    return process.returncode, (output or "").splitlines(), errors.splitlines()


def run_apart(*arguments, **options):
    return result_of(start_apart(*arguments, **options))
