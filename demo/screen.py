"""What the phone prints of notices, and its warnings."""
import io
import sys

from notices import URGENCIES


def prepare_outputs():
    for stream in [sys.stdout, sys.stderr]:
        if isinstance(stream, io.TextIOWrapper):
            stream.reconfigure(errors="replace")  # It prints ? for a character that it lacks.


def has_output():
    """With its output closed, `print` does nothing, and doesn't fail."""
    return sys.stdout is not None


def printable(text):
    return "".join(c if c.isprintable() else " " for c in text.decode(errors="replace"))


def print_notice(notice, is_held):
    line = f"{URGENCIES[notice.urgency]} from {notice.author}: {printable(notice.text)}"
    print(f"held {line}" if is_held else line, flush=True)


def warn(message):
    print(f"phone: {message}", file=sys.stderr)
