#!/usr/bin/env python3
"""Closes the terminal of the built program, $PROGRAM, when its file can't be saved.

The part is outside the working folder, since only the real program is held to package.stet's limits.
"""
import fcntl
import json
import os
import pty
import signal
import struct
import tempfile
import termios
import time
from pathlib import Path

PROGRAM = os.environ["PROGRAM"]
PART = {"strips": [{"line": {"height": 20, "measures": 4, "tempo": 60}, "side": "right", "top": 15}]}


def wait_for(keyboard, text):
    screen = b""
    while text not in screen:
        screen += os.read(keyboard, 4096)


def start(path):
    path.write_text(json.dumps(PART))
    process, keyboard = pty.fork()
    if process == 0:
        fcntl.ioctl(0, termios.TIOCSWINSZ, struct.pack("4H", 24, 80, 0, 0))
        signal.signal(signal.SIGHUP, signal.SIG_DFL)
        os.execv(PROGRAM, [PROGRAM, path])

    wait_for(keyboard, b"Turns")
    return process, keyboard


def hang_up_unsaved(path):
    process, keyboard = start(path)
    path.write_text("theirs")
    os.write(keyboard, b"l")
    wait_for(keyboard, b"saved:")
    os.close(keyboard)
    os.waitpid(process, 0)
    assert path.read_text() == "theirs"


def saved_page(path):
    return json.loads(path.read_text())["strips"][0]["page"]


def hang_up_saved_then_replaced_by_pipe(path):
    process, keyboard = start(path)
    os.write(keyboard, b"l")
    while '"page": 2' not in path.read_text():
        time.sleep(0.05)

    path.unlink()
    os.mkfifo(path)
    os.close(keyboard)
    os.waitpid(process, 0)
    assert path.is_fifo()


signal.alarm(60)
with tempfile.TemporaryDirectory() as name:
    folder = Path(name, "parts")
    folder.mkdir()
    hang_up_unsaved(folder / "b.json")
    assert saved_page(folder / "b.json.unsaved") == 2

    # A folder or a link takes a name too, and the link isn't followed.
    (folder / "b.json.unsaved-2").mkdir()
    (folder / "b.json.unsaved-3").symlink_to("../elsewhere")
    hang_up_unsaved(folder / "b.json")
    assert saved_page(folder / "b.json.unsaved-4") == 2
    assert not Path(name, "elsewhere").exists()

    hang_up_saved_then_replaced_by_pipe(folder / "c.json")
    assert saved_page(folder / "c.json.unsaved") == 2
