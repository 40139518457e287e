#!/usr/bin/env python3
"""Has the built program, $PROGRAM, arrange and cut parts that are far longer than any real one."""
import fcntl
import json
import os
import pty
import struct
import subprocess
import termios
import time

PROGRAM = os.environ["PROGRAM"]


def type_into_program(keys):
    keyboard, terminal = pty.openpty()
    fcntl.ioctl(terminal, termios.TIOCSWINSZ, struct.pack("4H", 24, 80, 0, 0))
    program = subprocess.Popen([PROGRAM, "part.json"], stdin=terminal, stdout=terminal)
    os.close(terminal)
    screen = b""
    while b"Turns" not in screen:
        screen += os.read(keyboard, 4096)

    os.write(keyboard, keys)
    try:
        while os.read(keyboard, 4096):
            pass
    except OSError:
        pass  # This is how a read says that the program has closed the terminal.
    assert program.wait() == 0


def arrange(name, lines, repeats=(), paper_height=297, movements=()):
    """Accepts the last proposal, and checks what's saved."""
    with open("part.json", "w") as file:
        strips = [{"line": line} for line in lines]
        paper = {"height": paper_height}
        json.dump({"paper": paper, "movements": movements, "repeats": repeats, "strips": strips}, file)

    started = time.monotonic()
    type_into_program(b"pjj\rq")
    print(f"{name}: {time.monotonic() - started:.1f} s")

    with open("part.json") as file:
        strips = json.load(file)["strips"]
    assert len(strips) == len(lines)
    assert all(line.items() <= strip["line"].items() for line, strip in zip(lines, strips))
    places = [(strip["page"], strip["side"] == "foldout", strip["top"]) for strip in strips]
    assert places == sorted(set(places))
    assert all(15 <= strip["top"] <= paper_height - 15 - strip["line"]["height"] for strip in strips)

    sheet = subprocess.run([PROGRAM, "part.json", "--sheet"], capture_output=True, check=True)
    assert b"Every turn has time." in sheet.stdout and not sheet.stderr


def line(height, closing_rest):
    return {"height": height, "measures": 4, "tempo": 120, "closing_rest": closing_rest}


# Each stretch of 7 lines ends in a rest, and every fifth stretch has a repeat with none.
arrange(
    "10,000 lines and 285 repeats",
    [line(18 + index % 9, 8 if index % 7 == 6 else 0) for index in range(10_000)],
    [{"from": 4 * first + 22, "to": 4 * first + 2} for first in range(0, 9_975, 35)],
)
# Each 50 lines have 20 repeats, one inside another, with a break in the rest at both ends of each.
# That's past both of the search's limits.
arrange(
    "10,000 lines and 4,000 repeats that share their rests with turns",
    [{**line(120, 4), "opening_rest": 4}] * 10_000,
    [
        {"from": 4 * (first + 45 - depth) + 1, "to": 4 * (first + depth) + 4}
        for first in range(0, 10_000, 50)
        for depth in range(20)
    ],
)
arrange("10,000 silent lines", [line(20, 16)] * 10_000)
arrange(
    "10,000 thin lines on the tallest paper",
    [line(1, 8 if index % 50 == 49 else 0) for index in range(10_000)],
    paper_height=2000,
)
# These make the largest numbers that timing a rest can need.
arrange(
    "10,000 of the longest lines, at every tempo",
    [
        {**line(20, 900_000), "measures": 9_999, "beats_per_measure": 99, "tempo": index % 999 + 1}
        for index in range(10_000)
    ],
)
# Only the pauses give any time.
arrange(
    "10,000 movements, each with a repeat",
    [line(20, 0)] * 10_000,
    [{"movement": number, "from": 10_002, "to": 9_999} for number in range(1, 10_001)],
    movements=[
        {"first_line": number, "title": "è" * 40, "first_measure": 9_999}
        for number in range(1, 10_001)
    ],
)
arrange(
    "10,000 silent movements, whose pauses are all in one rest",
    [line(20, 16)] * 10_000,
    movements=[{"first_line": 1}] + [{"first_line": n, "pause": 600} for n in range(2, 10_001)],
)


def cut_ends(count):
    """Cuts the first and last of many movements, each of them one line of the greatest length."""
    longest = {**line(20, 900_000), "measures": 9_999, "beats_per_measure": 99}
    numbers = range(1, count + 1)
    repeats = [{"movement": number, "from": 19_997, "to": 9_999} for number in numbers]
    movements = [{"first_line": number, "first_measure": 9_999} for number in numbers]
    with open("part.json", "w") as file:
        strips = [{"line": longest}] * count
        json.dump({"movements": movements, "repeats": repeats, "strips": strips}, file)

    started = time.monotonic()
    type_into_program(b"x\r\x1b[Fx19996\rq")
    print(f"Two cuts in {count:,} movements: {time.monotonic() - started:.1f} s")

    with open("part.json") as file:
        saved = json.load(file)
    lines = [(strip["line"]["measures"], strip["line"]["closing_rest"]) for strip in saved["strips"]]
    assert lines[:2] == [(4_999, 405_000), (5_000, 495_000)]
    assert lines[2:-2] == [(9_999, 900_000)] * (count - 2)
    assert lines[-2:] == [(9_998, 899_901), (1, 99)]
    assert [marked["first_line"] for marked in saved["movements"]] == [1, *range(3, count + 2)]
    assert all(old.items() <= new.items() for old, new in zip(repeats, saved["repeats"], strict=True))


cut_ends(10_000)
