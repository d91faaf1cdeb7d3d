#!/usr/bin/env python3
"""Enter alone keeps the value that a prompt offers, and the program gets nothing else."""
import contextlib
import sys
import time

sys.dont_write_bytecode = True
from programs import python_program
from station import Station, same

RULES = """
screen Heat
  landmark cursor 1 Heat
  field heat cursor 13 6
  default heat cursor 7 3
screen Speed
  landmark cursor 1 Speed
  field speed cursor 14 6
  default speed cursor 8 3
station s
  on Speed
    edit 0-9 . backspace
    allow enter
    range speed 1 4
  on Heat
    edit 0-9 . backspace
    allow enter
    range heat 150 220
"""
LEADING_RULES = (RULES.replace("1 Heat", "1 Heat\nleads enter to Speed")
                 .replace("1 Speed", "1 Speed\nleads enter to Heat"))

# It asks for each setting in turn, and records what every read gets.
OFFERING = r"""
import itertools
reader, heat, speed = sys.argv[1:]
if reader == "keys":
    tty.setraw(0)
for name, value in itertools.cycle([("Heat", heat), ("Speed", speed)]):
    write(f"{name} [{value}]: ")
    text = ""
    while not text.endswith(("\r", "\n")):
        while reader == "polls" and not select.select([0], [], [], 0.05)[0]:
            pass
        text = os.read(0, 99).decode() or sys.exit()
        note(name, text.encode().hex())
        if reader == "keys":
            write({"\r": "\r\n", "\x7f": "\b \b"}.get(text, text))
"""


@contextlib.contextmanager
def session(rules=RULES, reader="lines", heat="180", speed="2.5"):
    with Station(rules, python_program(OFFERING, reader, heat, speed), "s") as station:
        station.wait_for("Heat")
        yield station


def expect(station, typed, reads, reasons=(), seconds=60):
    """Types, and waits for the program to have read just this, with just these refusals so far."""
    expected = [f"{name} {text.encode().hex()}" for name, text in reads], list(reasons)

    def found():
        return station.received(), [reason for _, reason in station.refusals()]

    station.type(typed)
    station.wait_until(lambda: found() == expected, seconds)
    station.pause(1 if reasons else 0.3)
    same(found(), expected)


KEPT_HEAT, KEPT_SPEED = ("Heat", "\n"), ("Speed", "\n")
NEEDS_NUMBER, TOO_HOT = 'heat needs a number, not ""', "heat 300 is outside 150 to 220"

with session() as station:
    expect(station, "\r3\r", [KEPT_HEAT, ("Speed", "3\n")])
with session(speed="  3") as station:
    expect(station, "\r\r", [KEPT_HEAT, KEPT_SPEED])

# Nothing is left of a line that was refused or rubbed out.
with session() as station:
    expect(station, "300\r", [], [TOO_HOT])
    expect(station, "19\x7f\x7f\r", [KEPT_HEAT], [TOO_HOT])
    station.wait_for("[2.5]")

# A station can keep a value that it can't change, but only if it has Enter.
with session(RULES.replace("range heat 150 220", "")) as station:
    locked = ["heat can't be changed at this station"]
    expect(station, "200\r", [], locked)
    expect(station, "\r3\r", [KEPT_HEAT, ("Speed", "3\n")], locked)
with session(RULES.replace("allow enter\n    range heat", "range heat")) as station:
    expect(station, "\r", [], ["not allowed on Heat"])

with session(RULES + "move tab", "keys") as station:
    expect(station, "\t", [], [NEEDS_NUMBER])
    keys = [("Heat", "2"), ("Heat", "\x7f"), ("Heat", "\r"), ("Speed", "\r")]
    expect(station, "2\x7f\r\r", keys, [NEEDS_NUMBER])

# Nothing is offered.
for rules, heat in [(RULES, "   "), (RULES, "___"), (RULES.replace("default heat", "#"), "180")]:
    with session(rules, heat=heat) as station:
        expect(station, "\r", [], [NEEDS_NUMBER])

# What's offered is out of range, so another value has to be typed.
with session(heat="300") as station:
    expect(station, "\r", [], [TOO_HOT])
    expect(station, "200\r", [("Heat", "200\n")], [TOO_HOT])

with session(LEADING_RULES, "polls") as station:
    station.pause(2)
    expect(station, "\r" * 6, [KEPT_HEAT, KEPT_SPEED] * 3, seconds=3)

# A long paste, which scrolls the screen many times over.
with session() as station:
    started = time.monotonic()
    expect(station, "\r" * 600, [KEPT_HEAT, KEPT_SPEED] * 300)
    print(f"{600 / (time.monotonic() - started):.0f} values kept a second")
