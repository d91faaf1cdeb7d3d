#!/usr/bin/env python3
"""Enter alone keeps the value that a prompt offers, and the program gets nothing else."""
import contextlib
import sys
import time

sys.dont_write_bytecode = True
from programs import python_program
from station import Station, same

RULES = """
screen Heat
  landmark cursor 1 Heat
  field heat cursor 13 6
  default heat cursor 7 3
screen Speed
  landmark cursor 1 Speed
  field speed cursor 14 6
  default speed cursor 8 3
station s
  on Speed
    edit 0-9 . backspace
    allow enter
    range speed 1 4
  on Heat
    edit 0-9 . backspace
    allow enter
    range heat 150 220
"""
LEADING_RULES = (RULES.replace("1 Heat", "1 Heat\nleads enter to Speed")
                 .replace("1 Speed", "1 Speed\nleads enter to Heat"))

# It asks for each setting in turn, and records what every read gets.
OFFERING = r"""
import itertools
reader, heat, speed = sys.argv[1:]
if reader == "keys":
    tty.setraw(0)
for name, value in itertools.cycle([("Heat", heat), ("Speed", speed)]):
    write(f"{name} [{value}]: ")
    text = ""
    while not text.endswith(("\r", "\n")):
        while reader == "polls" and not select.select([0], [], [], 0.05)[0]:
            pass
        text = os.read(0, 99).decode() or sys.exit()
        note(name, text.encode().hex())
        if reader == "keys":
            write({"\r": "\r\n", "\x7f": "\b \b"}.get(text, text))
"""


@contextlib.contextmanager
def session(rules=RULES, reader="lines", heat="180", speed="2.5"):
    with Station(rules, python_program(OFFERING, reader, heat, speed), "s") as station:
        station.wait_for("Heat")
        yield station


def read(prompt, text):
    """How the program records one read."""
    return f"{prompt} {text.encode().hex()}"


KEPT_HEAT, KEPT_SPEED = read("Heat", "\n"), read("Speed", "\n")
EMPTY_LINE = 'the line ""'
NEEDS_NUMBER, TOO_HOT = 'heat needs a number, not ""', "heat 300 is outside 150 to 220"

with session() as station:
    station.type_and_expect("\r3\r", [KEPT_HEAT, read("Speed", "3\n")])
with session(speed="  3") as station:
    station.type_and_expect("\r\r", [KEPT_HEAT, KEPT_SPEED])

# Nothing is left of a line that was refused or rubbed out.
with session() as station:
    log = [("Heat", 'the line "300"', TOO_HOT)]
    station.type_and_expect("300\r", [], log)
    station.type_and_expect("19\x7f\x7f\r", [KEPT_HEAT], log)
    station.wait_for("[2.5]")

# A station can keep a value that it can't change, but only if it has Enter.
with session(RULES.replace("range heat 150 220", "")) as station:
    log = [("Heat", 'the line "200"', "heat can't be changed at this station")]
    station.type_and_expect("200\r", [], log)
    station.type_and_expect("\r3\r", [KEPT_HEAT, read("Speed", "3\n")], log)
with session(RULES.replace("allow enter\n    range heat", "range heat")) as station:
    station.type_and_expect("\r", [], [("Heat", EMPTY_LINE, "not allowed on Heat")])

with session(RULES + "move tab", "keys") as station:
    log = [("Heat", "tab", NEEDS_NUMBER)]
    station.type_and_expect("\t", [], log)
    keys = [read("Heat", "2"), read("Heat", "\x7f"), read("Heat", "\r"), read("Speed", "\r")]
    station.type_and_expect("2\x7f\r\r", keys, log)

# Nothing is offered.
for rules, heat in [(RULES, "   "), (RULES, "___"), (RULES.replace("default heat", "#"), "180")]:
    with session(rules, heat=heat) as station:
        station.type_and_expect("\r", [], [("Heat", EMPTY_LINE, NEEDS_NUMBER)])

# What's offered is out of range, so another value has to be typed.
with session(heat="300") as station:
    log = [("Heat", EMPTY_LINE, TOO_HOT)]
    station.type_and_expect("\r", [], log)
    station.type_and_expect("200\r", [read("Heat", "200\n")], log)

with session(LEADING_RULES, "polls") as station:
    station.pause(2)
    station.type_and_expect("\r" * 6, [KEPT_HEAT, KEPT_SPEED] * 3, seconds=3)

# A long paste, which scrolls the screen many times over.
with session() as station:
    started = time.monotonic()
    station.type_and_expect("\r" * 600, [KEPT_HEAT, KEPT_SPEED] * 300)
    print(f"{600 / (time.monotonic() - started):.0f} values kept a second")
