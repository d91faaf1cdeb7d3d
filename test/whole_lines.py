#!/usr/bin/env python3
"""A line reaches its prompt just as it was judged, or is refused, whatever the terminal's modes."""
import contextlib
import sys

sys.dont_write_bytecode = True
from programs import after_stty, python_program
from station import Station, same

RULES = """
screen Name
  landmark cursor 1 Name:
  field name cursor 7 20
station test
  on Name
    edit !-~ Ê
    allow enter
    free name
"""

# It records what each read gets. The second is at a prompt where the station may type nothing.
PROMPTS = r"""
for prompt in ["Name: ", "\nHeat: "]:
    write(prompt)
    note(os.read(0, 99))
os.read(0, 1)
"""


def start(modes):
    return Station(RULES, after_stty(modes, python_program(PROMPTS)))


SPECIAL = "eol eol2 eof erase werase kill lnext rprnt start stop susp".split()
CASES = [(f"{name} ,", "ann,999", False) for name in SPECIAL] + [
    ("istrip", "annÊ999", False),
    ("istrip", "ann,999", True),
    ("eol ,", "annÊ999", True),
    ("min 44 time 44", "ann,999", True),  # These are counts, though 44 is also a comma.
    ("intr ,", "ann,999", False),
    ("quit ,", "ann,999", False),
]

with contextlib.ExitStack() as stack:
    stations = [stack.enter_context(start(modes)) for modes, _, _ in CASES]
    wrong = []
    for station, (modes, line, passes) in zip(stations, CASES):
        station.wait_for("Name:")
        station.type(line + "\r")
        station.wait_until(
            lambda: station.refusals() or station.received() or station.process.poll() is not None)
        expected = ([str(f"{line}\n".encode())], 0) if passes else ([], 1)
        if (station.received(), len(station.refusals())) != expected:
            wrong.append(modes)
    same(wrong, [])
