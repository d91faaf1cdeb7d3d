#!/usr/bin/env python3
"""A covered screen isn't seen while it's being drawn or erased."""
import signal
import sys

sys.dont_write_bytecode = True
from programs import key_program
from station import Station, same

RULES = """
screen Menu
  landmark 1 1 Menu
screen Service
  landmark 1 1 Service
station test
  on Menu
    allow q
"""


def drawing(*steps):
    """A program that writes each text, and waits on its terminal for each number of seconds."""
    return key_program(f"""
for step in {steps!r}:
    if isinstance(step, str):
        write(step)
    elif select.select([0], [], [], step)[0]:
        break
""")


SECRET, LANDMARK, ERASE_LANDMARK, MENU = "\x1b[3H4471", "\x1b[HService", "\x1b[H\x1b[K", "\x1b[2J\x1b[HMenu"

with Station(RULES, drawing(SECRET, 0.2, LANDMARK, 1, ERASE_LANDMARK, 0.2, MENU, 60)) as station:
    station.wait_for("Menu")
    station.type("q")
    same(station.exit_code(), 0)
    assert b"available" in station.output and b"4471" not in station.output, station.output

# The program has gone while most of its output is still in the terminal.
with Station(RULES, drawing(MENU, 2, SECRET + "\x1b[m" * 3000 + LANDMARK)) as station:
    station.wait_for("Menu")
    station.process.send_signal(signal.SIGSTOP)
    station.pause(3)
    station.process.send_signal(signal.SIGCONT)
    same(station.exit_code(), 0)
    assert b"available" in station.output and b"4471" not in station.output, station.output[-300:]
