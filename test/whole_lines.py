#!/usr/bin/env python3
"""A line reaches its prompt just as it was judged, or is refused, whatever the terminal's modes."""
import sys

sys.dont_write_bytecode = True
from station import Station, same

RULES = """
screen Name
  landmark cursor 1 Name:
  field name cursor 7 20
station test
  on Name
    edit !-~ Ê
    allow enter
    free name
"""

# It records what each read gets. The second is at a prompt where the station may type nothing.
PROGRAM = r"""
import os
with open("received", "w", buffering=1) as received:
    for prompt in [b"Name: ", b"\nHeat: "]:
        os.write(1, prompt)
        print(os.read(0, 99), file=received)
os.read(0, 1)
"""


def start(modes):
    return Station(RULES, ["sh", "-c", f'stty {modes} && exec "$@"', "sh", sys.executable, "-c", PROGRAM])


with start("eol ,") as station:
    station.type("ann,999\r")
    station.wait_until(lambda: station.refusals() or len(station.received()) == 2)
    same(station.received(), [])
