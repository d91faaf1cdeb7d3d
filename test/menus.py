#!/usr/bin/env python3
"""A menu item that's forbidden by the cursor's row stays shut, even if the cursor is hidden."""
import sys

sys.dont_write_bytecode = True
from programs import key_program
from station import Station, same

RULES = """
screen Menu
  landmark 1 1 Menu
screen AtService
  landmark 1 1 Menu
  landmark cursor 4 Service
station test
  on Menu
    allow j k enter
  on AtService
    allow j k
"""

MENU = r"""
write(sys.argv[1] + "Menu\x1b[2;4HOven\x1b[3;4HService\x1b[2;1H")
for key in keys:
    note(repr(key))
    write({"j": "\x1b[B", "k": "\x1b[A"}.get(key, ""))
"""

for cursor in ["\x1b[?25h", "\x1b[?25l"]:
    with Station(RULES, key_program(MENU, cursor)) as station:
        station.type("j\r")
        station.wait_until(lambda: station.refusals() or len(station.received()) == 2)
        station.pause(1)
        same(station.received(), ["'j'"])
        station.type("k\r")
        station.wait_until(lambda: len(station.received()) == 3)
        same(station.received(), ["'j'", "'k'", r"'\r'"])
        same(station.refusals(), [("enter", "not allowed on AtService")])
