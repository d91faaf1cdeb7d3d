#!/usr/bin/env python3
"""A program in line mode that reads one character for each screen gets nothing after it."""
import sys

sys.dont_write_bytecode = True
from programs import after_stty, python_program
from station import Station, same

RULES = """
screen Menu
  landmark 1 1 Menu
  one-key
screen Confirm
  landmark 1 1 Confirm
  one-key
station s
  on Menu
    allow 1 enter
  on Confirm
    allow n enter
"""

MENUS = """
for screen in ["Menu", "Confirm"] * 9:
    draw(f"{screen} ")
    note(screen, os.read(0, 1))
"""

for modes in ["echo", "-echo", "eof ,", "eof undef", "eof ^U", "eof ^M", "eof undef intr ^A"]:
    print(modes)
    with Station(RULES, after_stty(modes, python_program(MENUS)), "s") as station:
        station.type("1\r")
        station.wait_until(station.received)
        station.pause(0.3)
        same(station.received(), ["Menu b'1'"])
        typed = "a hidden line" if modes == "-echo" else 'the line "y"'
        same(station.type_and_be_refused("y\rx"), (typed, "not allowed on Confirm"))
        station.type("n\r\r")
        station.wait_until(lambda: len(station.received()) >= 3)
        station.pause(0.3)
        same(station.received(), ["Menu b'1'", "Confirm b'n'", r"Menu b'\n'"])
