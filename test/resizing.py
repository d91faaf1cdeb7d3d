#!/usr/bin/env python3
"""A narrow terminal crops what the operator sees, but not the screen that's judged."""
import sys

sys.dont_write_bytecode = True
from programs import key_program
from station import Station

RULES = """
screen Menu
  landmark 1 61 Menu
station s
  on Menu
    allow 1
"""

MENU = r"""
write("Starting")
while not os.path.exists("narrowed"):
    time.sleep(0.05)
draw("\x1b[1;61HMenu")
for key in keys:
    note(key)
"""

with Station(RULES, key_program(MENU), "s") as station:
    station.wait_for("Starting")
    station.resize(40, 24)
    station.pause(0.5)
    open(f"{station.folder}/narrowed", "w").close()
    station.type_and_expect("1", ["1"])
    assert b"Menu" not in station.output, station.output
    station.resize(80, 24)  # There's no spare row for the bar, which would also say Menu.
    station.wait_for("Menu")
