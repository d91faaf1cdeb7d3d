#!/usr/bin/env python3
"""Backspace reaches the program as the byte that it rubs out with."""
import sys

sys.dont_write_bytecode = True
from programs import after_stty, key_program
from station import Station, same

RULES = """
screen Heat
  landmark 1 1 Heat:
  field heat 1 7 6
screen Menu
  landmark 1 1 Menu
station test
  on Heat
    edit 0-9 backspace
    allow enter
    range heat 150 220
  on Menu
    allow backspace
"""

HEAT = r"""
erase, heat = termios.tcgetattr(0)[6][termios.VERASE].decode(), ""
write("Heat: ")
for key in keys:
    note(f"heat {heat}" if key == "\r" else key)
    if key == erase and heat:
        heat = heat[:-1]
        write("\b \b")
    elif key != erase and key >= " ":
        heat += key
        write(key)
"""

for name, erase in [("^?", "\x7f"), ("^H", "\b")]:
    with Station(RULES, after_stty(f"erase {name}", key_program(HEAT))) as station:
        station.type("2\b00\r")
        station.wait_until(lambda: station.refusals() or len(station.received()) == 5)
        station.pause(1)
        same(station.received(), ["2", erase, "0", "0"])
        station.type("\x7f\x7f180\r")
        station.wait_until(lambda: len(station.received()) == 10)
        same(station.received()[4:], [erase, erase, "1", "8", "0", "heat 180"])
        same(station.refusals(), [("enter", "heat 00 has a leading zero")])

ASKING = r"""
write("Menu")
for answer in ["\x1b[?67h", "\x1b[?67l", ""]:
    note(next(keys))
    write(answer)
"""

with Station(RULES, key_program(ASKING)) as station:
    station.type("\b\b\b")
    same(station.exit_code(), 0)
    same(station.received(), ["\x7f", "\b", "\x7f"])
