#!/usr/bin/env python3
"""A program that's holding an Esc gets no key meanwhile, even if only a signal ends its wait."""
import sys

sys.dont_write_bytecode = True
from station import Station, same

RULES = """
patience 3000ms
screen Menu
  landmark 1 1 Menu
screen Oven
  landmark 1 1 Oven
station test
  on Menu
    allow 1
  on Oven
    allow esc 3
"""

# After Esc, it waits a moment for the rest of a sequence. Any other key is kept for the menu.
PROGRAM = r"""
import os, signal, tty

def give_up(*_):
    raise TimeoutError

tty.setraw(0)
os.write(1, b"Oven")
os.read(0, 1)
try:
    signal.signal(signal.SIGALRM, give_up)
    signal.setitimer(signal.ITIMER_REAL, 0.4)
    key = os.read(0, 1)
except TimeoutError:
    key = None
os.write(1, b"\x1b[2J\x1b[HMenu")
print("Menu", key or os.read(0, 1), file=open("received", "w"), flush=True)
"""

with Station(RULES, [sys.executable, "-c", PROGRAM]) as station:
    station.type("\x1b3")
    station.wait_until(lambda: station.refusals() or station.received())
    same(station.received(), [])
    same(station.refusals(), [("3", "not allowed on Menu")])
