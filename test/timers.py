#!/usr/bin/env python3
"""A program that's holding an Esc gets no key meanwhile, even if only a signal ends its wait."""
import contextlib
import itertools
import sys

sys.dont_write_bytecode = True
from station import Station, same

RULES = """
patience 3000ms
screen Menu
  landmark 1 1 Menu
screen Oven
  landmark 1 1 Oven
station test
  on Menu
    allow 1
  on Oven
    allow esc 3
"""

# After Esc, it waits a moment for the rest of a sequence. Any other key is kept for the menu.
PROGRAM = r"""
import ctypes, os, select, signal, struct, sys, tty

def give_up(*_):
    raise TimeoutError

def alarm():
    signal.signal(signal.SIGALRM, give_up)
    signal.setitimer(signal.ITIMER_REAL, 0.4)

def posix_timer(number):
    signal.signal(number, give_up)
    library, timer = ctypes.CDLL("librt.so.1"), ctypes.c_void_p()
    library.timer_create(1, struct.pack("8xi52x", number), ctypes.byref(timer))
    library.timer_settime(timer, 0, struct.pack("4l", 0, 0, 0, 400_000_000), None)

poll = select.poll()
poll.register(0, select.POLLIN)
tty.setraw(0)
os.write(1, b"Oven")
os.read(0, 1)
try:
    exec(sys.argv[1])
    key = os.read(0, 1)
except TimeoutError:
    key = None
os.write(1, b"\x1b[2J\x1b[HMenu")
print("Menu", key or os.read(0, 1), file=open("received", "w"), flush=True)
"""
TIMERS = ["alarm()", "posix_timer(signal.SIGALRM)", "posix_timer(signal.SIGRTMIN)"]
WAITS = ["pass", "select.select([0], [], [])", "poll.poll()"]

with contextlib.ExitStack() as stack:
    stations = {}
    for way in map("; ".join, itertools.product(TIMERS, WAITS)):
        stations[way] = stack.enter_context(Station(RULES, [sys.executable, "-c", PROGRAM, way]))
        stations[way].type("\x1b3")
    for station in stations.values():
        station.wait_until(lambda: station.refusals() or station.received())
    same([way for way, station in stations.items() if station.received()], [])
    for station in stations.values():
        same(station.refusals(), [("3", "not allowed on Menu")])
