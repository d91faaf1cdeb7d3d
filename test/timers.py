#!/usr/bin/env python3
"""A program that's holding an Esc gets no key meanwhile, even if only a signal ends its wait."""
import contextlib
import itertools
import sys

sys.dont_write_bytecode = True
from programs import key_program
from station import Station, same

RULES = """
patience 3000ms
screen Menu
  landmark 1 1 Menu
screen Oven
  landmark 1 1 Oven
station test
  on Menu
    allow 1
  on Oven
    allow esc 3
"""

# After Esc, it waits a moment for the rest of a sequence. Any other key is kept for the menu.
HOLDING_ESC = r"""
import ctypes, struct

def give_up(*_):
    raise TimeoutError

def alarm():
    signal.signal(signal.SIGALRM, give_up)
    signal.setitimer(signal.ITIMER_REAL, 0.4)

def posix_timer(number):
    signal.signal(number, give_up)
    library, timer = ctypes.CDLL("librt.so.1"), ctypes.c_void_p()
    library.timer_create(1, struct.pack("8xi52x", number), ctypes.byref(timer))
    library.timer_settime(timer, 0, struct.pack("4l", 0, 0, 0, 400_000_000), None)

poll = select.poll()
poll.register(0, select.POLLIN)
write("Oven")
os.read(0, 1)
try:
    exec(sys.argv[1])
    key = os.read(0, 1)
except TimeoutError:
    key = None
draw("Menu")
note("Menu", key or os.read(0, 1))
"""
TIMERS = ["alarm()", "posix_timer(signal.SIGALRM)", "posix_timer(signal.SIGRTMIN)"]
WAITS = ["pass", "select.select([0], [], [])", "poll.poll()"]

with contextlib.ExitStack() as stack:
    stations = {}
    for way in map("; ".join, itertools.product(TIMERS, WAITS)):
        stations[way] = stack.enter_context(Station(RULES, key_program(HOLDING_ESC, way)))
        stations[way].type("\x1b3")
    for station in stations.values():
        station.wait_until(lambda: station.refusals() or station.received())
    same([way for way, station in stations.items() if station.received()], [])
    for station in stations.values():
        same(station.refusals(), [("3", "not allowed on Menu")])
