#!/usr/bin/env python3
"""Other processes on the machine neither hold a key back nor let one run ahead."""
import contextlib
import glob
import subprocess
import sys

sys.dont_write_bytecode = True
from programs import key_program
from station import Station, same

RULES = """
screen Menu
  landmark 1 1 Menu
screen Status
  landmark 1 1 Status
station test
  on Menu
    allow 1 2
  on Status
    allow q
"""

POLLING = r"""
def poll():
    while True:
        time.sleep(0.005)
threading.Thread(target=poll, daemon=True).start()
write("Menu")
for key in keys:
    note(key)
    draw("Menu")
"""

# It forks as many times as its argument says. All but the last child exit, and leave an orphan.
FORKING = r"""
write("Menu")
for key in keys:
    note(key)
    if key == "2" and os.fork() == 0:
        for _ in range(int(sys.argv[1]) - 1):
            if os.fork():
                os._exit(0)
        end = time.monotonic() + 2
        while time.monotonic() < end:
            pass
        draw("Status")
        os._exit(0)
"""


def count_children(pid):
    return sum(len(open(path).read().split()) for path in glob.glob(f"/proc/{pid}/task/*/children"))


with contextlib.ExitStack() as stack:
    for _ in range(900):
        idle = stack.enter_context(subprocess.Popen(["sleep", "120"]))
        stack.callback(idle.kill)

    with Station(RULES, key_program(POLLING)) as station:
        station.wait_for("Menu")
        for count in range(1, 4):
            station.pause(2)
            station.type("1")
            station.wait_until(lambda: len(station.received()) == count, seconds=1)

    for forks in ["1", "2", "200"]:
        with Station(RULES, key_program(FORKING, forks)) as station:
            station.type("21")
            station.wait_until(lambda: station.refusals() or len(station.received()) == 2)
            same(station.received(), ["2"])
            same(station.refusals(), [("1", "not allowed on Status")])
            station.wait_until(lambda: count_children(station.process.pid) == 1)  # No orphan lingers.
