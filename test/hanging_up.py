#!/usr/bin/env python3
"""When a session ends, the program has time to save its work, however it was started."""
import sys

sys.dont_write_bytecode = True
from station import LINE_RULES, Station, same

# After SIGHUP, it takes as many seconds to save as its argument says.
PROGRAM = """
import os, signal, sys, time
signal.pthread_sigmask(signal.SIG_BLOCK, [signal.SIGHUP])
print(os.getpid(), file=open("pid", "w"), flush=True)
print("Menu", flush=True)
signal.sigtimedwait([signal.SIGHUP], 60)
time.sleep(float(sys.argv[1]))
print("saved", file=open("received", "w"), flush=True)
"""
SCRIPT = ["sh", "-c", '"$@"; exit $?', "sh"]


def is_running(pid):
    try:
        with open(f"/proc/{pid}/stat") as stat:
            return stat.read().rpartition(")")[2].split()[0] not in "ZX"
    except OSError:
        return False


PIPELINE = ["sh", "-c", '"$@" | cat', "sh"]
for launcher in [[], SCRIPT, SCRIPT + SCRIPT, PIPELINE]:
    for seconds, expected in [("0.3", ["saved"]), ("30", [])]:
        print(launcher, seconds)
        with Station(LINE_RULES, [*launcher, sys.executable, "-c", PROGRAM, seconds]) as station:
            station.wait_for("Menu")
            station.hang_up()
            station.exit_code()
            station.wait_until(lambda: not is_running(station.lines_of("pid")[0]))
            same(station.received(), expected)
