#!/usr/bin/env python3
"""When a session ends, the program has time to save its work, however it was started."""
import sys

sys.dont_write_bytecode = True
from station import LINE_RULES, Station, same

# After SIGHUP, it takes as many seconds to save as its argument says.
PROGRAM = """
import os, signal, sys, time
signal.pthread_sigmask(signal.SIG_BLOCK, [signal.SIGHUP])
print(os.getpid(), file=open("pid", "w"), flush=True)
print("Menu", flush=True)
signal.sigtimedwait([signal.SIGHUP], 60)
time.sleep(float(sys.argv[1]))
print("saved", file=open("received", "w"), flush=True)
"""
SCRIPT = ["sh", "-c", '"$@"; exit $?', "sh"]

with Station(LINE_RULES, [*SCRIPT, sys.executable, "-c", PROGRAM, "0.3"]) as station:
    station.wait_for("Menu")
    station.hang_up()
    station.exit_code()
    same(station.received(), ["saved"])
