#!/usr/bin/env python3
"""Keys that are typed in one burst never reach a screen that doesn't allow them."""
import sys
import time

sys.dont_write_bytecode = True
from programs import LINE_RULES, SCRIPT, line_program
from station import Station, same


def try_to_run_ahead(command, settings=""):
    print(command, settings)
    with Station(settings + LINE_RULES, command) as station:
        # The last 1 is typed while the menu allows it, but it would reach the status screen.
        same(station.type_and_be_refused("1b11b"), ("1", "not allowed on Status"))
        station.type("bq")
        same(station.exit_code(), 7)
        same(station.received(), ["Menu 1", "Status b", "Menu 1", "Status b"])


for stall in ["none", "spin", "select", "poll", "epoll", "child", "thread"]:
    try_to_run_ahead(line_program("read", stall), "patience 3000ms" if stall == "thread" else "")
for reader in ["read", "tty", "select", "poll", "epoll", "timed", "both"]:
    try_to_run_ahead(line_program(reader, "sleep"))
try_to_run_ahead(SCRIPT + line_program("read", "poll"))

# A stall that outlasts every time in the rules.
with Station("patience 100ms" + LINE_RULES, line_program("timed", "long")) as station:
    same(station.type_and_be_refused("11b"), ("1", "not allowed on Status"))
    same(station.received(), ["Menu 1"])

# A program that never sleeps on its terminal gets no keys, unless the rules go by timing.
with Station(LINE_RULES, line_program("naps", "none")) as station:
    station.type("x")
    station.wait_for("waiting")
    same(station.received(), [])
try_to_run_ahead(line_program("naps", "none"), "timing-only\npace 500ms")

# A long paste, with and without `leads`: every key arrives, in order, and on its own screen.
LEADING_RULES = (LINE_RULES.replace("1 1 Menu", "1 1 Menu\nleads 1 to Status")
                 .replace("1 1 Status", "1 1 Status\nleads b to Menu"))
for rules in [LINE_RULES, LEADING_RULES]:
    with Station(rules, line_program()) as station:
        started = time.monotonic()
        station.type("1bx" * 300 + "q")
        same(station.exit_code(), 7)
        same(station.received(), ["Menu 1", "Status b", "Menu x"] * 300)
        same(station.refusals(), [])
        print(f"{900 / (time.monotonic() - started):.0f} keys a second")
