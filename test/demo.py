#!/usr/bin/env python3
"""Works a shift on the demo, which is a real curses program."""
import sys

sys.dont_write_bytecode = True
from programs import HERE
from station import Station, same

RULES = open(f"{HERE}/../demo/line.rules").read()
ERASE, LEFT, ESC = "\x7f", "\x1b[D", "\x1b"

with Station(RULES, [sys.executable, f"{HERE}/../demo/line.py"], "baking") as station:
    station.wait_for("MAIN MENU")
    refused = station.type_and_be_refused
    same(refused("3q"), ("3", "not allowed on Main menu"))
    same(refused("\x03q"), ("ctrl+c", "not allowed on Main menu"))

    # The menu allows 1, and is still up when it's typed. But it would reset the count.
    same(refused("21q"), ("1", "not allowed on Status"))

    # Curses holds an Esc for a while, with the status still up. The 1 is for the menu after it.
    same(refused(f"{ESC}1{ERASE * 5}300\rq"), ("enter", "temperature 300 is outside 150 to 220"))
    same(refused(f"{ERASE * 3}20{LEFT * 2}1{LEFT}9\tq"), ("tab", "temperature 9120 is outside 150 to 220"))
    same(refused("11q"), ("1", "temperature 91120 is outside 150 to 220"))
    station.type(f"{ERASE}{ESC}1{ERASE * 3}215\t{ERASE * 3}3\rq")
    same(station.exit_code(), 0)
    assert b"215 C, 3 m/min, 1204 trays" in station.output, station.output[-300:]
    assert b"4471" not in station.output and b"Recipe" not in station.output

    report = station.report()
    assert "temperature 300 is outside 150 to 220" in report, report
