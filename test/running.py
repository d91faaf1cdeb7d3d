#!/usr/bin/env python3
"""How `run` starts the program, and what it exits with."""
import sys

sys.dont_write_bytecode = True
from programs import LINE_RULES, line_program
from station import Station, same

# Programs that end at once, or can't start.
for command, code, words in [
    (["sh", "-c", "echo no controller; exit 4"], 4, b"no controller"),
    (["sh", "-c", "kill -9 $$"], 137, b""),
    (["./missing"], 2, b"the program can't be run"),
]:
    with Station(LINE_RULES, command) as station:
        same(station.exit_code(), code)
        assert words in station.output, station.output
with Station(LINE_RULES, line_program(), log="missing/log") as station:
    same(station.exit_code(), 2)
