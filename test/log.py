#!/usr/bin/env python3
"""No refusal is lost if the log is shared or fails, or the operator's terminal is stuck."""
import os
import signal
import sys

sys.dont_write_bytecode = True
from programs import LINE_RULES, line_program
from station import Station, same

# Two stations refuse keys at the same time, into one log.
log = os.path.abspath("shared.log")
with Station(LINE_RULES, line_program(), log=log) as one, \
        Station(LINE_RULES, line_program(), log=log) as other:
    for rounds in range(1, 4):
        one.type("8x")
        other.type("9x")
        one.wait_until(lambda: len(one.refusals()) == 4 * rounds)
    same(sorted(typed for typed, _ in one.refusals()), ["1 more key"] * 6 + ["8"] * 3 + ["9"] * 3)

# A log that fails doesn't stop the station, and its refusals are saved later or printed at the end.
for is_mended in [True, False]:
    with Station(LINE_RULES, line_program()) as station:
        station.wait_for("Menu")
        os.remove(station.log)
        os.mkdir(station.log)
        station.type("9")
        station.wait_for("written")
        if is_mended:
            os.rmdir(station.log)
            station.wait_until(lambda: station.refusals() == [("9", "not allowed on Menu")])
        station.pause(2)
        station.type("q")
        same(station.exit_code(), 7 if is_mended else 3)
        same(b'"typed":"9"' in station.output, not is_mended)

# A refusal is logged even if the operator's terminal won't take the beep.
with Station(LINE_RULES, line_program()) as station:
    station.wait_for("Menu")
    station.pause(1)
    station.hold_screen()
    station.type("9xx")
    station.wait_until(lambda: station.refusals() == [("9", "not allowed on Menu")], seconds=20)

    # So are the keys behind it, even if the terminal can't be put back as it was.
    station.process.terminate()
    same(station.exit_code(), -signal.SIGTERM)
    same(station.refusals()[1:], [("2 more keys", "typed on after a refusal")])
