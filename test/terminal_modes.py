#!/usr/bin/env python3
"""The modes of the program's terminal: reads that time out or gather keys, and hidden lines."""
import sys

sys.dont_write_bytecode = True
from programs import LINE_RULES, line_program
from station import Station, same

# The kernel shows the same sleeping read for these as for a program that can only wait.
for command in [line_program("read", "read"), line_program("several")]:
    with Station("pace 3000ms" + LINE_RULES, command) as station:
        station.type("11b")
        station.wait_until(lambda: station.refusals() or len(station.received()) > 1)
        same(station.received(), ["Menu 1"])
        same(station.refusals()[0], ("1", "not allowed on Status"))

# A read that only returns two keys at once would hand on the second with no screen in between.
with Station(LINE_RULES, line_program("pairs")) as station:
    station.type("11")
    station.wait_until(lambda: b"waiting" in station.output or station.received())
    station.pause(1)
    same(station.received(), [])

# A line that's read without echo reaches the program, but neither the screen nor the log.
PIN_RULES = """
screen Pin
  landmark cursor 1 Pin:
  field pin cursor 6 9
station test
  on Pin
    edit 0-9
    allow enter
    range pin 70000000 79999999
"""
PIN_PROMPT = 'stty -echo; while printf "\\nPin: "; read -r pin; do echo "$pin" >> received; done'
with Station(PIN_RULES, ["sh", "-c", PIN_PROMPT]) as station:
    station.wait_for("Pin:")
    station.type("77777777")
    station.pause(0.5)
    refused = station.type_and_be_refused("\r66666666\rx")
    same(refused, ("a hidden line", "pin *** is outside 70000000 to 79999999"))
    same(station.received(), ["77777777"])
    seen = station.output.decode() + "".join(station.lines_of("log"))
    assert "77777777" not in seen and "66666666" not in seen, seen
