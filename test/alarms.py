#!/usr/bin/env python3
"""An alarm is heard, takes no keys, and doesn't show what was hidden by overwriting a landmark."""
import sys

sys.dont_write_bytecode = True
from programs import LINE_RULES, line_program
from station import Station, same

RULES = """
screen Menu
  landmark 1 1 Menu
screen Status
  landmark 1 1 Status
screen Secret
  landmark 5 1 Secret
station s
  on Menu
    allow 1
    hide 3 1 20
  on Status
"""


def start(*commands):
    return Station(RULES, ["sh", "-c", "; ".join(["stty raw -echo", *commands])], "s")


READ, AWAIT_FILE = "head -c 1 >/dev/null", "until [ -e cleared ]; do sleep 0.1; done"

with start(r"printf 'Menu\033[3H7731'", READ, r"printf '\033[HALARM'",
           rf"({AWAIT_FILE}; printf '\033[2J\033[HStatus\033[3H5520') & {READ}") as station:
    station.type("1")
    station.wait_for("ALARM")
    station.pause(2)
    same(station.type_and_be_refused("1x"), ("1", "the screen isn't recognized"))
    assert "7731" in station.lines_of("log")[0]
    open(f"{station.folder}/cleared", "w").close()
    station.wait_for("5520")
    assert b"7731" not in station.output, station.output

for waiting in [READ, "sleep 60"]:
    with start(r"printf 'code 4471\033[5HSecret'", "sleep 1", r"printf '\033[5HALARM!'", waiting) as station:
        station.wait_for("recognized")
        station.pause(1)
        assert b"available" in station.output, station.output
        assert b"4471" not in station.output and b"ALARM" not in station.output, station.output

# The screen and its alarm are read together, and stay as the program's last screen.
with start(r"printf 'Menu\033[3H7731\033[HALARM'") as station:
    same(station.exit_code(), 0)
    assert b"ALARM" in station.output and b"7731" not in station.output, station.output

# The bell rings, even as the program ends, and a window's title doesn't ring it.
with start(r"printf 'Menu\033]0;Line 4\007'", AWAIT_FILE, r"printf '\007'", READ, r"printf '\007'") as station:
    station.wait_for("Menu")
    station.pause(1)
    same(station.output.count(7), 0)
    open(f"{station.folder}/cleared", "w").close()
    station.wait_until(lambda: 7 in station.output, seconds=10)
    station.type("1")
    same(station.exit_code(), 0)
    same((station.output.count(7), station.refusals()), (2, []))

# An unknown screen takes no keys, and none are kept for the screen after it.
with Station(LINE_RULES, line_program()) as station:
    same(station.type_and_be_refused("21x"), ("1", "the screen isn't recognized"))
    open(f"{station.folder}/cleared", "w").close()
    station.output = b""
    station.wait_for("Menu")
    station.type("q")
    same(station.exit_code(), 7)
    same(station.received(), ["Menu 2"])
    assert '"picture":["Alarm"]' in station.lines_of("log")[0]
