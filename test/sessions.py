#!/usr/bin/env python3
"""Unknown screens, programs that read lines, a shared or failing log, and the ways a session ends."""
import os
import signal
import sys

sys.dont_write_bytecode = True
from programs import LINE_RULES, line_program
from station import Station, same

# An unknown screen takes no keys, and none are kept for the screen after it.
with Station(LINE_RULES, line_program()) as station:
    same(station.type_and_be_refused("21x"), ("1", "the screen isn't recognized"))
    open(f"{station.folder}/cleared", "w").close()
    station.output = b""
    station.wait_for("Menu")
    station.type("q")
    same(station.exit_code(), 7)
    same(station.received(), ["Menu 2"])
    assert '"picture":["Alarm"]' in station.lines_of("log")[0]

# A shell script's prompts, which scroll.
PROMPTS = """
screen Heat
  landmark cursor 1 Heat:
  field heat cursor 7 6
station test
  on Heat
    edit 0-9
    allow enter
    range heat 150 220
"""
SCRIPT = 'while printf "Heat: "; read -r heat; do echo "$heat" >> received; sleep 0.1; done'
with Station(PROMPTS, ["sh", "-c", SCRIPT]) as station:
    refused = station.type_and_be_refused
    same(refused("180\r9\x7f200\r2000\r1"), ('the line "2000"', "heat 2000 is outside 150 to 220"))
    same(refused("99\x15180\r")[0], "ctrl+u")
    same(refused("180\x041")[0], "ctrl+d")
    station.type("150\r" * 30)
    station.wait_until(lambda: len(station.received()) == 32)
    same(station.received(), ["180", "200"] + ["150"] * 30)

# Two stations refuse keys at the same time, into one log.
log = os.path.abspath("shared.log")
with Station(LINE_RULES, line_program(), log=log) as one, \
        Station(LINE_RULES, line_program(), log=log) as other:
    for rounds in range(1, 4):
        one.type("8x")
        other.type("9x")
        one.wait_until(lambda: len(one.refusals()) == 4 * rounds)
    same(sorted(typed for typed, _ in one.refusals()), ["1 more key"] * 6 + ["8"] * 3 + ["9"] * 3)

# A log that fails doesn't stop the station, and its refusals are saved later or printed at the end.
for is_mended in [True, False]:
    with Station(LINE_RULES, line_program()) as station:
        station.wait_for("Menu")
        os.remove(station.log)
        os.mkdir(station.log)
        station.type("9")
        station.wait_for("written")
        if is_mended:
            os.rmdir(station.log)
            station.wait_until(lambda: station.refusals() == [("9", "not allowed on Menu")])
        station.pause(2)
        station.type("q")
        same(station.exit_code(), 7 if is_mended else 3)
        same(b'"typed":"9"' in station.output, not is_mended)

# A refusal is logged even if the operator's terminal won't take the beep.
with Station(LINE_RULES, line_program()) as station:
    station.wait_for("Menu")
    station.pause(1)
    station.hold_screen()
    station.type("9xx")
    station.wait_until(lambda: station.refusals() == [("9", "not allowed on Menu")], seconds=20)

    # So are the keys behind it, even if the terminal can't be put back as it was.
    station.process.terminate()
    same(station.exit_code(), -signal.SIGTERM)
    same(station.refusals()[1:], [("2 more keys", "typed on after a refusal")])

# However the session ends, the program is hung up on.
TRAP = 'trap "echo hup >> received; exit" HUP; echo Menu; while :; do sleep 0.1; done'
for ending in [signal.SIGTERM, signal.SIGHUP, signal.SIGKILL]:
    with Station(LINE_RULES, ["sh", "-c", TRAP]) as station:
        station.wait_for("Menu")
        station.hang_up() if ending == signal.SIGHUP else station.process.send_signal(ending)
        same(station.exit_code(), -ending)
        station.wait_until(lambda: station.received()[:1] == ["hup"])

# Programs that end at once, or can't start.
for command, code, words in [
    (["sh", "-c", "echo no controller; exit 4"], 4, b"no controller"),
    (["sh", "-c", "kill -9 $$"], 137, b""),
    (["./missing"], 2, b"the program can't be run"),
]:
    with Station(LINE_RULES, command) as station:
        same(station.exit_code(), code)
        assert words in station.output, station.output
with Station(LINE_RULES, line_program(), log="missing/log") as station:
    same(station.exit_code(), 2)

# A flood of output, with questions whose replies are never read, stalls nothing.
FLOOD = 'stty raw -echo; yes "$(printf "\\033[6n")" | head -c 2000000; exit 5'
with Station(LINE_RULES, ["sh", "-c", FLOOD]) as station:
    same(station.exit_code(), 5)
