#!/usr/bin/env python3
"""How `run` starts the program, and what it exits with."""
import sys

sys.dont_write_bytecode = True
from programs import LINE_RULES, key_program, line_program
from station import Station, same

RULES = """
screen Menu
  landmark 1 1 Menu
station s
  on Menu
    allow 1
"""

# The program's terminal comes from the rules, and what follows its name is its own.
SURROUNDINGS = """
write("Menu")
note(*os.get_terminal_size(0))
note(*map(os.environ.get, ["TERM", "LINES", "COLUMNS"]))
note(sys.argv[1:])
"""
environment = {"TERM": "linux", "LINES": "50", "COLUMNS": "132"}
command = key_program(SURROUNDINGS, "--station", "x")
with Station("size 40 10" + RULES, command, "s", environment=environment) as station:
    same(station.exit_code(), 0)
    station.expect(["40 10", "xterm None None", "['--station', 'x']"])

# The rules are read once, at the start.
with Station(RULES, key_program('write("Menu")\nfor key in keys: note(key)'), "s") as station:
    station.wait_for("Menu")
    with open(f"{station.folder}/rules", "w") as file:
        file.write(RULES.replace("allow 1", "allow 2"))
    station.type_and_expect("12", ["1"], [("Menu", "2", "not allowed on Menu")])

# Keys that are still waiting when the program ends aren't logged.
with Station(RULES, key_program('write("Menu"); note(next(keys)); time.sleep(1); sys.exit(7)'), "s") as station:
    station.wait_for("Menu")
    station.type("199")
    same(station.exit_code(), 7)
    station.expect(["1"])

# Programs that end at once, or can't start.
for command, code, words in [
    (["sh", "-c", "echo no controller; exit 4"], 4, b"no controller"),
    (["sh", "-c", "kill -9 $$"], 137, b""),
    (["./missing"], 2, b"the program can't be run"),
]:
    with Station(LINE_RULES, command) as station:
        same(station.exit_code(), code)
        assert words in station.output, station.output
with Station(LINE_RULES, line_program(), log="missing/log") as station:
    same(station.exit_code(), 2)
