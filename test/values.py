#!/usr/bin/env python3
"""The program gets the values that were judged, whether it reads words or whole lines."""
import sys

sys.dont_write_bytecode = True
from programs import python_program
from station import Station, same

RULES = """
screen Name
  landmark cursor 1 Name:
  field name cursor 7 20
screen Heat
  landmark cursor 1 Heat:
  field heat cursor 7 6
station s
  on Name
    edit a-z 0-9 space
    allow enter
    free name
  on Heat
    edit 0-9 . -
    allow enter
    range heat 150 220
"""

# Its argument says whether each prompt takes a word or a line.
PROMPTS = """
split = str.split if sys.argv[1] == "words" else str.splitlines
answers = (answer for line in sys.stdin for answer in split(line))
for prompt in ["Name: ", "Heat: "] * 9:
    write(prompt)
    note(next(answers))
"""


def start(rules, reads):
    return Station(rules, python_program(PROMPTS, reads), "s")


with start(RULES, "words") as station:
    station.type("ann 999\r")
    log = [("Name", 'the line "ann 999"', "name can't hold a space")]
    station.expect([], log, lasting=2)
    station.type_and_expect("ann\r180\r", ["ann", "180"], log)

WHOLE = RULES.replace("7 20", "7 20 whole-line")
with start(WHOLE, "lines") as station:
    station.type_and_expect("ann lee\r", ["ann lee"])
with start(WHOLE.replace(" space", ""), "lines") as station:
    same(station.type_and_be_refused("ann lee\rx"), ('the line "ann lee"', "not allowed on Name"))
    same(station.received(), [])

# A program that reads octal would take 0200 for 128.
with start(RULES, "words") as station:
    station.type("ann\r0200\r")
    log = [("Heat", 'the line "0200"', "heat 0200 has a leading zero")]
    station.expect(["ann"], log, lasting=2)
    station.type_and_expect("200\r", ["ann", "200"], log)
with start(RULES.replace("7 6", "7 6 zero-padded"), "words") as station:
    log = [("Heat", 'the line "0221"', "heat 0221 is outside 150 to 220"),
           ("Heat", "1 more key", "typed on after a refusal")]
    station.type_and_expect("ann\r0221\rx", ["ann"], log)
    station.type_and_expect("0200\r", ["ann", "0200"], log)

# A shell script's prompts, which scroll.
HEAT_RULES = """
screen Heat
  landmark cursor 1 Heat:
  field heat cursor 7 6
station test
  on Heat
    edit 0-9
    allow enter
    range heat 150 220
"""
HEAT_PROMPT = 'while printf "Heat: "; read -r heat; do echo "$heat" >> received; sleep 0.1; done'
with Station(HEAT_RULES, ["sh", "-c", HEAT_PROMPT]) as station:
    refused = station.type_and_be_refused
    same(refused("180\r9\x7f200\r2000\r1"), ('the line "2000"', "heat 2000 is outside 150 to 220"))
    same(refused("99\x15180\r")[0], "ctrl+u")
    same(refused("180\x041")[0], "ctrl+d")
    station.type("150\r" * 30)
    station.wait_until(lambda: len(station.received()) == 32)
    same(station.received(), ["180", "200"] + ["150"] * 30)
