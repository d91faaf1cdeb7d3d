#!/usr/bin/env python3
"""Screens whose titles differ only in combining marks are told apart."""
import sys

sys.dont_write_bytecode = True
from programs import key_program
from station import Station, same

RULES = """
screen Rice
  landmark 1 1 {}
{}
station test
  on Rice
    allow 1
"""
TITLED = "write(sys.argv[1]); note(next(keys))"

for landmark, other in [("ข้าว", "ข่าว"), ("मूल", "मेल"), ("ป", "ปู"), ("कम", "कमी"), ("किला", "कीला")]:
    with Station(RULES.format(landmark, ""), key_program(TITLED, other)) as station:
        station.type("1")
        station.wait_until(lambda: station.refusals() or station.received())
        same(station.refusals(), [("1", "the screen isn't recognized")])
        same(station.entries()[0]["picture"], [other])
        same(station.report().splitlines()[-1], f"  1 {other}")

    for described in ["", f"screen News\nlandmark 1 1 {other}"]:
        with Station(RULES.format(landmark, described), key_program(TITLED, landmark)) as station:
            station.type("1")
            station.wait_until(lambda: station.refusals() or station.received())
            same(station.received(), ["1"])
