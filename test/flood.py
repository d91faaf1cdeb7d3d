#!/usr/bin/env python3
"""A flood of output, with questions whose replies are never read, stalls nothing."""
import sys

sys.dont_write_bytecode = True
from programs import LINE_RULES
from station import Station, same

FLOOD = 'stty raw -echo; yes "$(printf "\\033[6n")" | head -c 2000000; exit 5'
with Station(LINE_RULES, ["sh", "-c", FLOOD]) as station:
    same(station.exit_code(), 5)
