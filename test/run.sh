#!/bin/sh
# Tries the built program, $PROGRAM, on a rules file. It runs in an empty folder.
set -eu

"$PROGRAM" check "$(dirname "$0")/../demo/line.rules" | grep -q 'Stations: baking, packing'
"$PROGRAM" --help | grep -q usage
