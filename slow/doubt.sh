#!/bin/sh
# Runs test/doubt.py with five links on every item, which takes too long for the gate.
# Run `stet build` first.
exec "$(dirname "$0")/../test/doubt.py" 5
