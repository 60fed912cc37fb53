#!/bin/sh
# Runs test/newcomer.py with every action accepted, which takes too long for the gate.
# Run `stet build` first.
exec "$(dirname "$0")/../test/newcomer.py" accepted
