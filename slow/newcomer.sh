#!/bin/sh
# Runs test/newcomer.py with every action accepted, which takes too long for the gate.
# Run `stet build` first.
set -e
top=$(cd "$(dirname "$0")/.." && pwd)
folder=$(mktemp -d)
trap 'rm -rf "$folder"' EXIT
cd "$folder"
PROGRAM="${PROGRAM:-$top/tmp/main}" PORT="${PORT:-7400}" "$top/test/newcomer.py" accepted
