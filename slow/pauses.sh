#!/bin/sh
# Runs test/pauses.sh to its end, which takes three minutes. Start it from the project's top.
set -e

top=$(pwd)
work=$(mktemp -d)
trap 'rm -rf "$work"' EXIT
stet build -o "$work/server"
cd "$work"
PROGRAM="$work/server" PORT="${PORT:-6969}" SKIP_FILE=/dev/stderr "$top/test/pauses.sh" --slow
