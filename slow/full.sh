#!/bin/sh
# Runs test/full.stet to its end, which takes a minute and a half. Start it from the project's top.
set -e

work=$(mktemp -d)
trap 'rm -rf "$work"' EXIT
stet build -o "$work/server"
stet build test/full.stet --dev -o "$work/full"
cd "$work"
PROGRAM="$work/server" PORT="${PORT:-6969}" ./full --slow
