#!/bin/sh
# Gives the folder a group while the built server runs, under the limits in package.stet.
set -e

if ! curl --version 2>/dev/null | grep -qw tftp; then
  echo "this needs a curl that speaks TFTP" > "$SKIP_FILE"
  exit 0
fi

own=$(id -g)
if [ "$(id -u)" -eq 0 ]; then
  reviewers=$((own + 1))
else
  reviewers=$(id -G | tr ' ' '\n' | grep -vx "$own" | head -n 1)
fi
if [ -z "$reviewers" ]; then
  echo "this needs a user with a second group" > "$SKIP_FILE"
  exit 0
fi

umask 007
"$PROGRAM" --listen "127.0.0.1:$PORT" --folder proofs > output 2> log &
server=$!
trap 'kill $server 2>/dev/null || true' EXIT
for _ in $(seq 100); do
  if grep -q listening output; then break; fi
  sleep 0.1
done

upload() { echo OPEN | curl --silent --max-time 100 -T - "tftp://127.0.0.1:$PORT/$1"; }
has_group() { [ -n "$(find "proofs/$1" -group "$2" -perm 660)" ]; }

upload a.svg
chgrp "$reviewers" proofs
chmod 2770 proofs
upload b.svg
has_group b.svg "$reviewers"
has_group a.svg "$own"
[ -n "$(find proofs/.incoming -prune -perm 700)" ]

# The subfolder is made again, and goes on passing the group on after the folder has stopped.
rmdir proofs/.incoming
upload c.svg
has_group c.svg "$reviewers"
chmod g-s proofs
upload d.svg
has_group d.svg "$own"

kill $server
wait $server
