#!/bin/sh
# Gives the folder a group while the built server runs, under the limits in package.stet.
set -e
. "$(dirname "$0")/helpers/server.sh"

own=$(id -g)
if [ "$(id -u)" -eq 0 ]; then
  reviewers=$((own + 1))
else
  reviewers=$(id -G | tr ' ' '\n' | grep -vx "$own" | head -n 1)
fi
[ -n "$reviewers" ] || skip "this needs a user with a second group"

has_group() { [ -n "$(find "proofs/$1" -group "$2" -perm 660)" ]; }

umask 007
start_server proofs
upload_text OPEN a.svg
chgrp "$reviewers" proofs
chmod 2770 proofs
upload_text OPEN b.svg
has_group b.svg "$reviewers"
has_group a.svg "$own"
[ -n "$(find proofs/.incoming -prune -perm 700)" ]

# The subfolder is made again, and goes on passing the group on after the folder has stopped.
rmdir proofs/.incoming
upload_text OPEN c.svg
has_group c.svg "$reviewers"
chmod g-s proofs
upload_text OPEN d.svg
has_group d.svg "$own"

stop_server
