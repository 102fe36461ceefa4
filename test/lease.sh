#!/bin/sh
# Has another program hold a real lease on a proof, while the built server gets its correction.
set -e

if ! curl --version 2>/dev/null | grep -qw tftp; then
  echo "this needs a curl that speaks TFTP" > "$SKIP_FILE"
  exit 0
fi

if ! python3 -c 'from fcntl import F_SETLEASE' 2>/dev/null; then
  echo "this needs Python, on a system that has leases" > "$SKIP_FILE"
  exit 0
fi

"$PROGRAM" --listen "127.0.0.1:$PORT" --folder proofs --revisions > output 2> log &
server=$!
trap 'kill $server $holder 2>/dev/null || true' EXIT

# Runs a command until it succeeds, for up to ten seconds.
wait_until() {
  for _ in $(seq 100); do
    if "$@"; then return; fi
    sleep 0.1
  done
  echo "gave up on: $*"
  exit 1
}

upload() { echo "$2" | curl --silent --max-time 100 -T - "tftp://127.0.0.1:$PORT/$1"; }

# The holder doesn't let go when it's asked to. It only says that it was.
hold_lease() {
  : > holder
  python3 -u - "proofs/$1" > holder <<'END' &
import fcntl, os, signal, sys, time
signal.signal(signal.SIGIO, lambda *_: print("asked"))
fcntl.fcntl(os.open(sys.argv[1], os.O_RDONLY), fcntl.F_SETLEASE, fcntl.F_WRLCK)
print("held")
time.sleep(60)
END
  holder=$!
  wait_until grep -q held holder
}

has_full_blocks() { [ -n "$(find proofs/.incoming -type f -size +1023c)" ]; }

wait_until grep -q listening output
upload lease.svg A
hold_lease lease.svg
upload lease.svg B &
correction=$!
wait_until grep -q asked holder

# curl only sends its second block once its request and its first have been acknowledged.
upload other.svg "$(printf %01024d 0)" &
other=$!
wait_until has_full_blocks
[ ! -e proofs/lease-rev2.svg ]

kill $holder
wait $correction
wait $other
[ "$(cat proofs/lease.svg proofs/lease-rev2.svg)" = "$(printf 'A\nB')" ]

# A shutdown doesn't wait for the holder.
hold_lease lease-rev2.svg
upload lease.svg C &
correction=$!
wait_until grep -q asked holder
kill $server
wait $server
kill $holder
if wait $correction; then exit 1; fi
grep -q "dropped lease.svg.*it was stopped" log
[ ! -e proofs/lease-rev3.svg ]
[ -z "$(ls -A proofs/.incoming)" ]
