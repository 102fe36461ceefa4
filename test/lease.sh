#!/bin/sh
# Has another program hold a real lease on a proof, while the built server gets its correction.
set -e
. "$(dirname "$0")/helpers/server.sh"

python3 -c 'from fcntl import F_SETLEASE' 2>/dev/null ||
  skip "this needs Python, on a system that has leases"

trap 'kill $server $holder 2>/dev/null || true' EXIT

# The holder doesn't let go when it's asked to. It only says that it was.
hold_lease() {
  : > holder
  python3 -u - "proofs/$1" > holder <<'END' &
import fcntl, os, signal, sys, time
signal.signal(signal.SIGIO, lambda *_: print("asked"))
fcntl.fcntl(os.open(sys.argv[1], os.O_RDONLY), fcntl.F_SETLEASE, fcntl.F_WRLCK)
print("held")
time.sleep(60)
END
  holder=$!
  wait_until grep -q held holder
}

has_full_blocks() { [ -n "$(find proofs/.incoming -type f -size +1023c)" ]; }

start_server proofs --revisions
upload_text A lease.svg
hold_lease lease.svg
upload_text B lease.svg &
correction=$!
wait_until grep -q asked holder

# curl only sends its second block once its request and its first have been acknowledged.
upload_text "$(printf %01024d 0)" other.svg &
other=$!
wait_until has_full_blocks
[ ! -e proofs/lease-rev2.svg ]

kill $holder
wait $correction
wait $other
[ "$(cat proofs/lease.svg proofs/lease-rev2.svg)" = "$(printf 'A\nB')" ]

# A shutdown doesn't wait for the holder.
hold_lease lease-rev2.svg
upload_text C lease.svg &
correction=$!
wait_until grep -q asked holder
stop_server
kill $holder
if wait $correction; then exit 1; fi
grep -q "dropped lease.svg.*it was stopped" log
[ ! -e proofs/lease-rev3.svg ]
