#!/bin/sh
# Pipes slow exports into a real curl. With --slow it also runs those that take minutes, which
# slow/pauses.sh asks for.
set -e
. "$(dirname "$0")/helpers/server.sh"

# Takes a name, the number of pauses and the seconds of each. The rest are options for curl.
upload_slowly() {
  name=$1 count=$2 seconds=$3
  shift 3
  {
    for _ in $(seq "$count"); do
      head -c 4096 /dev/urandom
      sleep "$seconds"
    done
    head -c 4100 /dev/urandom
  } | tee "$name" | curl --silent --show-error "$@" -T - "$url/$name"
  cmp "$name" "proofs/$name"
}

start_server proofs
upload_slowly once.pdf 1 15 --max-time 30 &
stations=$!
if [ "$1" = --slow ]; then
  upload_slowly often.pdf 60 3 &
  stations="$stations $!"
  upload_slowly long.pdf 5 25 &
  stations="$stations $!"
fi
for station in $stations; do wait $station; done

stop_server
