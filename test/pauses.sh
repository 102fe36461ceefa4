#!/bin/sh
# Pipes slow exports into a real curl. With --slow it also runs those that take minutes, which
# slow/pauses.sh asks for.
set -e

if ! curl --version 2>/dev/null | grep -qw tftp; then
  echo "this needs a curl that speaks TFTP" > "$SKIP_FILE"
  exit 0
fi

"$PROGRAM" --listen "127.0.0.1:$PORT" --folder proofs > output 2> log &
server=$!
trap 'kill $server 2>/dev/null || true' EXIT
for _ in $(seq 100); do
  if grep -q listening output; then break; fi
  sleep 0.1
done

# Takes a name, the number of pauses and the seconds of each. The rest are options for curl.
upload_slowly() {
  name=$1 count=$2 seconds=$3
  shift 3
  {
    for _ in $(seq "$count"); do
      head -c 4096 /dev/urandom
      sleep "$seconds"
    done
    head -c 4100 /dev/urandom
  } | tee "$name" | curl --silent --show-error "$@" -T - "tftp://127.0.0.1:$PORT/$name"
  cmp "$name" "proofs/$name"
}

upload_slowly once.pdf 1 15 --max-time 30 &
stations=$!
if [ "$1" = --slow ]; then
  upload_slowly often.pdf 60 3 &
  stations="$stations $!"
  upload_slowly long.pdf 5 25 &
  stations="$stations $!"
fi
for station in $stations; do wait $station; done

kill $server
wait $server
