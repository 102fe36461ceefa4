#!/bin/sh
# Takes the folder away from the built server, which runs under the limits in package.stet.
set -e

if ! curl --version 2>/dev/null | grep -qw tftp; then
  echo "this needs a curl that speaks TFTP" > "$SKIP_FILE"
  exit 0
fi

"$PROGRAM" --listen "127.0.0.1:$PORT" --folder shop/proofs > output 2> log &
server=$!
trap 'kill $server 2>/dev/null || true' EXIT
for _ in $(seq 100); do
  if grep -q listening output; then break; fi
  sleep 0.1
done

echo OPEN > drawing
upload() { curl --silent --max-time 100 --upload-file drawing "tftp://127.0.0.1:$PORT/$1"; }

expect_refusal() {
  if upload "$1"; then exit 1; fi
  grep -q "$1.*the folder is missing" log
}

expect_service() {
  upload "$1"
  cmp drawing "shop/proofs/$1"
  [ -n "$(find shop/proofs -prune -perm "$2")" ]
  if "$PROGRAM" --listen "127.0.0.1:$((PORT + 1))" --folder shop/proofs 2> second; then exit 1; fi
  grep -q "another server" second
}

chmod 2770 shop/proofs
mv shop/proofs archive
expect_refusal a.svg
[ ! -e shop/proofs ]
mv archive shop/proofs
expect_service a.svg 2770

rm -r shop
expect_refusal b.svg
[ ! -e shop ]
mkdir shop
mkdir -m 770 shop/proofs
expect_service b.svg 770

kill $server
wait $server
