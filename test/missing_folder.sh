#!/bin/sh
# Takes the folder away from the built server, which runs under the limits in package.stet.
set -e
. "$(dirname "$0")/helpers/server.sh"

expect_refusal() {
  if upload drawing "$1"; then exit 1; fi
  grep -q "$1.*the folder is missing" log
}

expect_service() {
  upload drawing "$1"
  cmp drawing "shop/proofs/$1"
  [ -n "$(find shop/proofs -prune -perm "$2")" ]
  expect_second_server_kept_out
}

start_server shop/proofs
echo OPEN > drawing

chmod 2770 shop/proofs
mv shop/proofs archive
expect_refusal a.svg
[ ! -e shop/proofs ]
mv archive shop/proofs
expect_service a.svg 2770

rm -r shop
expect_refusal b.svg
[ ! -e shop ]
mkdir shop
mkdir -m 770 shop/proofs
expect_service b.svg 770

stop_server
