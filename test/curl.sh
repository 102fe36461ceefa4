#!/bin/sh
# Runs the built server against a real TFTP client, on real sockets and a real disk.
set -e
. "$(dirname "$0")/helpers/server.sh"

start_server proofs

# Windows couldn't open this name.
head -c 1500 /dev/urandom > 'fascia 48"x24".pdf'
upload 'fascia 48"x24".pdf' ""
[ "$(ls proofs)" = 'fascia 48_x24_.pdf' ]
cmp 'fascia 48"x24".pdf' 'proofs/fascia 48_x24_.pdf'

# curl 7.88 goes on sending after a final block that's numbered 65,535, so this stops one block short
# of the limit. largest.stet sends the largest proof.
for size in 0 511 512 513 33553407; do
  head -c $size /dev/urandom > drawing
  upload drawing $size.svg
  cmp drawing proofs/$size.svg
done

# curl's exit codes for TFTP's errors are 69 for 2, 70 for 3, 71 for 4 and 73 for 6.
head -c 33553920 /dev/urandom > drawing
exits_with 70 upload drawing too-large.svg
exits_with 73 upload drawing 0.svg
exits_with 69 upload drawing ..%2Foutside.svg
exits_with 71 curl --silent --max-time 100 "$url/511.svg"
[ ! -e proofs/too-large.svg ]
[ ! -s proofs/0.svg ]
[ ! -e outside.svg ]

stations=""
for station in $(seq 100); do
  head -c 100000 /dev/urandom > drawing-$station
  upload drawing-$station station-$station.svg &
  stations="$stations $!"
done
for station in $stations; do wait $station; done
for station in $(seq 100); do cmp drawing-$station proofs/station-$station.svg; done

expect_second_server_kept_out
stop_server

# The correction in README.md, and then a resend.
start_server proofs --revisions
for lettering in BAKREY BAKERY BAKERY; do
  echo $lettering > bakery.svg
  upload bakery.svg ""
done
stop_server
[ "$(cat proofs/bakery.svg)" = BAKREY ]
[ "$(cat proofs/bakery-rev2.svg)" = BAKERY ]
[ ! -e proofs/bakery-rev3.svg ]
