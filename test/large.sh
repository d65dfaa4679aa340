#!/bin/sh
# Fetches 1,000,000,000 bytes. From start to end, and so during its check too, small fetches follow
# one another, and each has to finish within two seconds. Then it's fetched again, down a pipe.
set -e
. "$(dirname "$0")/harness.sh"

mkdir maps
head -c 1000000000 /dev/urandom > maps/large
head -c 100000 /dev/urandom > maps/small

start_server 600
trap 'kill $server; rm -f large maps/large' EXIT

"$PROGRAM" fetch large $from --out large &
receiver=$!
while kill -0 $receiver 2> /dev/null; do
  timeout 2 "$PROGRAM" fetch small $from --out small > /dev/null
  cmp small maps/small
  sleep 0.1
done

wait $receiver
cmp large maps/large

"$PROGRAM" fetch large $from --out - | cmp - maps/large
