#!/bin/sh
# Fetches a map of 3,907 blocks over slow links, where a rotor's period is only a few airtimes.
set -e

mkdir maps
head -c 4000000 /dev/urandom > maps/map

timeout 300 "$PROGRAM" serve --listen "127.0.0.1:$PORT" --root maps 2> server.log &
server=$!
trap 'kill $server' EXIT

fetch() {
  echo "fetch map $*"
  "$PROGRAM" fetch map --from "127.0.0.1:$PORT" --out map "$@" > log
  cat log
  cmp map maps/map
  rm map
}

# Expects that a line of the log, such as 1 or $, has a period within 1% of this many ms.
has_period() {
  sed -n "$1s/.* in every \([0-9.]*\)ms$/\1/p" log |
    awk -v ms="$2" '$1 >= ms * 0.99 && $1 <= ms * 1.01 { ok = 1 } END { exit !ok }'
}

# Takes the airtime, the period and the blockage in ms, and the most blocks that may be sent.
finds() {
  fetch --airtime "$1ms" --period "$2ms" --blockage "$3ms"
  has_period '$' "$2"
  sed -n '$s/.* blocked for \([0-9.]*\)ms .*/\1/p' log |
    awk -v ms="$3" '$1 >= ms - 2 && $1 <= ms + 2 { ok = 1 } END { exit !ok }'
  test "$(sed -n 's/^saved .* bytes: \([0-9]*\) blocks.*/\1/p' log)" -le "$4"
}

finds 19 59.1 7 4200
finds 16 41 9 4400
finds 16 48 6 4400
finds 16 38.3 4.6 4400
finds 19 118.2 7 4100

fetch --airtime 19ms --period 59.1ms --blockage 7ms --rotor-stops 30s
has_period 1 59.1
grep -q '^at 3[0-9]\.[0-9]s: no rhythm$' log
grep -q '^saved .*, no rhythm$' log

fetch --airtime 19ms --noise 30
test "$(wc -l < log)" -eq 1
grep -q '^saved .* and 0 probes .*, no rhythm$' log
