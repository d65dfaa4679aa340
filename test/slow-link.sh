#!/bin/sh
# Fetches a map of 3,907 blocks over slow links, where a rotor's period is only a few airtimes.
set -e

mkdir maps
head -c 4000000 /dev/urandom > maps/map

timeout 300 "$PROGRAM" serve --listen "127.0.0.1:$PORT" --root maps 2> server.log &
server=$!
trap 'kill $server' EXIT

fetch() {
  echo "fetch map $*"
  "$PROGRAM" fetch map --from "127.0.0.1:$PORT" --out map "$@" > log
  cat log
  cmp map maps/map
  rm map
}

# Expects that a line of the log, such as 1 or $, has a period within 1% of this many ms.
has_period() {
  sed -n "$1s/.* in every \([0-9.]*\)ms$/\1/p" log |
    awk -v ms="$2" '$1 >= ms * 0.99 && $1 <= ms * 1.01 { ok = 1 } END { exit !ok }'
}

# Takes the airtime, the period and the blockage in ms, and the most blocks that may be sent.
finds() {
  fetch --airtime "$1ms" --period "$2ms" --blockage "$3ms"
  has_period '$' "$2"
  sed -n '$s/.* blocked for \([0-9.]*\)ms .*/\1/p' log |
    awk -v ms="$3" '$1 >= ms - 2 && $1 <= ms + 2 { ok = 1 } END { exit !ok }'
  test "$(sed -n 's/^saved .* bytes: \([0-9]*\) blocks.*/\1/p' log)" -le "$4"
}

finds 19 59.1 7 4200
finds 16 41 9 4400
finds 16 48 6 4400
finds 16 38.3 4.6 4400
finds 19 118.2 7 4100

fetch --airtime 19ms --period 59.1ms --blockage 7ms --rotor-stops 30s
has_period 1 59.1
grep -q '^at 3[0-9]\.[0-9]s: no rhythm$' log
grep -q '^saved .*, no rhythm$' log

fetch --airtime 19ms --noise 30
test "$(wc -l < log)" -eq 1
grep -q '^saved .* and 0 probes .*, no rhythm$' log

# Takes the most seconds that the fetch may take, and its options.
sliced() {
  limit=$1
  shift
  fetch --slice 128 "$@"
  sed -n '$s/.* sent in \([0-9.]*\)s, .*/\1/p' log |
    awk -v limit="$limit" '$1 <= limit { ok = 1 } END { exit !ok }'
}

sliced 100 --airtime 19ms --period 59.1ms --blockage 7ms
has_period '$' 59.1
sliced 110 --airtime 19ms --period 59.1ms --blockage 7ms --sway 1

sliced 195 --airtime 32ms --period 38.3ms --blockage 4.6ms
has_period '$' 38.3

sliced 215 --airtime 32ms --period 30ms --blockage 4ms
has_period '$' 30
sliced 165 --airtime 32ms --period 30ms --blockage 4ms --rotor-stops 60s
grep -q '^saved .*, no rhythm$' log

sliced 79 --airtime 19ms --noise 2
grep -q '^saved .* and 0 probes .*, no rhythm$' log
sliced 118 --airtime 19ms --noise 30
grep -q '^saved .* and 0 probes .*, no rhythm$' log

# Whole blocks are sent as they were before there were slices.
for option in "" "--slice 1024"; do
  fetch --airtime 19ms --period 59.1ms --blockage 7ms $option
  sent="4024 blocks and 7530 probes sent in 116.17736s"
  test "$(tail -n 1 log)" = "saved 4000000 bytes: $sent, blocked for 6.926ms in every 59.099ms"
done

# A fast link loses little by small slices.
head -c 20000000 /dev/urandom > maps/map
sliced 28.5 --period 41.3ms --blockage 9.5ms --sway 3 --noise 1
