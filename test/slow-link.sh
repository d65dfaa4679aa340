#!/bin/sh
# Fetches a map of 3,907 blocks over slow links, where a rotor's period is only a few airtimes.
set -e
. "$(dirname "$0")/harness.sh"

mkdir maps
head -c 4000000 /dev/urandom > maps/map

start_server 300

# Takes the airtime, the period and the blockage in ms, and the most blocks that may be sent.
in_blocks() {
  fetch_and_find map "$2" --airtime "$1ms" --blockage "$3ms"
  sed -n '$s/.* blocked for \([0-9.]*\)ms .*/\1/p' log | is_between "$3 - 2" "$3 + 2"
  test "$(count_sent blocks)" -le "$4"
}

in_blocks 19 59.1 7 4200
in_blocks 16 41 9 4400
in_blocks 16 48 6 4400
in_blocks 16 38.3 4.6 4400
in_blocks 19 118.2 7 4100

fetch map --airtime 19ms --period 59.1ms --blockage 7ms --rotor-stops 30s
has_period 1 59.1
grep -q '^at 3[0-9]\.[0-9]s: no rhythm$' log
grep -q '^saved .*, no rhythm$' log

fetch map --airtime 19ms --noise 30
test "$(wc -l < log)" -eq 1
grep -q '^saved .* and 0 probes .*, no rhythm$' log

# Takes the most seconds that the fetch may take, and its options.
in_slices() {
  limit=$1
  shift
  fetch map --slice 128 "$@"
  sed -n '$s/.* sent in \([0-9.]*\)s, .*/\1/p' log | is_between 0 "$limit"
}

in_slices 100 --airtime 19ms --period 59.1ms --blockage 7ms
has_period '$' 59.1
in_slices 110 --airtime 19ms --period 59.1ms --blockage 7ms --sway 1

in_slices 195 --airtime 32ms --period 38.3ms --blockage 4.6ms
has_period '$' 38.3

in_slices 215 --airtime 32ms --period 30ms --blockage 4ms
has_period '$' 30
in_slices 165 --airtime 32ms --period 30ms --blockage 4ms --rotor-stops 60s
grep -q '^saved .*, no rhythm$' log

in_slices 79 --airtime 19ms --noise 2
grep -q '^saved .* and 0 probes .*, no rhythm$' log
in_slices 118 --airtime 19ms --noise 30
grep -q '^saved .* and 0 probes .*, no rhythm$' log

# A slice of 1,024 bytes is the default.
for option in "" "--slice 1024"; do
  fetch map --airtime 19ms --period 59.1ms --blockage 7ms $option
  sent="4024 blocks and 7530 probes sent in 116.17736s"
  test "$(tail -n 1 log)" = "saved 4000000 bytes: $sent, blocked for 6.926ms in every 59.099ms"
done

# A fast link loses little by small slices.
head -c 20000000 /dev/urandom > maps/map
in_slices 28.5 --period 41.3ms --blockage 9.5ms --sway 3 --noise 1
