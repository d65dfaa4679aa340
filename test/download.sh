#!/bin/sh
# Runs the built server and receiver against each other, on real sockets and a real disk.
set -e

mkdir maps saved
head -c 50000000 /dev/urandom > maps/large
head -c 12000000 /dev/urandom > maps/medium
head -c 1000000 /dev/urandom > maps/small
echo private > secret
ln -s ../secret maps/link

# A receiver repeats its request, so there's no need to wait for the server.
timeout 300 "$PROGRAM" serve --listen "127.0.0.1:$PORT" --root maps 2> server.log &
server=$!
trap 'kill $server' EXIT

from="--from 127.0.0.1:$PORT"

echo "A large map passes a swaying rotor, with under 0.5% of its 48,829 blocks resent."
"$PROGRAM" fetch large $from --out large --period 41.3ms --blockage 9.5ms --sway 3 > large.log
cmp large maps/large
blocks_sent=$(sed -n 's/^saved .* bytes: \([0-9]*\) blocks.*/\1/p' large.log)
test "$blocks_sent" -lt 49073

echo "In slices of 128 bytes, under 0.5% of its 390,625 are resent."
"$PROGRAM" fetch large $from --out large --period 41.3ms --blockage 9.5ms --sway 3 --slice 128 \
  > large.log
cmp large maps/large
test "$(sed -n 's/^saved .* bytes: \([0-9]*\) slices.*/\1/p' large.log)" -lt 392578

echo "With noise too, 19,532 blocks take no more than 20,100."
head -c 20000000 maps/large > maps/ridge
"$PROGRAM" fetch ridge $from --out ridge --period 41.3ms --blockage 9.5ms --sway 3 --noise 1 \
  > ridge.log
cmp ridge maps/ridge
test "$(sed -n 's/^saved .* bytes: \([0-9]*\) blocks.*/\1/p' ridge.log)" -le 20100

echo "Forty helicopters download at once, and each is told its own rhythm."
receivers=
for period in $(seq 21 60); do
  "$PROGRAM" fetch small $from --out "small$period" --period "$period.5ms" --blockage 5ms \
    > "small$period.log" &
  receivers="$receivers $!"
done
for receiver in $receivers; do wait "$receiver"; done
for period in $(seq 21 60); do
  cmp "small$period" maps/small
  grep -q "^saved .* in every $period\.[0-9]*ms$" "small$period.log"
done

echo "Slow rotors, up to the longest period, are still reported within 1% after ten cycles or more."
for period in 257 512 778 1024; do
  "$PROGRAM" fetch medium $from --out medium --airtime 100us --period "${period}00us" \
    --blockage "${period}0us" > medium.log
  cmp medium maps/medium
  sed -n 's/^saved .* in every \([0-9.]*\)ms$/\1/p' medium.log |
    awk -v n="$period" '$1 >= n * 0.099 && $1 <= n * 0.101 { ok = 1 } END { exit !ok }'
done

echo "So are slow rotors whose blockage is brief. Periods are in microseconds."
finds() {
  name=$1 period=$2
  shift 2
  "$PROGRAM" fetch "$name" $from --out brief --period "${period}us" "$@" > brief.log
  cmp brief "maps/$name"
  sed -n 's/^saved .* in every //p' brief.log | awk -v n="$period" '
    { us = $1 * ($1 ~ /ms$/ ? 1e3 : 1e6); ok = us >= n * 0.99 && us <= n * 1.01 }
    END { exit !ok }'
}

head -c 4000000 maps/large > maps/m
finds ridge 350000 --blockage 5ms
finds ridge 500000 --blockage 7ms
finds ridge 850000 --blockage 14ms
finds ridge 1000000 --blockage 17ms
finds ridge 667422 --blockage 8881us
finds m 2600000 --blockage 31.2ms --airtime 19ms --slice 128

echo "Hundreds of rounds in a row that are lost to the rotor don't make a fetch give up."
"$PROGRAM" fetch m $from --out m --period 100s --blockage 50s > m.log
cmp m maps/m
test "$(cat m.log)" = "saved 4000000 bytes: 53907 blocks and 0 probes sent in 53.907s, no rhythm"

echo "A link can't lead out of the folder."
if "$PROGRAM" fetch link $from --out saved/link; then exit 1; fi

echo "An interrupted download leaves nothing behind."
if timeout 1 "$PROGRAM" fetch large $from --out saved/large --noise 95; then exit 1; fi
test -z "$(ls -A saved)"

echo "The server stops cleanly."
trap - EXIT
kill $server
wait $server
