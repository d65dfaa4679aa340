#!/bin/sh
# Runs the built server and receiver against each other, on real sockets and a real disk.
set -e
. "$(dirname "$0")/harness.sh"

mkdir maps saved
head -c 50000000 /dev/urandom > maps/large
head -c 12000000 /dev/urandom > maps/medium
head -c 1000000 /dev/urandom > maps/small
echo private > secret
ln -s ../secret maps/link

start_server 300

echo "A large map passes a swaying rotor, with under 0.5% of its 48,829 blocks resent."
fetch large --period 41.3ms --blockage 9.5ms --sway 3
test "$(count_sent blocks)" -lt 49073

echo "In slices of 128 bytes, under 0.5% of its 390,625 are resent."
fetch large --period 41.3ms --blockage 9.5ms --sway 3 --slice 128
test "$(count_sent slices)" -lt 392578

echo "With noise too, 19,532 blocks take no more than 20,100."
head -c 20000000 maps/large > maps/ridge
fetch ridge --period 41.3ms --blockage 9.5ms --sway 3 --noise 1
test "$(count_sent blocks)" -le 20100

echo "Forty helicopters download at once, and each is told its own rhythm."
receivers=
for period in $(seq 21 60); do
  "$PROGRAM" fetch small $from --out "small$period" --period "$period.5ms" --blockage 5ms \
    > "small$period.log" &
  receivers="$receivers $!"
done
for receiver in $receivers; do wait "$receiver"; done
for period in $(seq 21 60); do
  cmp "small$period" maps/small
  grep -q "^saved .* in every $period\.[0-9]*ms$" "small$period.log"
done

echo "Slow rotors, up to the longest period, are still reported within 1% after ten cycles or more."
fetch_and_find medium 25.7 --blockage 2.57ms --airtime 100us
fetch_and_find medium 51.2 --blockage 5.12ms --airtime 100us
fetch_and_find medium 77.8 --blockage 7.78ms --airtime 100us
fetch_and_find medium 102.4 --blockage 10.24ms --airtime 100us

echo "So are slow rotors whose blockage is brief."
head -c 4000000 maps/large > maps/m
fetch_and_find ridge 350 --blockage 5ms
fetch_and_find ridge 500 --blockage 7ms
fetch_and_find ridge 850 --blockage 14ms
fetch_and_find ridge 1000 --blockage 17ms
fetch_and_find ridge 667.422 --blockage 8881us
fetch_and_find m 2600 --blockage 31.2ms --airtime 19ms --slice 128

echo "Hundreds of rounds in a row that are lost to the rotor don't make a fetch give up."
fetch m --period 100s --blockage 50s
test "$(cat log)" = "saved 4000000 bytes: 53907 blocks and 0 probes sent in 53.907s, no rhythm"

echo "A link can't lead out of the folder."
if "$PROGRAM" fetch link $from --out saved/link; then exit 1; fi

echo "An interrupted download leaves nothing behind."
if timeout 1 "$PROGRAM" fetch large $from --out saved/large --noise 95; then exit 1; fi
test -z "$(ls -A saved)"

echo "The server stops cleanly."
trap - EXIT
kill $server
wait $server
