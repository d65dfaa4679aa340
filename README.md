# Packets Between Rotor Blades

A helicopter's rotor blocks its satellite antenna in a steady rhythm. This UDP server works out that
rhythm from which packets a receiver got, and fits a download into the gaps. The same program is the
receiver, with a simulated rotor over its antenna. The clock is simulated too, so a long flight takes
seconds.

## Run it
    stet build
    mkdir -p tmp/maps && head -c 20000000 /dev/urandom > tmp/maps/ridge.map
    tmp/main serve --listen 127.0.0.1:9400 --root tmp/maps &
    tmp/main fetch ridge.map --from 127.0.0.1:9400 --out tmp/ridge.map \
      --period 41.3ms --blockage 9.5ms --sway 3 --noise 1

That rotor's speed wanders by 3%, and another 1% of packets are lost at random. The server is told
none of it. The receiver prints what the server found:

    at 0.3s: blocked for 9.492ms in every 41.184ms
    at 4.5s: blocked for 9.684ms in every 40.31ms
    at 14.3s: blocked for 10.061ms in every 41.208ms
    at 18.1s: blocked for 9.855ms in every 42.047ms
    saved 20000000 bytes: 19795 blocks and 5262 probes sent in 27.37332s, blocked for 10.088ms in every 41.994ms

The file has 19,532 blocks, so about 1% were lost, where ordinary sending loses a quarter. That saves
traffic and not time, since the gaps are no wider for being known. `fetch --help` has the other
options, such as `--rotor-stops 10s`.

Anyone who can reach the port can download any file in the folder, and nothing is encrypted.

## Which rotors are found
Periods of more than 2 and up to 1,024 airtimes are found, where an airtime is how long one block
takes (`--airtime`). That's about 2 ms to 1 s by default, and 38 ms to 19 s at 430 kbit/s.

Outside that range you get no warning, and what's reported may be wrong:

- **Two airtimes or less.** `fetch` refuses to simulate such a rotor, though `--sway` can take one
  there. You may see a multiple of the period, an unrelated longer one, or "no rhythm".
- **More than 1,024 airtimes.** You'll see "no rhythm", or if the blockage is long, a part of the
  period on and off.

Inside it, these are harder:

- Until a long period has had about six cycles, you may see a rough guess at it, or a part of it.
- Above about 8 airtimes, a blockage under a hundredth of the period, or a gap under a tenth, may be
  found only on and off, or not at all.
- The estimate looks back at least 256 airtimes, which is seconds on a slow link. So there it lags
  behind a swaying rotor, and many blocks are lost.

## How it works
The server sends rounds of up to 64 time-stamped packets, and the receiver reports which arrived
([PROTOCOL.md](PROTOCOL.md)). After each report, in src/:

- **backlog** drops the acknowledged blocks.
- **tracker** tries candidate periods on the recent history. For each, **fold** finds where the losses
  pile up, and **fit** judges how well that explains them ([NOTES.md](NOTES.md) has the rule).
- **schedule** puts the next blocks in the gaps, and small probes in the pauses, which show whether
  the blockage has moved or gone.

**transfer** ties those together, and **server** and **state** run one for each download. The receiver
is **fetch**, **inbox** and **antenna**.

## What's proved
These hold of the rounds that the server plans, whatever a receiver reports:

- No packet but a probe overlaps any blockage of the current rhythm, which is also the rhythm that the
  round reports.
- A block is owed until a report says that a packet with that block arrived. A download finishes only
  when nothing is owed, and until then every round has the first block that is, with or without a
  rhythm.
- With no rhythm, a round's blocks go back to back, with no probes.

The proofs cover calls that return. A panic would drop that one report, and change nothing.

## What's only checked or tested
That a rhythm explains the losses well enough is checked on every report, before it's used. The
statistics in that check are only tested. So are:

- finding the true rhythm and not a multiple or a part of it, following it, dropping it, and seeing
  none in random losses
- putting a probe across every blockage
- turning a plan into datagrams, and reading a report's bits, which a second receiver in
  test/protocol.py checks
- saving exactly the server's file or nothing, despite lost, doubled and reordered datagrams
- keeping requests inside the folder, tying a download to its address, and each host's quota
