# Packets Between Rotor Blades

A helicopter's rotor blocks its satellite antenna in a steady rhythm, and wipes out part of every
download. This program is a UDP file server that works out that rhythm from which packets arrived, and
fits the download into the gaps. It's also the receiver, with a simulated rotor over its antenna. The
clock is simulated too, so a long flight takes seconds.

You'll need four words:

- A **block** is 1,024 bytes of the file. By default, each packet carries one.
- The **airtime** is how long one block takes on the simulated link. It's 1 ms, unless you set
  `--airtime`.
- A **round** is a batch of up to 64 packets. After each, the receiver reports which of them arrived, and
  the server plans the next, with whatever was lost.
- A **probe** is a tiny packet that carries none of the file. The server sends probes while it waits for
  a blade to pass, to see whether the blockage has moved or gone.

## Download a map
Run these from the project's folder. They build the program, make up a map of 20 MB, start a server in
the background, and fetch the map past a rotor:

    stet build
    mkdir -p tmp/maps && head -c 20000000 /dev/urandom > tmp/maps/ridge.map
    tmp/main serve --listen 127.0.0.1:9400 --root tmp/maps &
    tmp/main fetch ridge.map --from 127.0.0.1:9400 --out tmp/ridge.map \
      --period 41.3ms --blockage 9.5ms --sway 3 --noise 1

That rotor blocks the antenna for 9.5 ms in every 41.3 ms, and its speed wanders by 3%. Another 1% of
packets are lost at random. The server is told none of this, and the receiver prints what it found:

    at 0.3s: blocked for 9.492ms in every 41.184ms
    at 4.5s: blocked for 9.684ms in every 40.31ms
    at 14.3s: blocked for 10.061ms in every 41.208ms
    at 18.1s: blocked for 9.855ms in every 42.047ms
    saved 20000000 bytes: 19795 blocks and 5262 probes sent in 27.37332s, blocked for 10.088ms in every 41.994ms

The file has 19,532 blocks, so about 1% were lost, where ordinary sending loses a quarter. That saves
traffic and not time, since the gaps are no wider for being known. `tmp/main fetch --help` lists the
other options.

The next two examples use the same server. When you've finished, stop it with `kill $!`.

### Down a pipe
With `--out -`, the map goes to standard output, and the lines above go to standard error:

    gzip < tmp/maps/ridge.map > tmp/maps/ridge.map.gz
    tmp/main fetch ridge.map.gz --from 127.0.0.1:9400 --out - | gunzip > tmp/unzipped.map

### Over a slow link
On a slow link, a gap may hold only a few blocks, or none. `--slice` divides the file into **slices** of
512, 256 or 128 bytes, and without it, a slice is a whole block. A packet has as many consecutive slices
as fit, up to 1,024 bytes, so the ends of the gaps get used and faster rotors are found:

    head -c 4000000 /dev/urandom > tmp/maps/valley.map
    tmp/main fetch valley.map --from 127.0.0.1:9400 --out tmp/valley.map \
      --slice 128 --airtime 32ms --period 38.3ms --blockage 4.6ms

That takes 162 simulated seconds, through gaps that are too narrow for `fetch` to simulate with whole
blocks. The last line and the server's log count `S slices in P packets` in place of blocks.

## What you can rely on
Stet's prover has shown that these hold for every input:

- No packet but a probe is scheduled across a blockage that the server has predicted.
- Every slice stays owed until the receiver acknowledges it, whatever the prediction said, and each round
  carries the lowest that are owed.
- A rhythm is used only if it explains the losses well enough, which is checked on every report.
  Otherwise packets go back to back.
- A map passes the receiver's last check only if each MiB has the SHA-256 that came for it.

It's only tested that the server finds the true rhythm and follows it, that a fetch ends, and that the
map which passed its check is what gets stored. [What's proved](#whats-proved) and
[what's only tested](#whats-only-checked-or-tested) are listed in full below.

Anyone who can reach the port can download any file in the folder, and nothing is encrypted. Other
people's downloads can slow yours or fill the server, a flood can crowd your datagrams out of the
network, and anyone on their path can forge them.

## The fine print
[NOTES.md](NOTES.md) has the rules that this page leaves out.

### Fetching
With a narrow gap, saving traffic costs time. With 90 ms blocked in every 100, a download sends a ninth
of the blocks that ordinary sending would, but takes twice as long.

`--rotor-stops`, or a `--sway` above 0, is refused without `--period`.

If 100 rounds in a row bring none of the file over the real network, `fetch` exits 1 and saves nothing.
Some paths drop large datagrams, and a smaller `--slice` may get past those.

### Writing to standard output
Nothing is written until the whole map has arrived and passed [its check](#if-a-file-changes), so a
failed download gives the reader no bytes. Until then the map is held in memory, so **a 1 GB map needs
1 GB of memory**. For one that won't fit, fetch to a named file.

The `saved` line and exit code 0 come once every byte has been written. If the reader goes or a disk
fills before that, `fetch` exits 1. If standard output is a terminal, it exits 2 and fetches nothing.
`--out ./-` saves a file named `-`.

### Which slice suits which link
A **slice time** is how long a packet of one slice takes. It has to be at least 32 microseconds, and
`--blockage` has to leave two of them clear.

| `--slice` | Slice time | Periods found at 1 ms (the default) | At 19 ms (430 kbit/s) | At 32 ms (256 kbit/s) |
|-|-|-|-|-|
| 1024 | 1 airtime | 2 ms to 1 s | 38 ms to 19 s | 64 ms to 32 s |
| 512 | 0.525 | 1.1 ms to 537 ms | 20 ms to 10 s | 34 ms to 17 s |
| 256 | 0.288 | 0.6 ms to 294 ms | 11 ms to 5.5 s | 19 ms to 9.4 s |
| 128 | 0.169 | 0.34 ms to 173 ms | 6.5 ms to 3.2 s | 11 ms to 5.5 s |

Use 128 on a helicopter's link of 256 to 430 kbit/s, or wherever a gap holds only a few blocks. On a
fast link, whose gaps hold dozens, keep 1024: a smaller slice gains little there, and shortens the
longest period that's found. 256 or 512 is for a link that's too fast for 128, or a period that's too
long for it.

With no rhythm, packets are full until losses are heavy. The server then tries one-slice packets,
which take 35% longer at 128, and keeps to them only while they do better ([NOTES.md](NOTES.md) has
the rule). On a 4 MB map with no rotor, that costs about 1% at `--noise 30`, and 7% at 90. A short
file pays more.

### If a file changes
A file isn't refused for being open, but a download ends as soon as the file's size or times move. Some
writes move neither, such as those through a memory mapping. So after the last slice, the server reads
the whole file again, and `fetch` saves it only if each MiB has the SHA-256 of what arrived. That check
misses three cases:

- If a writer has stopped halfway for the whole download, you get the half-written file.
- If a byte changes and changes back, between being sent and being read again, you may get a mix that
  the file never held all at once.
- If a part is written after it has been read again, you get the file as it was before that write.

Renaming a finished file into place avoids the first two.

The check is of the bytes as they arrived. Until it's done, they're kept in a hidden partial file beside
`--out`, and another program's writes to that file aren't caught. You'd get a damaged map, and exit
code 0.

### Which rotors are found
Periods of more than 2 and up to 1,024 slice times are found, as in the table above.

Outside that range you get no warning, and what's reported may be wrong:

- **Two slice times or less.** `fetch` refuses to simulate such a rotor, though `--sway` can take one
  there. You may see a multiple of the period, an unrelated longer one, or "no rhythm".
- **More than 1,024 slice times.** You'll see "no rhythm", or if the blockage is long, a part of the
  period on and off.

Inside it, these are harder:

- Finding a period takes six to twelve cycles, and at least 256 packets. Until then, you may see a rough
  guess at a long period, or a part of it.
- Above about 8 airtimes, a blockage under a hundredth of the period, or a gap under a tenth, may be
  found only on and off, or not at all. A blockage under a thousandth of the period may come and go at
  under 8 airtimes too.
- With a small slice, a gap under a tenth is as hard from about 8 slice times, and so is a blockage of
  up to about a hundredth at any period. Under 1.6 airtimes, a brief blockage may also leave no room for
  a probe, and the rhythm then lapses now and then, most of all within 1% of the shortest period.
- Times are whole microseconds, and so is an estimate of the period. That spoils the answer for a period
  under about 1 ms that isn't a whole number of them, and more so the shorter it is. The rhythm may come
  and go, never be found, or be a multiple: at an airtime of 100 us, a steady 216.7 us was reported as
  433 us. `fetch` simulates only whole microseconds, though `--sway` takes a rotor between them.
- Unequal blades are only partly followed, since a rhythm has just one blockage in each period. You may
  see only the shorter blockage, or only the longer at a multiple of the period. Packets are then lost
  to the rest, and sent again.
- The estimate looks back at least 256 slice times, which is a second or more on a slow link. So there
  it lags behind a swaying rotor, and many packets are lost. With an airtime of 19 ms and a period of
  59 ms, a sway of 1% loses a fifth of the blocks, and at 3% the rhythm comes and goes. A smaller slice
  lags less: with `--slice 128`, those lose a twenty-fifth and an eighth of the slices.

Outages that happen to be regular for six cycles or so can't be told from a rotor, and are treated as
one until they stop fitting. With outages at random times, that's under one round in fifty.

A round goes out on the real network in one burst, of up to 65 datagrams. A real queue that's shorter
than that loses the end of every round, which slows the download, and may be reported as a rotor.

## What's proved
**The plan** (`Transfer.hear`) keeps these rules, whatever a receiver reports:

- No packet but a probe overlaps any blockage of the current rhythm, which is also the rhythm that the
  round reports.
- A slice is owed until a report on its round has the bit for its packet, and never after. A download
  finishes only when nothing is owed.
- Until then, each round has the lowest slices that are owed, in order and each once, and no others. It
  leaves some for later only if it's full, which is 64 packets, or with a rhythm at least 56, probes
  included.
- A packet of slices has at most 1,024 bytes, and is given the time that PROTOCOL.md says.
- Packets go one at a time, none starts before the clock, and the clock stops at the end of the last.
- With no rhythm, a round's packets go back to back, with no probes. Until something is lost, they're as
  full as they can be. After a round with no rhythm that was wholly lost, they have one slice each.
- With a rhythm, slices are on the link whenever one could start and keep its margin from the blockages,
  so no gap is skipped. A packet stops short of 1,024 bytes only if the next slice isn't owed, or
  wouldn't keep that margin.
- A rhythm is used only if it explains the reported losses well enough. The server checks that on
  every report, and the check is proved to be the rule in NOTES.md, which src/well_enough.stet states
  apart from the code. Its likelihood is a formula in floats, whose accuracy is only tested.

**The server** (server, notary, state, source and wire) keeps these. It answers a *request* with a signed
*offer*, whose *token* names the download, and a *check* with the *digest* of one MiB of the file.

- Unless it refuses the report, the server sends exactly the round's packets, in order, and then its
  end. Each packet has its slices' bytes of the file, if the file has the offered size and doesn't
  change while it's read.
- After reading, the server checks that the file is still as it was offered. That this compares its
  size, times and identity is only tested.
- A check's digest is the SHA-256 of that piece of the file, as it's read while answering that check.
- Messages are written as PROTOCOL.md lays them out (src/layout.stet). Each is read back as it was
  written, and any other datagram is ignored, such as one with the wrong checksum.
- Replies go only to a datagram's sender, and anything but a report or a check gets at most one.
- A request changes nothing that the server remembers.
- No report or check changes another download, except that a new one which has no place may end one that
  counts as silent for a minute. Of those whose place it could use, that's the one silent longest.
  That a download which keeps reporting never counts as silent is only tested.
- An offer's signature passes for at least a minute. A first report whose signature passes starts its
  download, unless it has started before, the file can't be found as it was offered, or there's no
  room and no such place to take.
- No download starts unless its signature passes, and its reports and checks are refused from any
  address but the one that started it.

**The receiver** (fetch, rounds, inbox and last_check) keeps these:

- The receiver takes an offer only if its token begins with the random bytes drawn for this fetch.
- If the offer has the file's size, and the slices that come with its token are the file's, then the
  map that the receiver puts together is exactly that file, however datagrams are lost, doubled or
  reordered.
- A map passes its check only if each MiB has the SHA-256 that came for it with the download's token.
  The check comes after the last round.
- The receiver marks a packet as arrived if it keeps its slices, and not if it drops them.
- With `--out -`, nothing goes to standard output until the map has passed its check. What's held in
  memory is then written once, and nothing else is. The `saved` line and exit code 0 come only after
  all of it has been written.
- With `--out -`, nothing is fetched if standard output is a terminal.

**Storing the map is only tested.** No proof says that the bytes which passed the check are the ones
that reach the named file, or that are held in memory for `--out -`. Nor does one say that a fetch to
a named file reports an error if the download or the saving fails.

**Where the proofs stop.** They cover calls that return. A panic in the server would drop one report
and change nothing, so the download would stall if its repeats panicked too. They don't say that a
rhythm is ever found, that a fair request is accepted, or that a fetch ends. Each end is proved by
itself.

## What's only checked or tested
Keeping requests inside the folder is checked at run time, by `Path.inside` and the limits in
package.stet. It's proved that every file that the server opens goes through the first.

The rest is only tested:

- The server finds the true rhythm, and not a multiple or a part of it. It follows that rhythm, drops it
  promptly, and sees none where packets are lost by chance, singly or in outages.
- Small packets are tried when NOTES.md says, and they cost little.
- A probe of the right size goes across every blockage, and a round reports the right totals.
- Fair requests are served, no link makes a report panic, and the receiver sends its reports and repeats
  them.
- A fetch gives up when no slices get through, and never because of simulated losses.
- A packet that comes up to 25 ms after its end of round isn't sent again.
- A datagram that's altered on the way fails its checksum, and junk doesn't hold up the receiver.
- Both ends together notice a changed file, and checking a large one holds nobody up.
- A stranger's checks stall nobody, and an honest receiver's aren't ignored.
- The old file is left as it was when a fetch fails, is killed or loses power.
- `--out -` prints the same lines, waits for a slow reader, and stops when its reader has gone.
- A signature fails from another address, for an altered offer or after two minutes.
- No answer to a request is larger than the request.
- A host's downloads are counted correctly, and it never gets more than its quota.

test/protocol.py is a second receiver, written from PROTOCOL.md, which checks the built server's rounds.

## A map of src/
[PROTOCOL.md](PROTOCOL.md) describes the messages, and [AGENTS.md](AGENTS.md) says where the tests are.
**main** reads the command line. Both ends use **link** for packets and their times, **rhythm** for
blockages, **wire** for datagrams, and **pieces** for the hashes of the last check.

**server** answers each datagram. **state** remembers the downloads, and its part **places** decides who
gets one. **source** reads the files, **notary** signs offers so that the server needn't remember them,
and **turns** shares the server's time among the hosts that send checks.

Each download has a **transfer**, which takes these steps after each report:

1. **backlog** drops the acknowledged slices.
2. **sizer** chooses between full packets and small ones, for when there's no rhythm.
3. **tracker** tries candidate periods on the recent history. For each, **fold** finds where the losses
   pile up, and **fit** judges how well that explains them. If there's no rhythm and none passes,
   **spacing** proposes a period from how runs of losses are spaced.
4. **schedule** cuts the next slices into packets that fill the gaps, and puts probes in the pauses.

In the receiver, **fetch** asks for the file and writes it out, **rounds** gathers it, and **last_check**
compares it with the server's. They all use the socket through **talk**. **antenna** simulates the rotor
and the noise, **inbox** puts the slices in order, **news** words the lines about the rhythm, and
**reader** notices when the other end of a pipe has gone.

**well_enough**, **plan_rules** and **layout** never run. They state the rules again, for the proofs.
