# Notes

## Rules that must always hold
1. No packet but a marked probe is scheduled across a predicted blockage.
2. Every slice is sent again until I acknowledge it, and never after, however the packets are cut and
   whatever the prediction said.
3. When my losses have no rhythm, whether they come singly or in outages, the server sends in the
   ordinary way: back to back, with no pauses and no probes. That goes for a slow link too, and for
   any mix of packet sizes. Until something is lost, every packet is as full as it can be.
4. A steady rotor is found, is followed as its speed slowly changes, and is reported to me. Within
   README.md's limits, the period that I'm told once it's learned is the rotor's own, and not
   a multiple or a part of it.
5. The file that I save is exactly the server's file, or else nothing is saved. With `--out -`, nothing
   is written until the whole file has arrived and passed its check.
6. A stranger can't read outside the served folder. Nothing that a stranger asks of the server takes
   away my offer or my download, or aims a download at me. But when there's no room, a new download may
   take the place of one that has been silent for a minute, and only if it needs that place. Other
   people's downloads may slow mine, or fill the server so that a new one is refused, and a flood may
   crowd my datagrams out of the network. But one host's checks don't stall me, however they're spread.
7. With a rhythm, the link is never idle where one more slice that's owed would fit with its margins.
8. With `--out -`, standard output gets the map's bytes and no others, and is never a terminal. The
   `saved` line and exit code 0 come only once it has taken them all.

## Other rules that a user would notice
These are the ones that SPEC.md and README.md don't give. README.md explains the words.

### The simulated link
- Only slices and probes are on the simulated link. Every other message, and the file's last check, takes
  no simulated time, and the simulated rotor doesn't block it.
- Packets keep a 64th of the period away from each end of a blockage, or less if that's the only way
  to fit one slice.
- A pause has up to eight probes, and each takes a twentieth of an airtime. One of them is across the
  blockage, however brief that is. But a pause that's too short for a probe has none.
- With no rhythm, packets are as full as they can be until a round loses an eighth of them, or a rhythm
  is dropped. That begins a trial of 24 rounds. The first four have one slice in each packet, as does any
  round after one that was wholly lost. Each of the rest has whichever of the two sizes has got more
  slices through for its time in this trial.

### Which rhythm is used
- Each download starts with no rhythm. The server remembers what became of its last 8,192 slice times'
  packets.
- A rhythm is judged on the longest of its last eight cycles, 256 slice times, and the last 256 packets
  as far as 256 airtimes back. One that's in use may pass on the longer of the first two instead.
- It explains the losses well enough if three quarters of the packets across its blockages were lost,
  its gaps did better, it makes the history e^25 times likelier than random loss does, and it accounts
  for half of what full packets sent back to back would lose. While it's in use, a quarter will do.
- A run of losses is one event, so the rhythm must also make the history e^20 times likelier than
  random outages do, or e^10 while it's in use. For that, a packet is compared only with those that
  came after as many losses in a row: 0, 1, 2, 3, 4, or 5 and more. For a period of up to eight
  airtimes, those losses are counted in whole tens.
- Large packets are lost more often than small ones, so that evidence has to come from the probes and
  one-slice packets, along with any larger ones in the gaps once the rhythm is in use. Before that,
  losses are counted in tens only up to a period of eight slice times. For a period over two airtimes,
  it may come from the larger packets alone instead. A shorter period isn't used if larger packets
  across its blockages are over a third of all packets.
- If packets got through only every second or third gap of a period, or the like, the rotor's
  period is taken to be that multiple of it. A period isn't used if a half or a third of it
  explains the same losses better, or if its gap is shorter than a slice time.
- A rhythm whose blockage is at most a sixteenth of its period stays as it is for another round, if it
  still explains the losses well enough and no fresh estimate does.

### Late packets, and giving up
- A packet has reached the receiver if it comes over the real network no more than 25 real milliseconds
  after its end of round, and otherwise it hasn't. The receiver reports as soon as a round's packets
  have all come. Neither their order nor a second copy changes which of them the simulated noise takes.
- The receiver gives up in two cases. It repeats itself after a second with no word of its download,
  whatever else arrives, and stops after 30 tries. And it stops after README.md's 100 rounds in which no
  packet of slices reaches it. One that the simulated rotor or noise takes has reached it, and a probe
  doesn't count. Unless the slice is 128, it then suggests a smaller one.

### Offers, and places on the server
- An offer lasts two minutes, however many others are made. It starts just one download, unless its
  first report comes again after that has ended and 16,384 others have started.
- The server holds 512 downloads, of which one host (or IPv6 /64) may have 64. A host that has its 64 can
  take over only its own silent places. An empty file needs a place too, since it's checked.
- The server saves nothing, so a restart ends its offers and its downloads.

### Files that change, and the last check
- A download is refused from the moment that its file is replaced, even if its size and date are put
  back. Changing its permissions or its hard links counts as a change too.
- A fetch that fails its last check says that the file changed, even if the file is gone, unless it's
  still as offered and merely can't be read.
- The server answers one check, of 1 MiB, at a time, so a large file neither stalls others nor makes me
  give up. Hosts take turns, with one check each. A check is ignored if two of that download's are
  already in line, or 128 of that host's, but it still shows that its download isn't silent.

### What's printed and logged
- The counts of blocks, slices and packets include resends, and leave out probes.
- The server logs each finished download with its last rhythm, unless the final report is lost.

### Stopping a fetch, and pipes
- A silent receiver is sent nothing until it reports again.
- A fetch to a named file that's ended by anything but SIGINT or SIGTERM, such as a hangup or a closed
  pipe, leaves a hidden partial file beside `--out`, until the next fetch to that path.
- With `--out -`, the last report is sent before the first byte is written, so a slow reader holds no
  place on the server. The server logs that download even if the writing then fails.
- If the reader of a pipe goes while the file is still arriving, the fetch stops there. Any other fault
  of standard output shows when the file is written. An empty file needs no reader.
- Once the writing has begun, SIGINT or SIGTERM gives it two seconds to finish.
