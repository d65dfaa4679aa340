# Notes

## Open questions about the spec
- Has a packet reached the receiver if it comes over 25 ms after its end of round? I took it that it
  hasn't, since it can't be acknowledged. So on a path that always holds slices back that long, a fetch
  gives up after 100 rounds, and doesn't have them sent forever.

## Rules that must always hold
1. No packet but a marked probe is scheduled across a predicted blockage.
2. Every slice is sent again until I acknowledge it, and never after, however the packets are cut and
   whatever the prediction said.
3. When my losses have no rhythm, whether they come singly or in outages, the server sends in the
   ordinary way: back to back, with no pauses and no probes. That goes for a slow link too, and for
   any mix of packet sizes. Until something is lost, every packet is as full as it can be.
4. A steady rotor is found, is followed as its speed slowly changes, and is reported to me. Within
   README.md's limits, the period that I'm told once it's learned is the rotor's own, and not
   a multiple or a part of it.
5. The file that I save is exactly the server's file, or else nothing is saved. With `--out -`, nothing
   is written until the whole file has arrived and passed its check.
6. A stranger can't read outside the served folder. Nothing that a stranger asks of the server takes
   away my offer or my download, or aims a download at me. But when there's no room, a new download may
   take the place of one that has been silent for a minute, and only if it needs that place. Other
   people's downloads may slow mine, or fill the server so that a new one is refused, and a flood may
   crowd my datagrams out of the network. But one host's checks don't stall me, however they're spread.
7. With a rhythm, the link is never idle where one more slice that's owed would fit with its margins.
8. With `--out -`, standard output gets the map's bytes and no others, and is never a terminal. The
   `saved` line and exit code 0 come only once it has taken them all.

## Other rules that a user would notice
- A file is divided into slices of `--slice` bytes, and a slice of 1,024 is a block. A packet carries
  consecutive slices, up to 1,024 bytes, and the lowest that are owed go first. A *slice time* is how
  long a packet of one slice takes.
- `fetch` refuses a slice time under 32 microseconds, and a gap under two slice times.
- With a slice under 1,024, the last line and the server's log count slices and packets. Both counts
  include resends, and neither includes probes.
- With no rhythm, packets are as full as they can be until a round loses an eighth of them, or a rhythm
  is dropped. That begins a trial of 24 rounds. The first four have one slice in each packet, and each
  of the rest has whichever of the two sizes has got more slices through for its time in this trial.
  And a round that's wholly lost is always followed by one-slice packets.
- Only slices and probes are on the simulated link. Every other message takes no simulated time, and
  the simulated rotor doesn't block it. The real network may still lose it, and it's then repeated.
- A silent receiver is sent nothing until it reports again.
- With a narrow gap, traffic matters more than time. With 90 ms blocked in every 100, a download sends
  a ninth of the blocks that ordinary sending would, but takes twice as long.
- On a slow link, a swaying rotor may be followed poorly. With an airtime of 19 ms and a period of
  59 ms, a sway of 1% loses a fifth of the blocks, and at 3% the rhythm comes and goes. With
  `--slice 128`, those lose a twenty-fifth and an eighth of the slices.
- Finding a period takes six to twelve cycles, and at least 256 packets.
- The server remembers what became of the last 8,192 slice times' packets.
- A rhythm is judged on the longest of its last eight cycles, 256 slice times, and the last 256 packets
  as far as 256 airtimes back. One that's in use may pass on the longer of the first two instead.
- It explains the losses well enough if three quarters of the packets across its blockages were lost,
  its gaps did better, it makes the history e^25 times likelier than random loss does, and it accounts
  for half of what full packets sent back to back would lose. While it's in use, a quarter will do.
- A run of losses is one event, so the rhythm must also make the history e^20 times likelier than
  random outages do, or e^10 while it's in use. For that, a packet is compared only with those that
  came after as many losses in a row: 0, 1, 2, 3, 4, or 5 and more. For a period of up to eight
  airtimes, those losses are counted in whole tens.
- Large packets are lost more often than small ones, so that evidence has to come from the probes and
  one-slice packets, along with any larger ones in the gaps once the rhythm is in use. Before that,
  losses are counted in tens only up to a period of eight slice times. For a period over two airtimes,
  it may come from the larger packets alone instead. A shorter period isn't used if larger packets
  across its blockages are over a third of all packets.
- If packets got through only every second or third gap of a period, or the like, the rotor's
  period is taken to be that multiple of it. A period isn't used if a half or a third of it
  explains the same losses better.
- A rhythm whose blockage is at most a sixteenth of its period stays as it is for another round, if it
  still explains the losses well enough and no fresh estimate does.
- A rhythm whose gap is shorter than a slice time isn't used.
- Packets keep a 64th of the period away from each end of a blockage, or less if that's the only way
  to fit one slice. A pause has up to eight probes, and each takes a twentieth of an airtime. One of
  them is across the blockage, however brief that is. But a pause that's too short for a probe has
  none, which can happen with a period under 1.6 airtimes.
- Each download starts with no rhythm. The server saves nothing, so a restart ends its downloads.
- A download is refused from the moment that its file is replaced or its times move, even if its size
  and date are put back. Changing its permissions or its hard links counts too.
- A file isn't refused for being open. A fetch succeeds only if what it got matches a fresh reading of
  the whole file, begun after its last slice was sent. Otherwise it says that the file changed, even if
  the file is gone, unless it's still as offered and merely can't be read. That reading takes no
  simulated time, and goes 1 MiB at a time, so it neither stalls others nor makes me give up.
- The server answers one check at a time, and hosts take turns, with one check each. It ignores a check
  if two of that download's are already in line, or 128 of that host's. One that's ignored still shows
  that its download isn't silent.
- An empty file is checked too, so it needs a place on the server like any other download.
- The server holds 512 downloads, of which one host (or IPv6 /64) may have 64. When a new one finds
  no room, it ends at most one that has been silent for a minute: of those whose place it could use,
  the one that has been silent longest. A host that has its 64 can use only its own places.
- An offer lasts two minutes, however many others are made, or until a restart. It starts just one
  download, unless its first report comes again after that has ended and 16,384 others have started.
- The server's memory doesn't grow with requests, and its answer to one is never the larger.
- The server logs each finished download with its last rhythm, unless the final report is lost.
- A fetch to a named file that's ended by anything but SIGINT or SIGTERM, such as a hangup or a closed
  pipe, leaves a hidden partial file beside `--out`, until the next fetch to that path.
- With `--out -`, the last report is sent before the first byte is written, so a slow reader holds no
  place on the server. The server logs that download even if the writing then fails.
- If the reader of a pipe goes while the file is still arriving, the fetch stops there. Any other fault
  of standard output shows when the file is written. Both exit 1. An empty file needs no reader.
- Once the writing has begun, SIGINT or SIGTERM gives it two seconds to finish.
- The receiver repeats itself after a second with no word of its download, whatever else arrives, and
  gives up after 30 tries.
- A packet counts as arrived if it comes within 25 real milliseconds after its end of round. The
  receiver reports as soon as the round's packets have all come over the real network. Neither their
  order nor a second copy changes which of them the simulated noise takes.
- The receiver also gives up after 100 rounds in a row in which no packet of slices reaches it over the real
  network. One that the simulated rotor or noise takes has reached it, and a probe doesn't count. It
  exits 1 and saves nothing, and unless the slice is 128, it suggests a smaller one.
