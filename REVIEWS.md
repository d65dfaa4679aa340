# Reviews

## 2027-01-08, of a73c14e
Two bugs, both in finding a steady rotor. Neither harms the saved file. `--out -` showed no bug.

### Bugs
Each command needs `--from` and `--out` too. The files' contents don't matter.

**1. A slow, steady rotor whose blockage is 1% to 1.7% of its period is often never found.**
- Input: `fetch big --period 350ms --blockage 5ms`, where `big` has 20,000,000 bytes.
- Right answer: a rhythm of about 5 ms in every 350 ms (NOTES.md, rule 4). The period is in README.md's
  range, and there's no noise or sway. README.md excuses only a blockage under a hundredth of the
  period, and this one is a seventieth.
- Seen: just `saved 20000000 bytes: 19857 blocks and 0 probes sent in 19.857s, no rhythm`. A 200 MB
  file gets no rhythm either, in 566 cycles. Yet 5 ms in 400 ms, a smaller share, is found.
- Also: 7 ms in 500 ms, 14 ms in 850 ms, 17 ms in 1 s, and on 4 MB, `--airtime 19ms --slice 128
  --period 2.6s --blockage 31.2ms`. Of 55 random rotors with periods of 200 to 1,024 ms and blockages
  of 1% to 1.6%, 20 were never found.

**2. A steady rotor with a very brief blockage comes and goes, at periods of 5 to 7.5 airtimes.**
- Input: `fetch m --period 7002us --blockage 5us`, where `m` has 4,000,000 bytes.
- Right answer: the rhythm stays once it's found (rule 4). With whole blocks, README.md excuses a brief
  blockage only above about 8 airtimes.
- Seen: `at 0.3s: blocked for 0.849ms in every 7.004ms`, then `at 4.6s: no rhythm`, and the `saved`
  line ends in `no rhythm`. On 20 MB, `--period 6.8ms --blockage 1us` is dropped 18 times.
- This is minor: it took a blockage under a thousandth of the period.

### For the owner to decide
I saw each of these. The first three aren't plain from README.md or NOTES.md.
- **Should a stranger at their own quota end my paused download, on a server with room?** I suspended a
  fetch. Another host started 64 downloads, waited 62 s, and started one more. When mine resumed, it
  failed with `the server doesn't know this download`, though only 65 of 512 places had been in use.
  With no stranger, it finished. NOTES.md's line on the 512 downloads allows this, but rule 6 reads as
  if the new download needed my place.
- **Should a packet that's overtaken by its end of round count as lost?** Through a proxy that delays
  each datagram by up to 5 ms more at random, 4 MB with no rotor took 7,086 blocks in place of 3,907.
  With 9.5 ms blocked in 41.3 ms, it took 9,721, and the rhythm came and went.
- **Should a round go out in one burst on the real network?** Through a proxy that passes only a round's
  first 32 datagrams, as a short queue would, 1 MB took 34 real seconds. With no rotor, it reported
  `blocked for 31.645ms in every 64.04ms`, on and off.
- **Is a mixed file with exit 0 acceptable in the cases that README.md names?** Writes through a memory
  mapping gave one both when the writer had stopped halfway, and when bytes changed and changed back.
- **Should anyone on the path be able to swap the map?** With its slices and its digest both forged, a
  different file was written, with exit 0. Forging a slice alone was caught.
- **Should `--out -` refuse a map that won't fit in memory?** 2.2 GB took 2.2 GB. Under a limit of
  300 MB it downloaded until it ran out, and exited 102 with a stack trace, having written nothing.
- **Should a period outside the range get a warning?** 1 s blocked in every 2 s loses half of the
  blocks, and says `no rhythm`.
- **Are the costs that NOTES.md names acceptable?** With 90 ms blocked in 100, 4 MB takes 77 s. On the
  19 ms link, `--sway 3` sends 6,700 blocks for 3,907. A hangup left a hidden partial file of 31 MB,
  until the next fetch to that path.

### What else I tried
- About 2,800 simulated links: every slice size, airtimes from 32 us to 32 ms, periods across the range
  and at whole multiples of a packet or a round, narrow gaps, sway, noise alone, and rotors that stop.
- Sizes at the edges of a slice, a block and a MiB, from 0 bytes to 2.2 GB.
- `--out -` into pipes, sockets and files, blocking or not, closed, slow, shared with other commands or
  appended to the served file. Also a closed, full or slow standard error, and a stop during the write.
- `--out` as a link, a pipe, a folder or the served file itself, and two fetches to one path.
- Odd names, links into and out of the folder, IPv6, and replacing the folder while it's served.
- Real datagrams lost, doubled, reordered or delayed by 0.7 s, a restart during a download, and 80
  fetches at once. The server logged no panic.

### What's called proved
In a copy, `stet prove` still passed with all five of these slips. README.md now says that these jobs
are only tested:
- `add_to_file` saves only the first five bytes that it's given.
- `download` ignores a failure of `io.save_with`, and so says `saved` and exits 0.
- `edition_of` leaves out the time of the last status change.
- `State.hear` doesn't note when it heard, so a busy download counts as silent.
- `has_room_for` allows a host just one download.

## 2027-01-08, of 467e39e
A second review, of what the first left out. I found no new bug. The code hasn't changed, so the two
bugs and the questions above still stand. I didn't check again what's called proved.

### For the owner to decide
I saw each of these, and the worst is first. The docs allow the first four, but don't show their cost.
- **Should one stranger's checks be able to stall everyone?** Another host started one download of a
  20 MB file, and then sent checks (`C`, 31 bytes each) at a steady rate. My fetch of 4 MB takes 0.05 s
  alone. At 1,000 checks a second, which is just 31 kB/s, it took 171 s. At 20,000 it failed with `the
  server doesn't answer`, as it did in one of two runs at 10,000. At 500 it took 0.12 s, and 10,000
  requests or reports a second didn't slow it at all. Rule 6 allows slowing and floods, but the network
  had room, and NOTES.md says that the check doesn't stall others.
- **Should a fetch give up when no block ever arrives?** Through a proxy that drops datagrams over
  1,000 bytes, a fetch of 1 MB printed nothing and was still going after 45 s. By then 760 MB had been
  sent. That follows "resent until acknowledged", but would be costly on a paid link. With
  `--slice 128`, the same fetch finished in 0.3 s.
- **Should my own abandoned fetches lock me out?** I ran `fetch big --out - | sleep 0.03` 64 times, where
  `big` has 20 MB. Nothing was running after that, yet my next fetch failed with `the server has too many
  downloads`. By NOTES.md, each keeps its place for a minute.
- **Should a rotor with unequal blades be followed?** With a blade every 41.3 ms, blocking for 9.5 ms and
  4.75 ms in turn, the server reported 5 ms in every 41.3 ms, and 7% of blocks were lost. With 9.5 ms and
  2.85 ms, it reported a period of 82.5 ms. At `--airtime 19ms --slice 128`, with 7 ms and 2.1 ms in every
  59.1 ms, 18% of slices were lost. `fetch` can't simulate this, so I used a receiver of my own.
- **Does rule 5 cover another program's writes to the hidden partial file?** I emptied that file during a
  fetch of 20 MB. `fetch` said `saved` and exited 0, and the old map was replaced by a damaged one of the
  right size. It takes deliberate meddling, so I don't count it as a bug. Removing the file was caught.

### What else I tried
- About 4,900 rotors with noise, sway or both, at every slice size and at airtimes up to 1 s. None was
  reported at a multiple or a part of its period. The lapses that I looked into are ones that the docs name.
- About 1,750 links that `fetch` can't simulate: a period that halves, doubles, steps or drifts, a
  blockage that grows, shrinks, jitters or jumps, a late start, a dead spell, and random outages.
- SIGINT or SIGTERM at 360 random moments. Each left the old file or the whole new one, to match its
  exit status, and no partial file.
- `--out` with a private mode, another owner, a 255-byte name or a limit on its size, or with its folder
  moved or removed during the fetch. Also a closed or full standard output with a named file.
- A served file that becomes a pipe, a socket, a folder or a link out of the folder, before a round or a
  check. Also names with control characters or private-use escapes. Nothing outside the folder was read.
- A real round trip of 3.4 s, and a real link of 256 kbit/s. The server logged no panic.
