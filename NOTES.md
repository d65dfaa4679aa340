# Notes

## Open questions about the spec
- **What else is on the simulated link?** Here only blocks and probes are. Requests, reports and the
  mark that ends a round take no simulated time, and the simulated rotor doesn't block them, so a
  satellite's delay isn't modeled. The real network may still lose them, and they're then repeated.
- **Does "until acknowledged" cover a receiver that has gone silent?** Here the server sends only in
  answer to a report, so a silent receiver is sent nothing until it reports again.

## Rules that must always hold
1. No packet but a marked probe is scheduled across a predicted blockage.
2. Every block is sent again until I acknowledge it, whatever the prediction said.
3. When no period explains my losses well enough, the server sends in the ordinary way: back to
   back, with no pauses and no probes.
4. A steady rotor is found, is followed as its speed slowly changes, and is reported to me.
5. The file that I save is exactly the server's file, or else nothing is saved.
6. A stranger can't read outside the served folder, disturb my download, or aim one at me.
