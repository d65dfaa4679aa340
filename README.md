# Packets Between Rotor Blades

A UDP server that finds the rhythm in a link's losses, and times a download to pass through the
clear intervals. SPEC.md has the brief, and PROTOCOL.md has the datagrams.
