#!/usr/bin/env python3
"""Floods a receiver with junk, so that its deadlines pass while it's busy, as they never do in a
scene. It has to go on repeating its request, and still stop when it's told to."""
import subprocess
import time

from harness import PORT, bound, fetch_command

server = bound(port=PORT)
with subprocess.Popen(fetch_command("map"), stderr=subprocess.PIPE) as process:
    try:
        request, receiver = server.recvfrom(1200)
        server.setblocking(False)
        repeats, deadline = 0, time.monotonic() + 25
        while repeats < 5:
            assert process.poll() is None and time.monotonic() < deadline
            for _ in range(200):
                server.sendto(bytes(1200), receiver)
            try:
                assert server.recv(1200) == request
                repeats += 1
            except BlockingIOError:
                pass
    finally:
        process.terminate()

    assert process.stderr.read() == b"rotor: the download was interrupted\n"
