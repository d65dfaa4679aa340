#!/usr/bin/env python3
"""Fetches a file that another program has mapped. Once a page has been written through a mapping,
more writes to it move none of the file's times."""
import mmap
import subprocess
from pathlib import Path

from harness import Relay, fetch_command, kind_of, serving

SIZE = 20_000_000


def fetch(name, on_first_block=lambda: None):
    """Fetches through a relay. Returns the exit code, standard error and what's then at --out."""
    has_seen_block = False

    def watch(datagram):
        nonlocal has_seen_block
        if kind_of(datagram) == b"D" and not has_seen_block:
            has_seen_block = True
            on_first_block()

    Path("copy").write_bytes(b"older")
    relay = Relay()
    command = fetch_command(name, via=relay.address)
    with subprocess.Popen(command, stderr=subprocess.PIPE) as receiver:
        relay.run_for(receiver, watch)
        return receiver.returncode, receiver.stderr.read(), Path("copy").read_bytes()


def check_fetches():
    with open("empty", "w+b"), open("map", "w+b") as file:
        file.write(b"a" * SIZE)
        file.flush()
        mapping = mmap.mmap(file.fileno(), SIZE)

        def write_ends(byte):
            mapping[0] = mapping[-1] = ord(byte)

        write_ends("a")
        assert fetch("map") == (0, b"", b"a" * SIZE)
        assert fetch("empty") == (0, b"", b"")

        write_ends("a")
        changed = b"rotor: the file changed during the download\n"
        assert fetch("map", lambda: write_ends("b")) == (1, changed, b"older")


with serving():
    check_fetches()
