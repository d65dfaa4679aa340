#!/usr/bin/env python3
"""Fetches a file that another program has mapped. Once a page has been written through a mapping,
more writes to it move none of the file's times."""
import mmap
import os
import select
import socket
import subprocess

SIZE = 20_000_000
PROGRAM, PORT = os.environ["PROGRAM"], int(os.environ["PORT"])


def fetch(name, on_first_block=lambda: None):
    """Fetches through a relay. Returns the exit code, standard error and what's then at --out."""
    with open("copy", "wb") as file:
        file.write(b"older")

    relay, pilot = socket.socket(type=socket.SOCK_DGRAM), socket.socket(type=socket.SOCK_DGRAM)
    relay.bind(("127.0.0.1", 0))
    pilot.connect(("127.0.0.1", PORT))
    via = f"127.0.0.1:{relay.getsockname()[1]}"
    command = [PROGRAM, "fetch", name, "--from", via, "--out", "copy"]
    with subprocess.Popen(command, stderr=subprocess.PIPE) as receiver:
        has_seen_block = False
        while receiver.poll() is None:
            for end in select.select([relay, pilot], [], [], 0.1)[0]:
                datagram, sender = end.recvfrom(2000)
                if end is relay:
                    address = sender
                    pilot.send(datagram)
                    continue
                if datagram[18:19] == b"D" and not has_seen_block:
                    has_seen_block = True
                    on_first_block()
                relay.sendto(datagram, address)

        with open("copy", "rb") as file:
            return receiver.returncode, receiver.stderr.read(), file.read()


def check_fetches():
    with open("empty", "w+b"), open("map", "w+b") as file:
        file.write(b"a" * SIZE)
        file.flush()
        mapping = mmap.mmap(file.fileno(), SIZE)

        def write_ends(byte):
            mapping[0] = mapping[-1] = ord(byte)

        write_ends("a")
        assert fetch("map") == (0, b"", b"a" * SIZE)
        assert fetch("empty") == (0, b"", b"")

        write_ends("a")
        changed = b"rotor: the file changed during the download\n"
        assert fetch("map", lambda: write_ends("b")) == (1, changed, b"older")


def main():
    command = [PROGRAM, "serve", "--listen", f"127.0.0.1:{PORT}", "--root", "."]
    with subprocess.Popen(command, stdout=subprocess.PIPE) as server:
        try:
            server.stdout.readline()
            check_fetches()
        finally:
            server.terminate()


main()
