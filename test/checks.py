#!/usr/bin/env python3
"""Fetches a map while strangers send checks, each of which asks the server to hash 1 MiB."""
import hashlib
import itertools
import os
import random
import struct
import subprocess
import time
from pathlib import Path

from harness import client, fetch_command, fields_of, kind_of, seal, serving, token_of

FILES = {"m": os.urandom(4_000_000), "big": os.urandom(20_000_000)}
SAVED = b"saved 4000000 bytes: 3907 blocks and 0 probes sent in 3.907s, no rhythm\n"


class Download:
    """Starts a download of `big` from this host, and gets as far as round 1."""

    def __init__(self, host):
        self.end = client(host)
        self.token = os.urandom(8) + bytes(8)
        request = struct.pack(">QQ", 1000, 1024) + b"big"
        self.send(b"Q", bytes(24) + request)
        self.token, offer = self.receive(b"O")
        self.send(b"F", offer + request)
        self.receive(b"D")

    def send(self, kind, fields):
        self.end.send(seal(self.token, kind, fields))

    def receive(self, kind):
        datagram = self.end.recv(1232)
        assert kind_of(datagram) == kind
        return token_of(datagram), fields_of(datagram)

    def check(self, piece):
        self.send(b"C", struct.pack(">Q", piece))


def send_until(is_over, checks, rate):
    began, sent = time.monotonic(), 0
    while not is_over(elapsed := time.monotonic() - began):
        for download, piece in itertools.islice(checks, int(elapsed * rate) - sent):
            download.check(piece)
            sent += 1
        time.sleep(0.001)


def fetch_beside(checks, rate):
    """`checks` yields a download and a piece for each. They begin two seconds before the fetch."""
    send_until(lambda elapsed: elapsed > 2, checks, rate)
    with subprocess.Popen(fetch_command("m"), stdout=subprocess.PIPE) as fetch:
        send_until(lambda elapsed: elapsed > 10 or fetch.poll() is not None, checks, rate)
        fetch.kill()
        assert fetch.wait() == 0, "the fetch failed, or took over ten seconds"
        assert fetch.stdout.read() == SAVED

    assert Path("copy").read_bytes() == FILES["m"]


def pieces_in_turn(download_count):
    downloads = [Download("127.0.0.2") for _ in range(download_count)]
    checks = [(download, piece) for piece in range(20) for download in downloads]
    fetch_beside(itertools.cycle(checks), 5000)


def any_spread(seed, hosts):
    """Each host has some downloads, favors some of them, and checks any pieces, or just a few."""
    rng = random.Random(seed)
    downloads = [Download(host) for host in hosts for _ in range(rng.choice([2, 9, 62, 62]))]
    weights = [rng.expovariate(1) for _ in downloads]
    pieces = rng.sample(range(19), rng.choice([1, 3, 19]))
    checks = ((*rng.choices(downloads, weights), rng.choice(pieces)) for _ in itertools.count())
    fetch_beside(checks, rng.choice([3000, 5000, 10_000]))

    # No check of an honest receiver's is ignored, so this one needn't repeat any.
    pilot = Download("127.0.0.1")
    for piece in range(20):
        for download, other in itertools.islice(checks, 50):
            download.check(other)
        pilot.check(piece)
        digest = hashlib.sha256(FILES["big"][piece << 20 : (piece + 1) << 20]).digest()
        while kind_of(datagram := pilot.end.recv(1232)) != b"H":
            pass
        assert fields_of(datagram) == struct.pack(">Q", piece) + digest


def on_new_server(case, *arguments):
    print(case.__name__, *arguments, flush=True)
    with serving():
        case(*arguments)


def main():
    for name, contents in FILES.items():
        Path(name).write_bytes(contents)

    for download_count in [1, 64]:
        on_new_server(pieces_in_turn, download_count)

    # The fetch itself comes from 127.0.0.1, as it might from behind the same NAT.
    for seed, (first, last) in enumerate([(2, 2), (2, 2), (2, 2), (2, 4), (2, 9), (1, 1)]):
        on_new_server(any_spread, seed, [f"127.0.0.{n}" for n in range(first, last + 1)])


main()
