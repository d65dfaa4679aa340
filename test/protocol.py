#!/usr/bin/env python3
"""A second receiver, written from PROTOCOL.md, which checks the rules on the built server's datagrams.

Its links are odd on purpose: each one changes its rhythm and its noise twice, without warning.
"""
import hashlib
import os
import random
import socket
import struct
import subprocess
import zlib

BLOCK_COUNT = 1500
CONTENTS = random.Random(0).randbytes(BLOCK_COUNT * 1024 - 7)


def meets(rhythm, stamp, end):
    period, start, length = rhythm
    blades = range((stamp - start) // period, (end - start) // period + 1)
    return any(stamp < start + n * period + length and start + n * period < end for n in blades)


def first_room(rhythm, clock, airtime):
    """The first time from `clock` at which a block keeps NOTES.md's distance from the blockages."""
    period, start, length = rhythm
    margin = min(-(-period // 64), (period - length - airtime) // 2)
    if not meets(rhythm, clock - margin, clock + airtime + margin):
        return clock
    return clock + (start + length + margin - clock) % period


def checksum(contents):
    return struct.pack("<I", zlib.crc32(contents))


def send(server, token, kind, fields):
    contents = b"RB" + token + kind + fields
    server.send(contents + checksum(contents))


def receive(server):
    datagram = server.recv(1232)
    assert datagram[:2] == b"RB" and datagram[-4:] == checksum(datagram[:-4])
    return datagram[2:18], datagram[18:19], datagram[19:-4]


def receive_round(server, number):
    """Returns the round's packets as (stamp, end, block or None), its totals, and any rhythm."""
    packets = []
    while True:
        _, kind, fields = receive(server)
        if kind == b"E":
            rhythm = struct.unpack(">3Q", fields[40:]) if fields[40:] else None
            return packets, struct.unpack(">5Q", fields[:40]), rhythm

        round_number, index, stamp, end, cargo = struct.unpack(">QBQQc", fields[:26])
        assert (kind, round_number, index) == (b"D", number, len(packets))
        block = None if cargo == b"P" else int.from_bytes(fields[26:34], "big")
        if block is not None:
            assert fields[35:] == CONTENTS[block * 1024 : (block + 1) * 1024]
        packets.append((stamp, end, block))


def check_pieces(server, token):
    for piece in range(len(CONTENTS) // 2**20 + 1):
        number = struct.pack(">Q", piece)
        send(server, token, b"C", number)
        digest = hashlib.sha256(CONTENTS[piece * 2**20 : (piece + 1) * 2**20]).digest()
        assert receive(server) == (token, b"H", number + digest)


def random_link(rng, airtime):
    period = int(airtime * 2 ** rng.uniform(1, 7))
    blockage = (period, rng.randrange(period), rng.randrange(1, period))
    return blockage, rng.choice([0, 0, 0.05, 0.3, 1])


def download(server, rng, airtime):
    """Returns how many rounds were planned around a rhythm."""
    half = os.urandom(8)
    request = struct.pack(">QQ", airtime, 1024) + b"map"
    send(server, half + bytes(8), b"Q", bytes(24) + request)
    token, kind, offer = receive(server)
    assert (token[:8], kind, struct.unpack(">3Q", offer)[0]) == (half, b"O", len(CONTENTS))

    owed = set(range(BLOCK_COUNT))
    number = arrived = clock = blocks_sent = probes_sent = rounds_with_rhythm = 0
    while True:
        if not owed:
            check_pieces(server, token)
        if number == 0:
            send(server, token, b"F", offer + request)
        else:
            send(server, token, b"R", struct.pack(">QQ", number, arrived))
        if not owed:
            return rounds_with_rhythm
        if number % 15 == 0:
            blockage, noise = random_link(rng, airtime)

        number += 1
        packets, totals, rhythm = receive_round(server, number)
        rounds_with_rhythm += rhythm is not None
        blocks = [block for _, _, block in packets if block is not None]
        assert blocks and blocks == sorted(owed)[: len(blocks)]
        assert len(blocks) == len(owed) or len(packets) >= (56 if rhythm else 64)
        blocks_sent += len(blocks)
        probes_sent += len(packets) - len(blocks)
        assert totals == (number, packets[-1][1], blocks_sent, blocks_sent, probes_sent)

        arrived, last_block_end = 0, clock
        for index, (stamp, end, block) in enumerate(packets):
            assert clock <= stamp < end
            if rhythm is None:
                assert block is not None and stamp == clock
            if block is not None:
                assert end - stamp == airtime and not (rhythm and meets(rhythm, stamp, end))
                assert not rhythm or stamp == first_room(rhythm, last_block_end, airtime)
                last_block_end = end
            clock = end

            if number > 45 or not (meets(blockage, stamp, end) or rng.random() < noise):
                arrived |= 1 << index
                owed.discard(block)


def main():
    with open("map", "wb") as file:
        file.write(CONTENTS)

    port = int(os.environ["PORT"])
    command = [os.environ["PROGRAM"], "serve", "--listen", f"127.0.0.1:{port}", "--root", "."]
    with subprocess.Popen(command, stdout=subprocess.PIPE) as process:
        try:
            process.stdout.readline()
            server = socket.socket(type=socket.SOCK_DGRAM)
            server.settimeout(30)
            server.connect(("127.0.0.1", port))
            rng = random.Random(1)
            airtimes = [32, 33, 1000, 1_000_000] * 15
            assert sum(download(server, rng, airtime) for airtime in airtimes) > 500
        finally:
            process.terminate()


main()
