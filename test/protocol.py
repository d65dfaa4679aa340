#!/usr/bin/env python3
"""A second receiver, written from PROTOCOL.md, which checks the rules on the built server's datagrams.

Its links are odd on purpose: each one changes its rhythm and its noise twice, without warning.
It makes and reads its own datagrams, and takes only the server and a socket from harness.py.
"""
import hashlib
import os
import random
import struct
import zlib
from pathlib import Path

from harness import client, serving

CONTENTS = random.Random(0).randbytes(1500 * 1024 - 7)


def meets(rhythm, stamp, end):
    period, start, length = rhythm
    blades = range((stamp - start) // period, (end - start) // period + 1)
    return any(stamp < start + n * period + length and start + n * period < end for n in blades)


def duration(airtime, size):
    return -(-airtime * (1024 + 19 * size) // (20 * 1024))


def margin_of(rhythm, slice_time):
    """NOTES.md's distance from the blockages."""
    period, _, length = rhythm
    return min(-(-period // 64), (period - length - slice_time) // 2)


def first_room(rhythm, clock, slice_time):
    """The first time from `clock` at which one slice keeps its margins."""
    period, start, length = rhythm
    margin = margin_of(rhythm, slice_time)
    if not meets(rhythm, clock - margin, clock + slice_time + margin):
        return clock
    return clock + (start + length + margin - clock) % period


def checksum(contents):
    return struct.pack("<I", zlib.crc32(contents))


def send(server, token, kind, fields):
    contents = b"RB" + token + kind + fields
    server.send(contents + checksum(contents))


def receive(server):
    datagram = server.recv(1232)
    assert datagram[:2] == b"RB" and datagram[-4:] == checksum(datagram[:-4])
    return datagram[2:18], datagram[18:19], datagram[19:-4]


def receive_round(server, number, slice_size):
    """Returns the round's packets as (stamp, end, slices), its totals, and any rhythm."""
    packets = []
    while True:
        _, kind, fields = receive(server)
        if kind == b"E":
            rhythm = struct.unpack(">3Q", fields[40:]) if fields[40:] else None
            return packets, struct.unpack(">5Q", fields[:40]), rhythm

        round_number, index, stamp, end, cargo = struct.unpack(">QBQQc", fields[:26])
        assert (kind, round_number, index) == (b"D", number, len(packets))
        slices = range(0)
        if cargo != b"P":
            first, count = struct.unpack(">QB", fields[26:35])
            slices = range(first, first + count)
            assert cargo == b"S" and 0 < count * slice_size <= 1024
            assert fields[35:] == CONTENTS[first * slice_size : slices.stop * slice_size]
        packets.append((stamp, end, slices))


def check_pieces(server, token):
    for piece in range(len(CONTENTS) // 2**20 + 1):
        number = struct.pack(">Q", piece)
        send(server, token, b"C", number)
        digest = hashlib.sha256(CONTENTS[piece * 2**20 : (piece + 1) * 2**20]).digest()
        assert receive(server) == (token, b"H", number + digest)


def random_link(rng, slice_time):
    period = int(slice_time * 2 ** rng.uniform(1, 7))
    blockage = (period, rng.randrange(period), rng.randrange(1, period))
    return blockage, rng.choice([0, 0, 0.05, 0.3, 1])


def download(server, rng, airtime, slice_size):
    """Returns how many rounds were planned around a rhythm."""
    half = os.urandom(8)
    request = struct.pack(">QQ", airtime, slice_size) + b"map"
    send(server, half + bytes(8), b"Q", bytes(24) + request)
    token, kind, offer = receive(server)
    assert (token[:8], kind, struct.unpack(">3Q", offer)[0]) == (half, b"O", len(CONTENTS))

    slice_time, has_lost = duration(airtime, slice_size), False
    owed = set(range(-(-len(CONTENTS) // slice_size)))
    number = arrived = clock = slices_sent = packets_sent = probes_sent = rounds_with_rhythm = 0
    while True:
        if not owed:
            check_pieces(server, token)
        if number == 0:
            send(server, token, b"F", offer + request)
        else:
            send(server, token, b"R", struct.pack(">QQ", number, arrived))
        if not owed:
            return rounds_with_rhythm
        if number % 15 == 0:
            blockage, noise = random_link(rng, slice_time)

        number += 1
        packets, totals, rhythm = receive_round(server, number, slice_size)
        rounds_with_rhythm += rhythm is not None
        sent = [each for _, _, slices in packets for each in slices]
        assert sent and sent == sorted(owed)[: len(sent)]
        assert len(sent) == len(owed) or len(packets) >= (56 if rhythm else 64)
        slices_sent += len(sent)
        packets_sent += sum(1 for _, _, slices in packets if slices)
        probes_sent += sum(1 for _, _, slices in packets if not slices)
        assert totals == (number, packets[-1][1], slices_sent, packets_sent, probes_sent)

        arrived, idle_since, must_be_full = 0, clock, not has_lost
        for index, (stamp, end, slices) in enumerate(packets):
            size = len(slices) * slice_size
            assert clock <= stamp and end - stamp == duration(airtime, size)
            could_grow = size < 1024 and slices.stop in owed
            if rhythm is None:
                assert slices and stamp == clock and not (must_be_full and could_grow)
            elif slices:
                margin = margin_of(rhythm, slice_time)
                assert not meets(rhythm, stamp - margin, end + margin)
                assert stamp == first_room(rhythm, idle_since, slice_time)
                grown_end = stamp + duration(airtime, size + slice_size)
                assert not could_grow or meets(rhythm, stamp, grown_end + margin)
                idle_since = end
            clock = end

            if number > 45 or not (meets(blockage, stamp, end) or rng.random() < noise):
                arrived |= 1 << index
                owed.difference_update(slices)
            else:
                has_lost = True


def main():
    Path("map").write_bytes(CONTENTS)
    with serving():
        server, rng = client(), random.Random(1)
        airtimes = [32, 33, 1000, 1_000_000] * 15
        assert sum(download(server, rng, airtime, 1024) for airtime in airtimes) > 500
        channels = [(184, 128), (32_000, 128), (1001, 256), (1_000_000, 512)] * 15
        assert sum(download(server, rng, *channel) for channel in channels) > 500


main()
