#!/usr/bin/env python3
"""Holds back a receiver's first report while a stranger asks for the same file 100,000 times."""
import os
import select
import signal
import socket
import struct
import subprocess
import zlib

CONTENTS = os.urandom(200_000)
PROGRAM, PORT = os.environ["PROGRAM"], int(os.environ["PORT"])


def bound(host):
    end = socket.socket(type=socket.SOCK_DGRAM)
    end.bind((host, 0))
    end.settimeout(30)
    return end


def client(host):
    end = bound(host)
    end.connect(("127.0.0.1", PORT))
    return end


def kind(datagram):
    return datagram[18:19]


def flood(stranger, request):
    """Sends few enough at a time that the network loses none."""
    for _ in range(2000):
        for _ in range(50):
            contents = b"RB" + os.urandom(8) + request[10:-4]
            stranger.send(contents + struct.pack("<I", zlib.crc32(contents)))
        for _ in range(50):
            offer = stranger.recv(2000)
            assert kind(offer) == b"O" and len(offer) <= len(request)


def fetch_despite_flood(relay, receiver):
    pilot = client("127.0.0.1")
    request, address = relay.recvfrom(2000)
    pilot.send(request)
    relay.sendto(pilot.recv(2000), address)
    while (first_report := relay.recv(2000)) == request:
        pass

    receiver.send_signal(signal.SIGSTOP)  # Or it might give up, on a slow machine.
    flood(client("127.0.0.2"), request)
    strangers = [client("127.0.0.1"), client("127.0.0.2")]
    for stranger in strangers:
        stranger.send(first_report)
        assert stranger.recv(2000)[18:-4] == b"X\x05"

    pilot.send(first_report)
    receiver.send_signal(signal.SIGCONT)
    while receiver.poll() is None:
        ready, _, _ = select.select([pilot, relay, *strangers], [], [], 0.1)
        for end in ready:
            assert end not in strangers
            if end is pilot:
                relay.sendto(pilot.recv(2000), address)
            else:
                pilot.send(relay.recv(2000))

    assert receiver.returncode == 0


def main():
    with open("map", "wb") as file:
        file.write(CONTENTS)

    relay = bound("127.0.0.1")
    serve = [PROGRAM, "serve", "--listen", f"127.0.0.1:{PORT}", "--root", "."]
    via = f"127.0.0.1:{relay.getsockname()[1]}"
    fetch = [PROGRAM, "fetch", "map", "--from", via, "--out", "copy"]
    with subprocess.Popen(serve, stdout=subprocess.PIPE) as server:
        server.stdout.readline()
        with subprocess.Popen(fetch) as receiver:
            try:
                fetch_despite_flood(relay, receiver)
            finally:
                receiver.kill()
                server.terminate()

    with open("copy", "rb") as file:
        assert file.read() == CONTENTS


main()
