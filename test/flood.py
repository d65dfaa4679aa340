#!/usr/bin/env python3
"""Holds back a receiver's first report while a stranger asks for the same file 100,000 times."""
import os
import select
import signal
import subprocess
from pathlib import Path

from harness import Relay, client, fetch_command, fields_of, kind_of, seal, serving

CONTENTS = os.urandom(200_000)


def flood(stranger, request):
    """Sends few enough at a time that the network loses none."""
    for _ in range(2000):
        for _ in range(50):
            stranger.send(seal(os.urandom(8) + bytes(8), b"Q", fields_of(request)))
        for _ in range(50):
            offer = stranger.recv(2000)
            assert kind_of(offer) == b"O" and len(offer) <= len(request)


def fetch_despite_flood(relay, receiver):
    request = relay.from_receiver()
    relay.to_server(request)
    relay.to_receiver(relay.from_server())
    while (first_report := relay.from_receiver()) == request:
        pass

    receiver.send_signal(signal.SIGSTOP)  # Or it might give up, on a slow machine.
    flood(client("127.0.0.2"), request)
    strangers = [client("127.0.0.1"), client("127.0.0.2")]
    for stranger in strangers:
        stranger.send(first_report)
        assert stranger.recv(2000)[18:-4] == b"X\x05"

    relay.to_server(first_report)
    receiver.send_signal(signal.SIGCONT)
    relay.run_for(receiver)
    assert select.select(strangers, [], [], 0.1)[0] == [], "no stranger is sent anything more"
    assert receiver.returncode == 0


def main():
    Path("map").write_bytes(CONTENTS)
    relay = Relay()
    with serving(), subprocess.Popen(fetch_command("map", via=relay.address)) as receiver:
        try:
            fetch_despite_flood(relay, receiver)
        finally:
            receiver.kill()

    assert Path("copy").read_bytes() == CONTENTS


main()
