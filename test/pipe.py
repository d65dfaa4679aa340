#!/usr/bin/env python3
"""Fetches with `--out -` into real pipes, files, sockets and a terminal."""
import os
import pty
import select
import socket
import subprocess
import time
from pathlib import Path
from subprocess import PIPE

from harness import fetch_command, serving

MAP = os.urandom(4_000_000)
SAVED = b"saved 4000000 bytes: 3907 blocks and 0 probes sent in 3.907s, no rhythm\n"
SAVED_EMPTY = b"saved 0 bytes: 0 blocks and 0 probes sent in 0s, no rhythm\n"
CLOSED = b'rotor: "standard output": it\'s closed\n'
FULL = b'rotor: "standard output": the disk is full\n'
ENDLESS = "m --noise 99.999"


def start(arguments, stdout=PIPE):
    command = fetch_command(*arguments.split(), out="-")
    return subprocess.Popen(command, cwd="cockpit", stdout=stdout, stderr=PIPE)


def finish(receiver, timeout=60):
    """Returns the exit code, what's left of standard output, and standard error."""
    try:
        output, errors = receiver.communicate(timeout=timeout)
    finally:
        receiver.kill()
    assert os.listdir("cockpit") == []
    return receiver.returncode, output, errors


def check_terminal():
    screen, terminal = pty.openpty()
    code, _, errors = finish(start("m", terminal))
    assert code == 2 and b"--out" in errors
    assert select.select([screen], [], [], 0.1)[0] == []
    assert Path("server.log").read_bytes() == b""


def check_slow_reader():
    receiver = start("m")
    select.select([receiver.stdout], [], [], 60)
    time.sleep(3)
    assert b"sent m to" in Path("server.log").read_bytes(), "the server has been let go"
    assert select.select([receiver.stderr], [], [], 0)[0] == [], "nothing is called saved yet"
    assert finish(receiver) == (0, MAP, SAVED)


def check_pipe():
    assert finish(start("m")) == (0, MAP, SAVED)
    assert finish(start("empty")) == (0, b"", SAVED_EMPTY)
    assert finish(start("valley")) == (1, b"", b"rotor: there's no such file\n")
    assert finish(start("m --slice 128 --airtime 19ms --period 59.1ms --blockage 7ms")) == (
        0,
        MAP,
        b"at 2.7s: blocked for 7.5ms in every 59.077ms\n"
        b"saved 4000000 bytes: 31536 slices in 4922 packets and 2931 probes sent in 92.564839s, "
        b"blocked for 7.965ms in every 59.098ms\n",
    )


def check_file():
    for mode, expected in [("wb", MAP), ("ab", MAP + MAP)]:
        with open("copy", mode) as file:
            assert finish(start("m", file)) == (0, None, SAVED)
        assert Path("copy").read_bytes() == expected


def check_one_way_socket():
    """Some shells make their pipes like this."""
    reader, writer = socket.socketpair()
    reader.shutdown(socket.SHUT_WR)
    with writer:
        receiver = start("m", writer)
    assert reader.makefile("rb").read() == MAP
    assert finish(receiver) == (0, None, SAVED)


def check_full_disk():
    with open("/dev/full", "wb") as full:
        assert finish(start("m", full)) == (1, None, FULL)
        assert finish(start("empty", full)) == (0, None, SAVED_EMPTY)


def check_reader_that_goes():
    reader, writer = os.pipe()
    receiver = start("m", writer)
    assert os.read(reader, 10) == MAP[:10]
    os.close(reader)
    assert finish(receiver, timeout=5) == (1, None, CLOSED)

    assert finish(start(ENDLESS, writer), timeout=5) == (1, None, CLOSED)
    assert finish(start("empty", writer)) == (0, None, SAVED_EMPTY)

    reader, writer = os.pipe()
    receiver = start(ENDLESS, writer)
    time.sleep(0.5)
    os.close(reader)
    assert finish(receiver, timeout=5) == (1, None, CLOSED)


def check_signals():
    """One comes during the download, and one while the reader is stuck."""
    for arguments, wait in [(ENDLESS, 1), ("m", 60)]:
        reader, writer = os.pipe()
        receiver = start(arguments, writer)
        select.select([reader], [], [], wait)
        receiver.terminate()
        assert finish(receiver, timeout=5) == (1, None, b"rotor: the download was interrupted\n")


def main():
    os.mkdir("cockpit")
    os.mkdir("maps")
    Path("maps/m").write_bytes(MAP)
    Path("maps/empty").write_bytes(b"")
    with open("server.log", "wb") as log, serving("maps", log):
        # The first two read the server's log, so they need it to be empty.
        check_terminal()
        check_slow_reader()
        check_pipe()
        check_file()
        check_one_way_socket()
        check_full_disk()
        check_reader_that_goes()
        check_signals()


main()
