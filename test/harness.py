"""What the Python scripts share. This has no #! line, so it isn't run as a script itself."""
import contextlib
import os
import select
import socket
import struct
import subprocess
import zlib

PROGRAM, PORT = os.environ["PROGRAM"], int(os.environ["PORT"])
ADDRESS = f"127.0.0.1:{PORT}"


@contextlib.contextmanager
def serving(root=".", log=None):
    """Runs the server for the length of a `with` block, which begins once it's listening."""
    command = [PROGRAM, "serve", "--listen", ADDRESS, "--root", root]
    with subprocess.Popen(command, stdout=subprocess.PIPE, stderr=log) as server:
        try:
            server.stdout.readline()
            yield
        finally:
            server.terminate()


def fetch_command(name, *options, via=ADDRESS, out="copy"):
    return [PROGRAM, "fetch", name, "--from", via, "--out", out, *options]


def bound(host="127.0.0.1", port=0):
    end = socket.socket(type=socket.SOCK_DGRAM)
    end.bind((host, port))
    end.settimeout(30)
    return end


def client(host="127.0.0.1"):
    """Returns a socket that speaks to the server from this host."""
    end = bound(host)
    end.connect(("127.0.0.1", PORT))
    return end


def seal(token, kind, fields):
    contents = b"RB" + token + kind + fields
    return contents + struct.pack("<I", zlib.crc32(contents))


def token_of(datagram):
    return datagram[2:18]


def kind_of(datagram):
    return datagram[18:19]


def fields_of(datagram):
    return datagram[19:-4]


class Relay:
    """Stands between the server and a receiver that fetches from `address`."""

    def __init__(self):
        self.near, self.far = bound(), client()
        self.address = f"127.0.0.1:{self.near.getsockname()[1]}"
        self.receiver_address = None

    def from_receiver(self):
        datagram, self.receiver_address = self.near.recvfrom(2000)
        return datagram

    def to_receiver(self, datagram):
        self.near.sendto(datagram, self.receiver_address)

    def from_server(self):
        return self.far.recv(2000)

    def to_server(self, datagram):
        self.far.send(datagram)

    def run_for(self, receiver, on_reply=lambda datagram: None):
        """Carries datagrams until that process ends. `on_reply` sees each of the server's first."""
        while receiver.poll() is None:
            for end in select.select([self.near, self.far], [], [], 0.1)[0]:
                if end is self.near:
                    self.to_server(self.from_receiver())
                else:
                    reply = self.from_server()
                    on_reply(reply)
                    self.to_receiver(reply)
