"""Stands between the program and an office, and counts the bytes and connections that cross."""
import contextlib
import socket
import threading

from harness import in_background, listen, url_of


class Relay:
    """Cuts the connection each time that it has carried `lasts` bytes."""

    def __init__(self, office_port, lasts=1 << 62, scheme="http"):
        self.office_port, self.lasts, self.carried = office_port, lasts, 0
        self.connections = 0
        self.lock = threading.Lock()
        self.url = url_of(listen(self.connect), scheme)

    def connect(self, near):
        with self.lock:
            self.connections += 1
        far = socket.create_connection(("127.0.0.1", self.office_port))
        for ends in [(near, far), (far, near)]:
            ends[0].setsockopt(socket.IPPROTO_TCP, socket.TCP_NODELAY, 1)
            in_background(self.relay, *ends)

    def relay(self, source, sink):
        with contextlib.suppress(OSError):
            while data := source.recv(1 << 17):
                with self.lock:
                    before, self.carried = self.carried, self.carried + len(data)
                    if before // self.lasts != self.carried // self.lasts:
                        break
                sink.sendall(data)
        with contextlib.suppress(OSError):
            sink.shutdown(socket.SHUT_RDWR)
