"""A link to the office for the scripts, which counts the bytes and connections that cross it."""
import contextlib
import socket
import threading


class Link:
    """Relays to the office, and cuts the connection each time that it has carried `lasts` bytes."""

    def __init__(self, office_port, lasts=1 << 62, scheme="http"):
        self.office_port, self.lasts, self.carried = office_port, lasts, 0
        self.connections = 0
        self.lock = threading.Lock()
        self.listener = socket.create_server(("127.0.0.1", 0))
        self.url = f"{scheme}://127.0.0.1:{self.listener.getsockname()[1]}"
        threading.Thread(target=self.accept, daemon=True).start()

    def accept(self):
        while True:
            near, _ = self.listener.accept()
            self.connections += 1
            far = socket.create_connection(("127.0.0.1", self.office_port))
            for ends in [(near, far), (far, near)]:
                ends[0].setsockopt(socket.IPPROTO_TCP, socket.TCP_NODELAY, 1)
                threading.Thread(target=self.relay, args=ends, daemon=True).start()

    def relay(self, source, sink):
        with contextlib.suppress(OSError):
            while data := source.recv(1 << 17):
                with self.lock:
                    before, self.carried = self.carried, self.carried + len(data)
                    if before // self.lasts != self.carried // self.lasts:
                        break
                sink.sendall(data)
        with contextlib.suppress(OSError):
            sink.shutdown(socket.SHUT_RDWR)
