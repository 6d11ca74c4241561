"""Offices on raw sockets, for the scripts that need replies which a real server wouldn't send."""
import contextlib
import json
import re
import ssl
from urllib.parse import parse_qsl, urlsplit

from harness import listen, url_of


def whole(body, status=b"200 OK", headers=b""):
    return b"HTTP/1.1 %s\r\n%scontent-length: %d\r\n\r\n%s" % (status, headers, len(body), body)


class Try:
    """A request whose head has been read, but not its body."""

    def __init__(self, head, connection, stream):
        self.connection, self.stream, self.is_hung_up = connection, stream, False
        url = urlsplit(head.split(" ")[1])
        self.digest, self.query = url.path.rsplit("/", 1)[1], dict(parse_qsl(url.query))
        self.length = int(re.search(r"(?i)content-length: (\d+)", head)[1])

    def read_body(self):
        self.stream.read(self.length)

    def answer(self, status=None):
        """The body of the office's reply. By default, a file is accepted at its last piece."""
        is_last = int(self.query["offset"]) + self.length == int(self.query["size"])
        status = status or ("accepted" if is_last else "stored")
        return json.dumps({"picture": self.digest, "status": status}).encode()

    def reply(self, data):
        self.connection.sendall(data)

    def hang_up(self, last_words=b""):
        self.reply(last_words)
        self.is_hung_up = True


class RawOffice:
    """Gives each Try to `respond`. By https, it uses cert.pem and key.pem."""

    def __init__(self, respond, scheme="http"):
        self.respond, self.scheme = respond, scheme
        self.port = listen(self.serve)
        self.url = url_of(self.port, scheme)

    def serve(self, connection):
        with contextlib.suppress(OSError):  # Broken connections are expected.
            if self.scheme == "https":
                context = ssl.SSLContext(ssl.PROTOCOL_TLS_SERVER)
                context.load_cert_chain("cert.pem", "key.pem")
                connection = context.wrap_socket(connection, server_side=True)
            with connection, connection.makefile("rb") as stream:
                while head := b" ".join(iter(lambda: stream.readline().rstrip(), b"")):
                    request = Try(head.decode(), connection, stream)
                    self.respond(request)
                    if request.is_hung_up:
                        return


class TroubledOffice(RawOffice):
    """Takes every piece, unless there's trouble for that try. `trouble` is given its query and the
    claims of the tries so far, including that one. It returns None for an answer, or a status,
    "drop", "garble" or "stall"."""

    def __init__(self, trouble):
        self.trouble, self.tries = trouble, []
        super().__init__(self.take)

    def take(self, request):
        request.read_body()
        self.tries.append(request.query["claim"])
        fate = self.trouble(request.query, self.tries)
        if fate == "stall":
            request.stream.read()
        if isinstance(fate, str):
            request.hang_up(b"HTTP/1.1 502 Bad Gateway\r\ncont" if fate == "garble" else b"")
        else:
            request.reply(whole(request.answer(), b"%d Trouble" % fate if fate else b"200 OK"))
