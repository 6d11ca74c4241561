"""An office for the scripts that takes every piece, unless its link has trouble for that try."""
import json
import threading
from http.server import BaseHTTPRequestHandler, ThreadingHTTPServer
from urllib.parse import parse_qsl, urlsplit


class TroubledOffice:
    """`trouble` is given a try's query and the claims of the tries so far, including that one. It
    returns None for an answer, or a status, "drop", "garble" or "stall"."""

    def __init__(self, trouble):
        self.tries = tries = []

        class Handler(BaseHTTPRequestHandler):
            protocol_version = "HTTP/1.1"
            disable_nagle_algorithm = True

            def do_PUT(self):
                body = self.rfile.read(int(self.headers["content-length"]))
                url = urlsplit(self.path)
                query = dict(parse_qsl(url.query))
                tries.append(query["claim"])
                fate = trouble(query, tries)
                if fate == "stall":
                    self.rfile.read()
                if fate == "garble":
                    self.wfile.write(b"HTTP/1.1 502 Bad Gateway\r\ncont")
                if isinstance(fate, str):
                    self.close_connection = True
                    return
                is_last = int(query["offset"]) + len(body) == int(query["size"])
                status = "accepted" if is_last else "stored"
                reply = json.dumps({"picture": url.path.rsplit("/", 1)[1], "status": status})
                self.send_response(fate or 200)
                self.send_header("content-length", len(reply))
                self.end_headers()
                self.wfile.write(reply.encode())

            def log_message(self, *_):
                pass

        server = ThreadingHTTPServer(("127.0.0.1", 0), Handler)
        server.handle_error = lambda *_: None  # Broken connections are expected.
        threading.Thread(target=server.serve_forever, daemon=True).start()
        self.url = f"http://127.0.0.1:{server.server_port}"
