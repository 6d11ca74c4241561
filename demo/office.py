"""A stand-in for the office: python3 office.py FOLDER PORT...

It saves the pictures that it accepts in FOLDER. It rejects any whose name has "blurry" in it as
unusable, and the small size of any whose name has "fine-print" as too small. It stops after ten
minutes.
"""
import hashlib
import json
import pathlib
import sys
import threading
import time
from http.server import BaseHTTPRequestHandler, ThreadingHTTPServer
from urllib.parse import parse_qsl, urlsplit


class Office:
    def __init__(self, folder):
        self.folder = pathlib.Path(folder)
        self.folder.mkdir(exist_ok=True)
        self.lock = threading.Lock()
        self.pieces = {}  # by digest, and then by offset
        self.views = {}  # the accepted ones, by claim

    def receive(self, digest, query, body):
        with self.lock:
            pieces = self.pieces.setdefault(digest, {})
            pieces[int(query["offset"])] = body
            if sum(map(len, pieces.values())) < int(query["size"]):
                return "stored"
            whole = b"".join(pieces[offset] for offset in sorted(pieces))
            if hashlib.sha256(whole).hexdigest() != digest:
                pieces.clear()
                return "stored"
            if "blurry" in query["name"]:
                return "unusable"
            if "fine-print" in query["name"] and "small" in query["name"]:
                return "too_small"
            (self.folder / digest).write_bytes(whole)
            self.views.setdefault(query["claim"], set()).update(json.loads(query["views"]))
            return "accepted"

    def listen(self, port):
        """Serves in the background, and returns the port."""
        office = self

        class Handler(BaseHTTPRequestHandler):
            protocol_version = "HTTP/1.1"
            disable_nagle_algorithm = True

            def do_PUT(self):
                length = int(self.headers["content-length"])
                body = self.rfile.read(length)
                if len(body) < length:
                    return
                url = urlsplit(self.path)
                digest = url.path.rsplit("/", 1)[1]
                status = office.receive(digest, dict(parse_qsl(url.query)), body)
                reply = json.dumps({"picture": digest, "status": status}).encode()
                self.send_response(200)
                self.send_header("content-length", len(reply))
                self.end_headers()
                self.wfile.write(reply)

            def log_message(self, *_):
                pass

        server = ThreadingHTTPServer(("127.0.0.1", port), Handler)
        server.handle_error = lambda *_: None  # Broken connections are expected.
        threading.Thread(target=server.serve_forever, daemon=True).start()
        return server.server_port


if __name__ == "__main__":
    office = Office(sys.argv[1])
    for port in sys.argv[2:]:
        office.listen(int(port))
    time.sleep(600)
