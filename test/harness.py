"""What the scripts share: starting the built program, writing its folder, and listening for it.

Importing this also lets a script import `storm` and `office` from demo/.
"""
import json
import os
import pathlib
import re
import socket
import subprocess
import sys
import tempfile
import threading

sys.path.insert(0, str(pathlib.Path(__file__).resolve().parent.parent / "demo"))

ROOM = 567_979  # What every satellite try has to leave for a long reply.


def start(*arguments, phone="", satellite="", settings=None, cwd=None):
    """`phone` and `satellite` are the links' URLs, and `settings` has any other variables."""
    return subprocess.Popen(
        [os.environ["PROGRAM"], *map(str, arguments)],
        env={**os.environ, "PHONE_URL": phone, "SATELLITE_URL": satellite, **(settings or {})},
        cwd=cwd,
        stdout=subprocess.PIPE,
        stderr=subprocess.PIPE,
        text=True,
    )


def finish(process):
    stdout, stderr = process.communicate()
    return subprocess.CompletedProcess(process.args, process.returncode, stdout, stderr)


def run(*arguments, **options):
    return finish(start(*arguments, **options))


def bytes_used(report):
    return int(re.search(r"bytes used: ([\d,]+)", report)[1].replace(",", ""))


def claim(claim_id, file, views=("roof",), urgent=False):
    """A claim with one picture, which shows these views. It needs the first."""
    photo = {"shows": views, "sizes": [{"file": str(file), "quality": 800}]}
    return {"id": claim_id, "urgent": urgent, "needs": {views[0]: 800}, "photos": [photo]}


def write_claims(folder, claims):
    pathlib.Path(folder, "claims.json").write_text(json.dumps({"claims": claims}))


def new_folder(files):
    """`files` has the bytes for each name."""
    folder = pathlib.Path(tempfile.mkdtemp(dir=".")).resolve()
    for name, contents in files.items():
        (folder / name).parent.mkdir(parents=True, exist_ok=True)
        (folder / name).write_bytes(contents)
    return folder


def one_picture_each(sizes, urgent=""):
    """A folder in which each claim has one picture of the given size, which is named after it."""
    files = {name: f"{name.lower()}.jpg" for name in sizes}
    folder = new_folder({files[name]: name.encode().ljust(size) for name, size in sizes.items()})
    write_claims(folder, [claim(name, files[name], urgent=name == urgent) for name in sizes])
    return folder


def in_background(work, *arguments):
    threading.Thread(target=work, args=arguments, daemon=True).start()


def listen(serve):
    """Gives each connection to `serve`, in a thread of its own. Returns the port."""
    listener = socket.create_server(("127.0.0.1", 0))

    def accept():
        while True:
            in_background(serve, listener.accept()[0])

    in_background(accept)
    return listener.getsockname()[1]


def url_of(port, scheme="http"):
    return f"{scheme}://127.0.0.1:{port}"
