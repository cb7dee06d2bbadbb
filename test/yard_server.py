"""What the scripts share, which is starting the built server and calling it as account 1."""
import contextlib
import json
import os
import subprocess
import time
import urllib.error
import urllib.request

TOKEN = "the-token-for-this-script"
PORT = int(os.environ["PORT"])
opener = urllib.request.build_opener(urllib.request.ProxyHandler({}))


def call(method, path, body=None, copy=0):
    """Returns the status and the JSON of the reply from one copy of the server."""
    request = urllib.request.Request(
        f"http://127.0.0.1:{PORT + copy}{path}",
        data=None if body is None else json.dumps(body).encode(),
        headers={"authorization": f"Bearer {TOKEN}", "content-type": "application/json"},
        method=method,
    )
    try:
        with opener.open(request, timeout=60) as reply:
            return reply.status, json.load(reply)
    except urllib.error.HTTPError as reply:
        return reply.code, json.load(reply)


def ok(method, path, body=None, copy=0):
    status, reply = call(method, path, body, copy)
    assert status in (200, 201), (method, path, status, reply)
    return reply


def wait_until_up(copy):
    for _ in range(600):
        try:
            return ok("GET", "/yard", copy=copy)
        except OSError:
            time.sleep(0.1)
    raise SystemExit("the server didn't start")


@contextlib.contextmanager
def serving(copies=1):
    """Runs so many copies of the server on one database, each on the next port."""
    servers = [
        subprocess.Popen(
            [os.environ["PROGRAM"]],
            env=os.environ | {"ADMIN_TOKEN": TOKEN, "PORT": str(PORT + copy)},
            stdout=subprocess.DEVNULL,
            stderr=open(f"server-{copy}.log", "w"),
        )
        for copy in range(copies)
    ]
    try:
        for copy in range(copies):
            wait_until_up(copy)
        yield
    finally:
        for server in servers:
            server.terminate()
            server.wait()
