"""Starts the built program, and calls it."""
import contextlib
import http.client
import json
import os
import subprocess
import time

TOKEN = "the-admin-token-for-scripts"
PORT = int(os.environ["PORT"])


def call(method, path, body=None, status=None, port=PORT):
    """Returns the reply's status and JSON. If `status` is given, the reply has to have it."""
    connection = http.client.HTTPConnection("127.0.0.1", port, timeout=90)
    with contextlib.closing(connection):
        headers = {"authorization": f"Bearer {TOKEN}", "content-type": "application/json"}
        connection.request(method, path, None if body is None else json.dumps(body), headers)
        reply = connection.getresponse()
        text = reply.read()

    assert status in (None, reply.status), (method, path, reply.status, text[:300])
    return reply.status, json.loads(text) if text.startswith((b"{", b"[")) else None


def put(path, body):
    call("PUT", path, body, 204)


def timed(method, path, body=None):
    began = time.monotonic()
    _, reply = call(method, path, body, 200)
    print(f"{method} {path.split('/', 3)[3]}: {time.monotonic() - began:.2f} s", flush=True)
    return reply


def add_game(abilities):
    game = "/games/" + call("POST", "/games", {"title": "Lighthouse"}, 201)[1]["id"]
    for name in abilities:
        put(f"{game}/abilities/{name}", {"description": "1 is a little"})
    return game


@contextlib.contextmanager
def running(port=PORT):
    settings = dict(os.environ, ADMIN_TOKEN=TOKEN, PORT=str(port))
    server = subprocess.Popen([os.environ["PROGRAM"]], env=settings)
    try:
        deadline = time.monotonic() + 60
        while not is_up(port):
            assert server.poll() is None and time.monotonic() < deadline, "it didn't start"
            time.sleep(0.1)
        yield server
    finally:
        server.terminate()
        server.wait(60)


def is_up(port):
    try:
        return call("GET", "/healthz", port=port)[0] == 200
    except ConnectionError:
        return False
