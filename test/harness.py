# Starts and calls the built server, for the scripts beside this. It needs the program's path in
# PROGRAM, free ports from PORT, and an empty database in DATABASE_URL.
import http.client
import json
import os
import socket
import subprocess
import time
from contextlib import contextmanager

PORTS = [int(os.environ["PORT"]), int(os.environ["PORT"]) + 1]
TOKEN = "the-test-token-of-ann"


@contextmanager
def two_servers(**settings_of_second):
    """Runs a server at each of PORTS, on one database."""
    servers = [start(PORTS[0], {}), start(PORTS[1], settings_of_second)]
    try:
        for server, port in zip(servers, PORTS):
            wait_until_listening(server, port)
        yield
    finally:
        for server in servers:
            server.kill()
            server.wait()


def start(port, more_settings):
    settings = {"PORT": str(port), "ENGINEER_TOKENS": f"ann:{TOKEN}", **more_settings}
    return subprocess.Popen([os.environ["PROGRAM"]], env={**os.environ, **settings})


def wait_until_listening(server, port):
    while server.poll() is None:
        try:
            return socket.create_connection(("127.0.0.1", port)).close()
        except ConnectionRefusedError:
            time.sleep(0.05)
    raise AssertionError("the server didn't start")


def send(method, path, body=None, port=PORTS[0], key=None):
    """Returns the reply's status and body. Bytes are sent as they are."""
    headers = {"Content-Type": "application/json", "Authorization": f"Bearer {TOKEN}"}
    if key:
        headers["Idempotency-Key"] = key
    sent = json.dumps(body, ensure_ascii=False).encode() if isinstance(body, dict) else body
    connection = http.client.HTTPConnection("127.0.0.1", port, timeout=120)
    connection.request(method, path, sent, headers)
    reply = connection.getresponse()
    text = reply.read().decode("utf-8-sig")
    connection.close()
    return reply.status, text


def call(status, method, path, body=None, port=PORTS[0], key=None):
    """Returns the reply's body, which has to come with this status."""
    began = time.monotonic()
    got, text = send(method, path, body, port, key)
    if time.monotonic() - began > 0.2:
        print(f"{method} {path}: {time.monotonic() - began:.1f} s", flush=True)
    assert got == status, (method, path, got, text[:300])
    return text


def sub_entry(sub_index, kind, value, name="Step"):
    return {"sub_index": sub_index, "name": name, "type": kind, "value": value}


def entry(index, sub_entries, name="Steps", rights="read_write"):
    return {"index": index, "name": name, "rights": rights, "sub_entries": sub_entries}


def import_device(name, entries):
    reply = call(201, "POST", "/devices", {"name": name, "entries": entries})
    return f"/devices/{json.loads(reply)['id']}"
