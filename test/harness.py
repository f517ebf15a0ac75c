# Starts and calls the built server, for the scripts here and in slow/. It needs the program's path
# in PROGRAM, free ports from PORT, and an empty database in DATABASE_URL.
import csv
import http.client
import io
import json
import os
import socket
import subprocess
import time
from contextlib import contextmanager

PORTS = [int(os.environ["PORT"]), int(os.environ["PORT"]) + 1]
TOKEN = "the-test-token-of-ann"


@contextmanager
def two_servers(**settings_of_second):
    """Runs a server at each of PORTS, on one database."""
    servers = [start(PORTS[0], {}), start(PORTS[1], settings_of_second)]
    try:
        for server, port in zip(servers, PORTS):
            wait_until_listening(server, port)
        yield
    finally:
        for server in servers:
            server.kill()
            server.wait()


def start(port, more_settings):
    settings = {"PORT": str(port), "ENGINEER_TOKENS": f"ann:{TOKEN}", **more_settings}
    return subprocess.Popen([os.environ["PROGRAM"]], env={**os.environ, **settings})


def wait_until_listening(server, port):
    while server.poll() is None:
        try:
            return socket.create_connection(("127.0.0.1", port)).close()
        except ConnectionRefusedError:
            time.sleep(0.05)
    raise AssertionError("the server didn't start")


def send(method, path, body=None, port=PORTS[0], key=None):
    """Returns the reply's status and body. Bytes are sent as they are."""
    headers = {"Content-Type": "application/json", "Authorization": f"Bearer {TOKEN}"}
    if key:
        headers["Idempotency-Key"] = key
    sent = json.dumps(body, ensure_ascii=False).encode() if isinstance(body, dict) else body
    connection = http.client.HTTPConnection("127.0.0.1", port, timeout=120)
    connection.request(method, path, sent, headers)
    reply = connection.getresponse()
    text = reply.read().decode("utf-8-sig")
    connection.close()
    return reply.status, text


def call(status, method, path, body=None, port=PORTS[0], key=None):
    """Returns the reply's body, which has to come with this status."""
    began = time.monotonic()
    got, text = send(method, path, body, port, key)
    if time.monotonic() - began > 0.2:
        print(f"{method} {path}: {time.monotonic() - began:.1f} s", flush=True)
    assert got == status, (method, path, got, text[:300])
    return text


def get(path, port=PORTS[0]):
    return json.loads(call(200, "GET", path, port=port))


def sheet_rows(path, port=PORTS[0]):
    """Returns each row below the headings, as a dict by heading."""
    return list(csv.DictReader(io.StringIO(call(200, "GET", path, port=port))))


def sheet_values(device):
    """Returns the review sheet's values, other than each sub-entry zero."""
    return [row["Value"] for row in sheet_rows(f"{device}/sheet.csv") if row["Sub-index"] != "0"]


def push(device, writes, port=PORTS[0]):
    call(204, "POST", f"{device}/writes", {"writes": writes}, port)


def save_baseline(device, name, port=PORTS[0]):
    """Returns the baseline's path."""
    reply = call(201, "POST", f"{device}/baselines", {"name": name}, port)
    return f"{device}/baselines/{json.loads(reply)['id']}"


def copy(source, spare, port=PORTS[0], key=None):
    body = {"from": int(source.removeprefix("/devices/"))}
    return json.loads(call(200, "POST", f"{spare}/copy", body, port, key))
