#!/usr/bin/env python3
# Runs copies of the built server on one database, to try the largest dictionaries, bulky bodies
# and real races. It needs the program's path in PROGRAM, free ports from PORT, and an empty
# database in DATABASE_URL.
import csv
import http.client
import io
import json
import os
import socket
import subprocess
import time
from concurrent.futures import ThreadPoolExecutor

PORTS = [int(os.environ["PORT"]) + n for n in range(3)]
CRAMPED_PORT = PORTS[2]  # Its server has little memory, so a few MB show what 50 would do.
TOKEN = "the-test-token-of-ann"
MAX_SUB_ENTRIES = 20_000


def start(port):
    settings = {"PORT": str(port), "ENGINEER_TOKENS": f"ann:{TOKEN}"}
    if port == CRAMPED_PORT:
        settings["STET_MEMORY"] = "128M"
    return subprocess.Popen([os.environ["PROGRAM"]], env={**os.environ, **settings})


def wait_until_listening(server, port):
    while server.poll() is None:
        try:
            return socket.create_connection(("127.0.0.1", port)).close()
        except ConnectionRefusedError:
            time.sleep(0.05)
    raise AssertionError("the server didn't start")


def call(status, method, path, body=None, port=PORTS[0]):
    """Returns the reply's body, which has to come with this status. Bytes are sent as they are."""
    headers = {"Content-Type": "application/json", "Authorization": f"Bearer {TOKEN}"}
    sent = json.dumps(body, ensure_ascii=False).encode() if isinstance(body, dict) else body
    began = time.monotonic()
    connection = http.client.HTTPConnection("127.0.0.1", port, timeout=120)
    connection.request(method, path, sent, headers)
    reply = connection.getresponse()
    text = reply.read().decode("utf-8-sig")
    connection.close()
    if time.monotonic() - began > 0.2:
        print(f"{method} {path}: {time.monotonic() - began:.1f} s", flush=True)
    assert reply.status == status, (method, path, reply.status, text[:300])
    return text


def sub_entry(sub_index, kind, value, name="Step"):
    return {"sub_index": sub_index, "name": name, "type": kind, "value": value}


def entry(index, sub_entries, name="Steps"):
    return {"index": index, "name": name, "rights": "read_write", "sub_entries": sub_entries}


def import_device(name, entries):
    reply = call(201, "POST", "/devices", {"name": name, "entries": entries})
    return f"/devices/{json.loads(reply)['id']}"


def try_full_dictionary(width):
    """Fills a dictionary with the longest names and strings, `width` to an entry, and rewrites it."""
    # JSON takes six bytes for each of these characters, so nothing is larger to send or to store.
    name, first, second = "\x01" * 100, "\x02" * 255, "\x03" * 255
    indexes, sub_indexes = range(MAX_SUB_ENTRIES // (width + 1)), range(1, width + 1)
    strings = [sub_entry(at, "string", first, name) for at in sub_indexes]
    device = import_device(f"{width} wide", [entry(index, strings, name) for index in indexes])

    writes = [{"index": i, "sub_index": at, "value": second} for i in indexes for at in sub_indexes]
    call(404, "POST", f"{device}/writes", {"writes": writes + [{"index": 0xFFFF, "sub_index": 1, "value": 0}]})
    assert json.dumps(second) not in call(200, "GET", f"{device}/entries/0")
    call(204, "POST", f"{device}/writes", {"writes": writes})
    call(409, "POST", f"{device}/entries/0", sub_entry(255, "uint8", 0))

    if width > 0:
        call(204, "DELETE", f"{device}/entries/0/1")
        call(204, "POST", f"{device}/entries/0", sub_entry(1, "string", first, name))
        call(204, "PUT", f"{device}/entries/0/1", {"value": second})

    rows = list(csv.DictReader(io.StringIO(call(200, "GET", f"{device}/sheet.csv"))))
    assert [row["Value"] for row in rows] == ([str(width)] + [second] * width) * len(indexes)
    assert len(rows) == MAX_SUB_ENTRIES


def try_long_list_as_value():
    device = import_device("Listed", [entry(1, [sub_entry(1, "uint8", 0)])])
    long_list = b"[" + b"0," * 24_000_000 + b"0]"
    body = b'{"writes": [{"index": 1, "sub_index": 1, "value": %b}]}' % long_list
    call(400, "POST", f"{device}/writes", body)


def with_each_part_replaced(part):
    """Yields a copy of this JSON for each value in it, with "HOLE" in that value's place."""
    yield "HOLE"
    if isinstance(part, dict):
        for name, member in part.items():
            yield from ({**part, name: holed} for holed in with_each_part_replaced(member))
    elif isinstance(part, list):
        yield from ([holed] for holed in with_each_part_replaced(part[0]))


def try_bulk_everywhere():
    """A bulky thing of the wrong kind is refused as malformed, wherever it is in a large body."""
    device = import_device("Bulky", [entry(1, [sub_entry(1, "uint8", 0)])])
    bodies = {
        "/devices": {"name": "Refused", "entries": [entry(1, [sub_entry(1, "uint8", 0)])]},
        f"{device}/writes": {"writes": [{"index": 1, "sub_index": 1, "value": 0}]},
    }
    bulks = [
        "[" + "0," * 2_000_000 + "0]",
        "[" + "{}," * 1_300_000 + "{}]",
        "[" * 2_000_000 + "]" * 2_000_000,
        "{" + ",".join(f'"{n}":0' for n in range(400_000)) + "}",
        "9" * 4_000_000,
    ]
    for path, body in bodies.items():
        for holed in with_each_part_replaced(body):
            for bulk in bulks:
                call(400, "POST", path, json.dumps(holed).replace('"HOLE"', bulk).encode(), CRAMPED_PORT)


def race_two_servers():
    """Each batch writes one number to two entries, so a sheet that has two numbers saw part of one."""
    device = import_device("Raced", [entry(index, [sub_entry(1, "uint8", 0)]) for index in (1, 2)])

    def work(n):
        port = PORTS[n % 2]
        writes = [{"index": index, "sub_index": 1, "value": n} for index in (1, 2)]
        call(204, "POST", f"{device}/writes", {"writes": writes}, port)
        call(204, "POST", f"{device}/entries/1", sub_entry(n, "uint8", n), port)
        rows = list(csv.DictReader(io.StringIO(call(200, "GET", f"{device}/sheet.csv", port=port))))
        assert len({row["Value"] for row in rows if row["Sub-index"] == "1"}) == 1
        assert int(rows[0]["Value"]) == sum(row["Index"] == "0x0001" for row in rows) - 1

    with ThreadPoolExecutor(8) as pool:
        list(pool.map(work, range(2, 256)))
    assert json.loads(call(200, "GET", f"{device}/entries/1/0"))["value"] == 255


servers = [start(port) for port in PORTS]
try:
    for server, port in zip(servers, PORTS):
        wait_until_listening(server, port)
    race_two_servers()
    try_bulk_everywhere()
    try_long_list_as_value()
    for width in (0, 1, 249):
        try_full_dictionary(width)
finally:
    for server in servers:
        server.kill()
        server.wait()
