#!/usr/bin/env python3
# Runs two copies of the built server on one database, to try the largest dictionaries and real
# races.
import csv
import io
import json
from concurrent.futures import ThreadPoolExecutor

from harness import PORTS, call, entry, import_device, sub_entry, two_servers

MAX_SUB_ENTRIES = 20_000


def try_full_dictionary(width):
    """Fills a dictionary with the longest names and strings, `width` to an entry, and rewrites it."""
    # JSON takes six bytes for each of these characters, so nothing is larger to send or to store.
    name, first, second = "\x01" * 100, "\x02" * 255, "\x03" * 255
    indexes, sub_indexes = range(MAX_SUB_ENTRIES // (width + 1)), range(1, width + 1)
    strings = [sub_entry(at, "string", first, name) for at in sub_indexes]
    device = import_device(f"{width} wide", [entry(index, strings, name) for index in indexes])

    writes = [{"index": i, "sub_index": at, "value": second} for i in indexes for at in sub_indexes]
    call(404, "POST", f"{device}/writes", {"writes": writes + [{"index": 0xFFFF, "sub_index": 1, "value": 0}]})
    assert json.dumps(second) not in call(200, "GET", f"{device}/entries/0")
    call(204, "POST", f"{device}/writes", {"writes": writes})
    call(409, "POST", f"{device}/entries/0", sub_entry(255, "uint8", 0))

    if width > 0:
        call(204, "DELETE", f"{device}/entries/0/1")
        call(204, "POST", f"{device}/entries/0", sub_entry(1, "string", first, name))
        call(204, "PUT", f"{device}/entries/0/1", {"value": second})

    rows = list(csv.DictReader(io.StringIO(call(200, "GET", f"{device}/sheet.csv"))))
    assert [row["Value"] for row in rows] == ([str(width)] + [second] * width) * len(indexes)
    assert len(rows) == MAX_SUB_ENTRIES


def race_two_servers():
    """Each batch writes one number to two entries, so a sheet that has two numbers saw part of one."""
    device = import_device("Raced", [entry(index, [sub_entry(1, "uint8", 0)]) for index in (1, 2)])

    def work(n):
        port = PORTS[n % 2]
        writes = [{"index": index, "sub_index": 1, "value": n} for index in (1, 2)]
        call(204, "POST", f"{device}/writes", {"writes": writes}, port)
        call(204, "POST", f"{device}/entries/1", sub_entry(n, "uint8", n), port)
        rows = list(csv.DictReader(io.StringIO(call(200, "GET", f"{device}/sheet.csv", port=port))))
        assert len({row["Value"] for row in rows if row["Sub-index"] == "1"}) == 1
        assert int(rows[0]["Value"]) == sum(row["Index"] == "0x0001" for row in rows) - 1

    with ThreadPoolExecutor(8) as pool:
        list(pool.map(work, range(2, 256)))
    assert json.loads(call(200, "GET", f"{device}/entries/1/0"))["value"] == 255


with two_servers():
    race_two_servers()
    for width in (0, 1, 249):
        try_full_dictionary(width)
