#!/usr/bin/env python3
# Runs two copies of the built server on one database, to try the largest dictionaries and real
# races.
import json
from concurrent.futures import ThreadPoolExecutor

from devices import (
    FIRST_STRING, LONGEST_NAME, MAX_SUB_ENTRIES, SECOND_STRING, import_largest, import_pair, largest_indexes,
    set_both, sub_entry, writes_to_largest,
)
from harness import PORTS, call, get, push, sheet_rows, two_servers


def try_rewriting_largest(width):
    device = import_largest("Rewritten", width, FIRST_STRING)
    writes = writes_to_largest(width, SECOND_STRING)
    call(404, "POST", f"{device}/writes", {"writes": writes + [{"index": 0xFFFF, "sub_index": 1, "value": 0}]})
    assert json.dumps(SECOND_STRING) not in call(200, "GET", f"{device}/entries/0")
    push(device, writes)
    call(409, "POST", f"{device}/entries/0", sub_entry(255, "uint8", 0))

    if width > 0:
        call(204, "DELETE", f"{device}/entries/0/1")
        call(204, "POST", f"{device}/entries/0", sub_entry(1, "string", FIRST_STRING, LONGEST_NAME))
        call(204, "PUT", f"{device}/entries/0/1", {"value": SECOND_STRING})

    rows = sheet_rows(f"{device}/sheet.csv")
    assert [row["Value"] for row in rows] == ([str(width)] + [SECOND_STRING] * width) * len(largest_indexes(width))
    assert len(rows) == MAX_SUB_ENTRIES


def race_two_servers():
    """Each batch writes one number to two entries, so a sheet that has two numbers saw part of one."""
    device = import_pair("Raced")

    def work(n):
        port = PORTS[n % 2]
        set_both(device, n, port)
        call(204, "POST", f"{device}/entries/1", sub_entry(n, "uint8", n), port)
        rows = sheet_rows(f"{device}/sheet.csv", port)
        assert len({row["Value"] for row in rows if row["Sub-index"] == "1"}) == 1
        assert int(rows[0]["Value"]) == sum(row["Index"] == "0x0001" for row in rows) - 1

    with ThreadPoolExecutor(8) as pool:
        list(pool.map(work, range(2, 256)))
    assert get(f"{device}/entries/1/0")["value"] == 255


with two_servers():
    race_two_servers()
    for width in (0, 1, 249):
        try_rewriting_largest(width)
