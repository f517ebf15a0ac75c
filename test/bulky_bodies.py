#!/usr/bin/env python3
# Sends the built server large bodies that are malformed. Each has to get 400, and not run it out of
# memory or time.
import json

from devices import entry, import_device, sub_entry
from harness import PORTS, call, two_servers

CRAMPED_PORT = PORTS[1]  # Its server has little memory, so a few MB show what 50 would do.


def try_long_list_as_value():
    device = import_device("Listed", [entry(1, [sub_entry(1, "uint8", 0)])])
    long_list = b"[" + b"0," * 24_000_000 + b"0]"
    body = b'{"writes": [{"index": 1, "sub_index": 1, "value": %b}]}' % long_list
    call(400, "POST", f"{device}/writes", body)


def with_each_part_replaced(part):
    """Yields a copy of this JSON for each value in it, with "HOLE" in that value's place."""
    yield "HOLE"
    if isinstance(part, dict):
        for name, member in part.items():
            yield from ({**part, name: holed} for holed in with_each_part_replaced(member))
    elif isinstance(part, list):
        yield from ([holed] for holed in with_each_part_replaced(part[0]))


def try_bulk_everywhere():
    """A bulky thing of the wrong kind is refused as malformed, wherever it is in a large body."""
    device = import_device("Bulky", [entry(1, [sub_entry(1, "uint8", 0)])])
    bodies = {
        "/devices": {"name": "Refused", "entries": [entry(1, [sub_entry(1, "uint8", 0)])]},
        f"{device}/writes": {"writes": [{"index": 1, "sub_index": 1, "value": 0}]},
    }
    bulks = [
        "[" + "0," * 2_000_000 + "0]",
        "[" + "{}," * 1_300_000 + "{}]",
        "[" * 2_000_000 + "]" * 2_000_000,
        "{" + ",".join(f'"{n}":0' for n in range(400_000)) + "}",
        "9" * 4_000_000,
    ]
    for path, body in bodies.items():
        for holed in with_each_part_replaced(body):
            for bulk in bulks:
                call(400, "POST", path, json.dumps(holed).replace('"HOLE"', bulk).encode(), CRAMPED_PORT)


with two_servers(STET_MEMORY="128M"):
    try_bulk_everywhere()
    try_long_list_as_value()
