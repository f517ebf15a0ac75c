#!/usr/bin/env python3
# Runs two copies of the built server on one database, to copy the settings of the largest
# dictionaries, and in real races.
import csv
import io
import json
from concurrent.futures import ThreadPoolExecutor

from harness import PORTS, call, entry, import_device, sub_entry, two_servers

MAX_SUB_ENTRIES = 20_000


def copy(source, spare, port=PORTS[0], key=None):
    body = {"from": int(source.removeprefix("/devices/"))}
    return json.loads(call(200, "POST", f"{spare}/copy", body, port, key))


def values(device):
    rows = csv.DictReader(io.StringIO(call(200, "GET", f"{device}/sheet.csv")))
    return [row["Value"] for row in rows if row["Sub-index"] != "0"]


def all_skipped(entries, code):
    return {
        "copied": 0,
        "skipped": [
            {"index": it["index"], "sub_index": sub["sub_index"], "code": code}
            for it in entries
            for sub in it["sub_entries"]
        ],
    }


def try_full_of_bytes():
    def full_of(n):
        return [entry(index, [sub_entry(at, "uint8", n) for at in range(1, 200)]) for index in range(1, 101)]

    source, spare = import_device("Ones", full_of(1)), import_device("Zeros", full_of(0))
    assert copy(source, spare) == {"copied": 19_900, "skipped": []}
    assert values(spare) == ["1"] * 19_900

    empty = import_device("Empty", [])
    for port in PORTS:
        assert copy(source, empty, port, key="copy-to-the-empty-one") == all_skipped(full_of(1), "no_such_entry")


def try_longest_reply():
    """It has the most items, the longest addresses and the longest code, and is over 1 MiB."""
    zeros = [sub_entry(at, "uint8", 0) for at in range(1, 256)]
    entries = [entry(index, zeros) for index in range(65457, 65535)] + [entry(65535, zeros[-31:])]
    source = import_device("Longest", entries)
    spare = import_device("Bare", [entry(it["index"], []) for it in entries])
    expected = all_skipped(entries, "no_such_sub_entry")
    assert copy(source, spare, key="the-longest-reply") == expected

    # The retry gets the first reply, though a new copy wouldn't.
    call(204, "POST", f"{spare}/entries/65535", sub_entry(255, "uint8", 7))
    assert copy(source, spare, PORTS[1], key="the-longest-reply") == expected
    assert values(spare) == ["7"]


def try_full_dictionaries(width):
    """Fills two dictionaries with the longest names and strings, `width` to an entry."""
    # JSON takes six bytes for each of these characters, so nothing is larger to store.
    name, first, second = "\x01" * 100, "\x02" * 255, "\x03" * 255
    indexes = range(MAX_SUB_ENTRIES // (width + 1))

    def import_full(role, value):
        strings = [sub_entry(at, "string", value, name) for at in range(1, width + 1)]
        return import_device(f"{role}, {width} wide", [entry(index, strings, name) for index in indexes])

    source, spare = import_full("Source", first), import_full("Spare", second)
    assert copy(source, spare) == {"copied": len(indexes) * width, "skipped": []}
    assert values(spare) == [first] * len(indexes) * width


def try_full_of_secrets(width):
    """Every row of these is saved on each copy or batch, though no value changes."""
    name, secret = "\x01" * 100, "\x02" * 255
    indexes, sub_indexes = range(MAX_SUB_ENTRIES // (width + 1)), range(1, width + 1)
    strings = [sub_entry(at, "string", secret, name) for at in sub_indexes]
    entries = [entry(index, strings, name, "write_only") for index in indexes]
    source, spare = (import_device(f"{role}, {width} secrets wide", entries) for role in ("Source", "Spare"))
    writes = [{"index": i, "sub_index": at, "value": secret} for i in indexes for at in sub_indexes]
    call(204, "POST", f"{source}/writes", {"writes": writes})
    assert copy(source, spare) == {"copied": len(writes), "skipped": []}


def import_pair(name):
    return import_device(name, [entry(index, [sub_entry(1, "uint16", 0)]) for index in (1, 2)])


def set_both(device, n, port=PORTS[0]):
    writes = [{"index": index, "sub_index": 1, "value": n} for index in (1, 2)]
    call(204, "POST", f"{device}/writes", {"writes": writes}, port)


def race_batches():
    """The source only counts up, so the spare can't go back, however the copies overlap."""
    source, spare = import_pair("Counted"), import_pair("Follower")

    def follow(port):
        last = 0
        for _ in range(50):
            copy(source, spare, port)
            first, second = map(int, values(spare))
            assert last <= first == second, (last, first, second)
            last = first

    with ThreadPoolExecutor(5) as pool:
        counting = pool.submit(lambda: [set_both(source, n) for n in range(1, 300)])
        list(pool.map(follow, PORTS * 2))
        counting.result()


def race_opposite_copies():
    """Whichever goes first, the other copies its values back. Saves compete for the same locks."""
    left, right = import_pair("Left"), import_pair("Right")
    with ThreadPoolExecutor(4) as pool:
        for n in range(1, 50):
            set_both(left, n)
            set_both(right, 1000 + n)
            jobs = [pool.submit(copy, left, right, PORTS[0]), pool.submit(copy, right, left, PORTS[1])]
            jobs += [pool.submit(call, 201, "POST", f"{it}/baselines", {"name": f"Try {n}"}) for it in (left, right)]
            for job in jobs:
                job.result()
            assert values(left) == values(right)


with two_servers():
    race_batches()
    race_opposite_copies()
    try_full_of_bytes()
    try_longest_reply()
    for width in (0, 1, 249):
        try_full_dictionaries(width)
    for width in (1, 249):
        try_full_of_secrets(width)
