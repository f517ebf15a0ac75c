#!/usr/bin/env python3
# Runs two copies of the built server on one database, to copy the settings of the largest
# dictionaries, and in real races.
from concurrent.futures import ThreadPoolExecutor

from devices import (
    FIRST_STRING, SECOND_STRING, entry, import_device, import_largest, import_pair, largest_indexes, set_both,
    sub_entry, writes_to_largest,
)
from harness import PORTS, call, copy, push, save_baseline, sheet_values, two_servers


def all_skipped(entries, code):
    return {
        "copied": 0,
        "skipped": [
            {"index": it["index"], "sub_index": sub["sub_index"], "code": code}
            for it in entries
            for sub in it["sub_entries"]
        ],
    }


def try_copying_most_bytes():
    def full_of(n):
        return [entry(index, [sub_entry(at, "uint8", n) for at in range(1, 200)]) for index in range(1, 101)]

    source, spare = import_device("Ones", full_of(1)), import_device("Zeros", full_of(0))
    assert copy(source, spare) == {"copied": 19_900, "skipped": []}
    assert sheet_values(spare) == ["1"] * 19_900

    empty = import_device("Empty", [])
    for port in PORTS:
        assert copy(source, empty, port, key="copy-to-the-empty-one") == all_skipped(full_of(1), "no_such_entry")


def try_longest_reply():
    """It has the most items, the longest addresses and the longest code, and is over 1 MiB."""
    zeros = [sub_entry(at, "uint8", 0) for at in range(1, 256)]
    entries = [entry(index, zeros) for index in range(65457, 65535)] + [entry(65535, zeros[-31:])]
    source = import_device("Longest", entries)
    spare = import_device("Bare", [entry(it["index"], []) for it in entries])
    expected = all_skipped(entries, "no_such_sub_entry")
    assert copy(source, spare, key="the-longest-reply") == expected

    # The retry gets the first reply, though a new copy wouldn't.
    call(204, "POST", f"{spare}/entries/65535", sub_entry(255, "uint8", 7))
    assert copy(source, spare, PORTS[1], key="the-longest-reply") == expected
    assert sheet_values(spare) == ["7"]


def try_copying_largest(width):
    source, spare = import_largest("Source", width, FIRST_STRING), import_largest("Spare", width, SECOND_STRING)
    count = len(largest_indexes(width)) * width
    assert copy(source, spare) == {"copied": count, "skipped": []}
    assert sheet_values(spare) == [FIRST_STRING] * count


def try_copying_largest_secrets(width):
    """Every row of these is saved on each copy or batch, though no value changes."""
    source, spare = (import_largest(name, width, FIRST_STRING, "write_only") for name in ("Lock", "Spare lock"))
    writes = writes_to_largest(width, FIRST_STRING)
    push(source, writes)
    assert copy(source, spare) == {"copied": len(writes), "skipped": []}


def race_batches():
    """The source only counts up, so the spare can't go back, however the copies overlap."""
    source, spare = import_pair("Counted"), import_pair("Follower")

    def follow(port):
        last = 0
        for _ in range(50):
            copy(source, spare, port)
            first, second = map(int, sheet_values(spare))
            assert last <= first == second, (last, first, second)
            last = first

    with ThreadPoolExecutor(5) as pool:
        counting = pool.submit(lambda: [set_both(source, n) for n in range(1, 300)])
        list(pool.map(follow, PORTS * 2))
        counting.result()


def race_opposite_copies():
    """Whichever goes first, the other copies its values back. Saves compete for the same locks."""
    left, right = import_pair("Left"), import_pair("Right")
    with ThreadPoolExecutor(4) as pool:
        for n in range(1, 50):
            set_both(left, n)
            set_both(right, 1000 + n)
            jobs = [pool.submit(copy, left, right, PORTS[0]), pool.submit(copy, right, left, PORTS[1])]
            jobs += [pool.submit(save_baseline, it, f"Try {n}") for it in (left, right)]
            for job in jobs:
                job.result()
            assert sheet_values(left) == sheet_values(right)


with two_servers():
    race_batches()
    race_opposite_copies()
    try_copying_most_bytes()
    try_longest_reply()
    for width in (0, 1, 249):
        try_copying_largest(width)
    for width in (1, 249):
        try_copying_largest_secrets(width)
