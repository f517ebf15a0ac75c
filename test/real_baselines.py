#!/usr/bin/env python3
# Runs two copies of the built server on one database, to try baselines of the largest dictionaries,
# and in real races.
import json
from concurrent.futures import ThreadPoolExecutor
from datetime import datetime

from devices import (
    FIRST_STRING, SECOND_STRING, entry, import_device, import_largest, import_pair, set_both, sub_entry,
    writes_to_largest,
)
from harness import PORTS, call, get, push, save_baseline, sheet_rows, two_servers


def as_imported(device):
    return f"{device}/baselines/{get(f'{device}/baselines')['items'][0]['id']}"


def try_restore_at_the_limit():
    """Only the restored dictionary's size counts, and a write-only entry keeps what it has gained."""
    zeros = [sub_entry(at, "uint8", 0) for at in range(1, 200)]
    entries = [entry(index, zeros) for index in range(1, 100)] + [entry(100, zeros, rights="write_only")]
    device = import_device("Full", entries)
    restore = f"{as_imported(device)}/restore"
    call(204, "DELETE", f"{device}/entries/1/1")
    call(204, "POST", f"{device}/entries/2", sub_entry(200, "uint8", 0))
    call(204, "POST", restore)

    call(204, "DELETE", f"{device}/entries/1/1")
    call(204, "PUT", f"{device}/entries/2/1", {"value": 7})
    call(204, "POST", f"{device}/entries/100", sub_entry(200, "uint8", 0))
    assert json.loads(call(409, "POST", restore)) == {
        "error": "the dictionary would have too many sub-entries",
        "code": "dictionary_full",
    }
    assert get(f"{device}/entries/2/1")["value"] == 7 and get(f"{device}/entries/1/0")["value"] == 198

    call(204, "DELETE", f"{device}/entries/100/200")
    call(204, "POST", restore)
    assert get(f"{device}/entries/2/1")["value"] == 0 and get(f"{device}/entries/1/0")["value"] == 199


def try_restoring_largest(width):
    """Every string differs from the baseline, so no comparison is longer."""
    device = import_largest("Restored", width, FIRST_STRING)
    writes = writes_to_largest(width, SECOND_STRING)
    push(device, writes)
    imported, rewritten = as_imported(device), save_baseline(device, "Rewritten")

    rows = sheet_rows(f"{imported}/differences.csv")
    assert [(row["Value before"], row["Value now"]) for row in rows] == [(FIRST_STRING, SECOND_STRING)] * len(writes)

    call(204, "POST", f"{imported}/restore")
    assert get(f"{imported}/differences") == {"differences": [], "not_compared": []}
    found = get(f"{rewritten}/differences")["differences"]
    assert [(it["index"], it["sub_index"], it["before"]["value"], it["now"]["value"]) for it in found] == [
        (write["index"], write["sub_index"], SECOND_STRING, FIRST_STRING) for write in writes
    ]


def compare_pair(baseline, port=PORTS[0]):
    """Returns the pair's number before and now, if those differ. Two numbers would be part of a batch."""
    found = get(f"{baseline}/differences", port)["differences"]
    pairs = [(it["before"]["value"], it["now"]["value"]) for it in found]
    assert pairs == pairs[:1] * 2, pairs
    return pairs[0] if pairs else None


def race_restores():
    device = import_pair("Restored")

    def work(n):
        port = PORTS[n % 2]
        set_both(device, n, port)
        baseline = save_baseline(device, f"Try {n}", port)
        compare_pair(baseline, port)
        call(204, "POST", f"{baseline}/restore", port=port)
        return baseline

    with ThreadPoolExecutor(8) as pool:
        baselines = list(pool.map(work, range(1, 100)))
    set_both(device, 100)
    assert all(compare_pair(baseline) for baseline in baselines)


def race_saves():
    """The pair only counts up, so a baseline that's listed later can't have a lower number."""
    device = import_pair("Counted")
    with ThreadPoolExecutor(8) as pool:
        counting = pool.submit(lambda: [set_both(device, n) for n in range(1, 100)])
        list(pool.map(lambda n: save_baseline(device, f"Try {n}", PORTS[n % 2]), range(1, 100)))
        counting.result()

    set_both(device, 100)
    listed = get(f"{device}/baselines")["items"]
    numbers = [compare_pair(f"{device}/baselines/{it['id']}")[0] for it in listed]
    times = [datetime.fromisoformat(it["saved_at"].replace("Z", "+00:00")) for it in listed]
    assert len(listed) == 100 and numbers == sorted(numbers) and times == sorted(times)


with two_servers():
    race_restores()
    race_saves()
    try_restore_at_the_limit()
    for width in (0, 1, 249):
        try_restoring_largest(width)
