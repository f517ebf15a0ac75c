#!/usr/bin/env python3
# Runs two copies of the built server on one database, to try baselines of the largest dictionaries,
# and in real races.
import csv
import io
import json
from concurrent.futures import ThreadPoolExecutor
from datetime import datetime

from harness import PORTS, call, entry, import_device, sub_entry, two_servers

MAX_SUB_ENTRIES = 20_000


def get(path, port=PORTS[0]):
    return json.loads(call(200, "GET", path, port=port))


def as_imported(device):
    return f"{device}/baselines/{get(f'{device}/baselines')['items'][0]['id']}"


def save(device, name, port=PORTS[0]):
    reply = call(201, "POST", f"{device}/baselines", {"name": name}, port)
    return f"{device}/baselines/{json.loads(reply)['id']}"


def try_restore_at_the_limit():
    """Only the restored dictionary's size counts, and a write-only entry keeps what it has gained."""
    zeros = [sub_entry(at, "uint8", 0) for at in range(1, 200)]
    entries = [entry(index, zeros) for index in range(1, 100)] + [entry(100, zeros, rights="write_only")]
    device = import_device("Full", entries)
    restore = f"{as_imported(device)}/restore"
    call(204, "DELETE", f"{device}/entries/1/1")
    call(204, "POST", f"{device}/entries/2", sub_entry(200, "uint8", 0))
    call(204, "POST", restore)

    call(204, "DELETE", f"{device}/entries/1/1")
    call(204, "PUT", f"{device}/entries/2/1", {"value": 7})
    call(204, "POST", f"{device}/entries/100", sub_entry(200, "uint8", 0))
    assert json.loads(call(409, "POST", restore)) == {
        "error": "the dictionary would have too many sub-entries",
        "code": "dictionary_full",
    }
    assert get(f"{device}/entries/2/1")["value"] == 7 and get(f"{device}/entries/1/0")["value"] == 198

    call(204, "DELETE", f"{device}/entries/100/200")
    call(204, "POST", restore)
    assert get(f"{device}/entries/2/1")["value"] == 0 and get(f"{device}/entries/1/0")["value"] == 199


def try_full_dictionary(width):
    """Fills a dictionary with the longest names and strings, `width` to an entry, and changes them all."""
    # JSON takes six bytes for each of these characters, so nothing is larger to send or to store.
    name, first, second = "\x01" * 100, "\x02" * 255, "\x03" * 255
    indexes, sub_indexes = range(MAX_SUB_ENTRIES // (width + 1)), range(1, width + 1)
    strings = [sub_entry(at, "string", first, name) for at in sub_indexes]
    device = import_device(f"{width} wide", [entry(index, strings, name) for index in indexes])
    writes = [{"index": i, "sub_index": at, "value": second} for i in indexes for at in sub_indexes]
    call(204, "POST", f"{device}/writes", {"writes": writes})
    imported, rewritten = as_imported(device), save(device, "Rewritten")

    rows = csv.DictReader(io.StringIO(call(200, "GET", f"{imported}/differences.csv")))
    assert [(row["Value before"], row["Value now"]) for row in rows] == [(first, second)] * len(writes)

    call(204, "POST", f"{imported}/restore")
    assert get(f"{imported}/differences") == {"differences": [], "not_compared": []}
    found = get(f"{rewritten}/differences")["differences"]
    assert [(it["index"], it["sub_index"], it["before"]["value"], it["now"]["value"]) for it in found] == [
        (write["index"], write["sub_index"], second, first) for write in writes
    ]


def import_pair(name):
    return import_device(name, [entry(index, [sub_entry(1, "uint16", 0)]) for index in (1, 2)])


def set_both(device, n, port=PORTS[0]):
    writes = [{"index": index, "sub_index": 1, "value": n} for index in (1, 2)]
    call(204, "POST", f"{device}/writes", {"writes": writes}, port)


def compare_pair(baseline, port=PORTS[0]):
    """Returns the pair's number before and now, if those differ. Two numbers would be part of a batch."""
    found = get(f"{baseline}/differences", port)["differences"]
    pairs = [(it["before"]["value"], it["now"]["value"]) for it in found]
    assert pairs == pairs[:1] * 2, pairs
    return pairs[0] if pairs else None


def race_restores():
    device = import_pair("Restored")

    def work(n):
        port = PORTS[n % 2]
        set_both(device, n, port)
        baseline = save(device, f"Try {n}", port)
        compare_pair(baseline, port)
        call(204, "POST", f"{baseline}/restore", port=port)
        return baseline

    with ThreadPoolExecutor(8) as pool:
        baselines = list(pool.map(work, range(1, 100)))
    set_both(device, 100)
    assert all(compare_pair(baseline) for baseline in baselines)


def race_saves():
    """The pair only counts up, so a baseline that's listed later can't have a lower number."""
    device = import_pair("Counted")
    with ThreadPoolExecutor(8) as pool:
        counting = pool.submit(lambda: [set_both(device, n) for n in range(1, 100)])
        list(pool.map(lambda n: save(device, f"Try {n}", PORTS[n % 2]), range(1, 100)))
        counting.result()

    set_both(device, 100)
    listed = get(f"{device}/baselines")["items"]
    numbers = [compare_pair(f"{device}/baselines/{it['id']}")[0] for it in listed]
    times = [datetime.fromisoformat(it["saved_at"].replace("Z", "+00:00")) for it in listed]
    assert len(listed) == 100 and numbers == sorted(numbers) and times == sorted(times)


with two_servers():
    race_restores()
    race_saves()
    try_restore_at_the_limit()
    for width in (0, 1, 249):
        try_full_dictionary(width)
