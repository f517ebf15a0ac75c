#!/usr/bin/env python3
# Queues single writes for a large device on the built server, and times requests for another. It
# takes about a minute and depends on the machine's speed, so README.md says how to run it by hand.
import time
from concurrent.futures import ThreadPoolExecutor

from devices import entry, import_device, import_pair, sub_entry
from harness import call, send, sheet_values, two_servers


def seconds(*request):
    began = time.monotonic()
    call(*request)
    return time.monotonic() - began


def try_writes_at_once(busy, mixer, count, value):
    """Returns the writes' statuses."""
    with ThreadPoolExecutor(count) as pool:
        writes = [pool.submit(send, "PUT", f"{busy}/entries/{1 + at}/1", {"value": value}) for at in range(count)]
        waits = []
        for _ in range(10):
            time.sleep(0.5)
            waits.append(seconds(204, "PUT", f"{mixer}/entries/1/1", {"value": 7}))
            waits.append(seconds(200, "GET", f"{mixer}/sheet.csv"))
        statuses = [write.result()[0] for write in writes]

    print(f"Of {count} writes, {statuses.count(204)} were saved. Mixer waited up to {max(waits):.2f} s.")
    assert max(waits) < 1 and set(statuses) <= {204, 503}
    assert [it == str(value) for it in sheet_values(busy)[:count]] == [status == 204 for status in statuses]
    return statuses


with two_servers():
    busy = import_device("Busy", [entry(index, [sub_entry(1, "uint16", 0)]) for index in range(1, 10_001)])
    mixer = import_pair("Mixer")
    assert try_writes_at_once(busy, mixer, 100, 1) == [204] * 100
    try_writes_at_once(busy, mixer, 400, 2)
