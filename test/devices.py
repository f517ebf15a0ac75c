# The devices that the scripts import. Each `import_` function returns its device's path.
import json

from harness import PORTS, call, push

MAX_SUB_ENTRIES = 20_000

# JSON takes six bytes for each of these characters, so nothing is larger to send or to store.
LONGEST_NAME, FIRST_STRING, SECOND_STRING = "\x01" * 100, "\x02" * 255, "\x03" * 255


def sub_entry(sub_index, kind, value, name="Step"):
    return {"sub_index": sub_index, "name": name, "type": kind, "value": value}


def entry(index, sub_entries, name="Steps", rights="read_write"):
    return {"index": index, "name": name, "rights": rights, "sub_entries": sub_entries}


def import_device(name, entries):
    reply = call(201, "POST", "/devices", {"name": name, "entries": entries})
    return f"/devices/{json.loads(reply)['id']}"


def import_pair(name):
    """It has one number at 1/1 and 2/1, so two numbers would show part of a change."""
    return import_device(name, [entry(index, [sub_entry(1, "uint16", 0)]) for index in (1, 2)])


def set_both(device, n, port=PORTS[0]):
    push(device, [{"index": index, "sub_index": 1, "value": n} for index in (1, 2)], port)


def largest_indexes(width):
    return range(MAX_SUB_ENTRIES // (width + 1))


def import_largest(name, width, value, rights="read_write"):
    """Fills a dictionary with the longest names and this string, `width` to an entry."""
    strings = [sub_entry(at, "string", value, LONGEST_NAME) for at in range(1, width + 1)]
    entries = [entry(index, strings, LONGEST_NAME, rights) for index in largest_indexes(width)]
    return import_device(f"{name}, {width} wide", entries)


def writes_to_largest(width, value):
    """Returns a write of this value to each of that dictionary's strings, in order."""
    sub_indexes = range(1, width + 1)
    return [{"index": i, "sub_index": at, "value": value} for i in largest_indexes(width) for at in sub_indexes]
