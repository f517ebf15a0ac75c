# Device Parameter Dictionary

An HTTP service that keeps field devices' parameter dictionaries in Postgres. A device has entries at 16-bit indexes. Each entry has rights and typed sub-entries, and its sub-entry zero counts the others. Engineers import, edit and review a dictionary, and commissioning tools read it.

## Running it
`stet release` builds it as out/main. It needs Postgres 14 or later, and creates its own tables.

    export DATABASE_URL=postgres://user:password@localhost/parameters
    export TOKEN=$(openssl rand -hex 16)
    ENGINEER_TOKENS=ann:$TOKEN out/main

`ENGINEER_TOKENS` and the optional `TOOL_TOKENS` are lists of `name:token`, separated by commas. It listens on `HOST` and `PORT`, or 127.0.0.1:8080. If it's called by a domain name, list that in `HOSTS`. With the same `TOKEN` in another shell:

    api() { path=$1; shift; curl -sS "127.0.0.1:8080$path" -H "Authorization: Bearer $TOKEN" "$@"; }

    api /devices --json '{"name": "Conveyor drive", "entries": [
      {"index": 4096, "name": "Device type", "rights": "constant", "sub_entries": [
        {"sub_index": 1, "name": "Profile", "type": "uint32", "value": 402}]},
      {"index": 8192, "name": "Ramp", "rights": "read_write", "sub_entries": [
        {"sub_index": 1, "name": "Speed", "type": "uint16", "value": 1500}]}]}'
    api /devices/1/writes --json '{"writes": [{"index": 8192, "sub_index": 1, "value": 900}]}'
    api /devices/1/entries/0x2000 --json '{"sub_index": 2, "name": "Enabled", "type": "boolean", "value": true}'
    api /devices/1/entries/0x2000/0
    api /devices/1/sheet.csv

## Routes
| Route | Who | What it does |
|-|-|-|
| `GET /devices` | Engineers, tools | Lists 100 devices. For more, pass the reply's `next` as `?after=` |
| `GET /devices/:id/entries/:index` | Engineers, tools | Reads an entry with all of its sub-entries |
| `GET /devices/:id/entries/:index/:sub_index` | Engineers, tools | Reads one sub-entry |
| `POST /devices` | Engineers | Imports a dictionary, and replies with the device's `id` |
| `POST /devices/:id/writes` | Engineers | Makes a batch of writes |
| `PUT /devices/:id/entries/:index/:sub_index` | Engineers | Writes one value, sent as `{"value": 900}` |
| `POST /devices/:id/entries/:index` | Engineers | Adds a sub-entry |
| `DELETE /devices/:id/entries/:index/:sub_index` | Engineers | Removes a sub-entry |
| `GET /devices/:id/sheet.csv` | Engineers | Downloads the review sheet |

- Rights are `constant`, `read_only`, `read_write` or `write_only`.
- Types are `int8`, `int16`, `int32`, `int64`, `uint8`, `uint16`, `uint32`, `uint64`, `boolean` or `string`.
- An index in a path may be decimal, or hex after `0x`. In JSON it's a number.
- A change that works gets 204, or 201 for an import. To retry one safely, send the same `Idempotency-Key` header each time.

A refusal looks like `{"error": "index 8192, sub-index 1: the value doesn't fit the declared type", "code": "does_not_fit"}`. A malformed body gets 400.

| Status | Codes |
|-|-|
| 404 | `no_such_device`, `no_such_entry`, `no_such_sub_entry` |
| 409 | `not_writable`, `write_only`, `name_taken`, `index_taken`, `sub_index_taken`, `dictionary_full` |
| 422 | `does_not_fit`, `sub_index_zero` |

## What's proved, and what isn't
These are proved of the code that changes or reads a dictionary once it's loaded:
- After any import or change, each sub-entry zero is the count of its entry's other sub-entries, and each value fits its type.
- No change alters a constant or read-only entry, removes an entry or gives one other rights.
- A batch is accepted exactly when each of its writes names a sub-entry, other than zero, of a writable entry, and has a value that fits. Each of those then holds the last value written to it, and no other sub-entry changes. A refused batch changes nothing.
- Adding or removing a sub-entry leaves the others as they were, apart from the count.
- Reading a sub-entry gives its value, unless its entry is write-only, and then it gives none. Reading sub-entry zero gives the count.

The compiler checks that the service writes dictionaries only through the function that has the first two rules.

Postgres checks two things on each write, from any program that leaves its constraints and triggers on. An entry's stored sub-indexes are all different and from 1 to 255, and its sub-entry zero is their count. A constant or read-only entry is never updated or deleted. It doesn't check that a value fits, or stop another program from adding an entry.

These are only tested: that an import keeps what was sent; that a fair addition is accepted; saving and loading, including crashes and changes at the same time; sign-in and roles; the limit on size; and the JSON and the sheet, including that they show no write-only value.
