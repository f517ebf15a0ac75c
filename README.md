# Device Parameter Dictionary

An HTTP service that keeps field devices' parameter dictionaries in Postgres. A device has entries at 16-bit indexes. Each entry has rights and typed sub-entries, and its sub-entry zero counts the others. Engineers import, edit and review a dictionary, and commissioning tools read it. Engineers can also save a named baseline of its read-write entries, see what differs from that, and restore it, and can copy a device's settings to the spare that replaces it.

## Running it
`stet release` builds it as out/main. It needs Postgres 14 or later, and creates its own tables.

    export DATABASE_URL=postgres://user:password@localhost/parameters
    export TOKEN=$(openssl rand -hex 16)
    ENGINEER_TOKENS=ann:$TOKEN out/main

`ENGINEER_TOKENS` and the optional `TOOL_TOKENS` are lists of `name:token`, separated by commas. It listens on `HOST` and `PORT`, or 127.0.0.1:8080. If it's called by a domain name, list that in `HOSTS`. With the same `TOKEN` in another shell:

    api() { path=$1; shift; curl -sS "127.0.0.1:8080$path" -H "Authorization: Bearer $TOKEN" "$@"; }

    api /devices --json '{"name": "Conveyor drive", "entries": [
      {"index": 4096, "name": "Device type", "rights": "constant", "sub_entries": [
        {"sub_index": 1, "name": "Profile", "type": "uint32", "value": 402}]},
      {"index": 8192, "name": "Ramp", "rights": "read_write", "sub_entries": [
        {"sub_index": 1, "name": "Speed", "type": "uint16", "value": 1500}]}]}'
    api /devices/1/writes --json '{"writes": [{"index": 8192, "sub_index": 1, "value": 900}]}'
    api /devices/1/entries/0x2000 --json '{"sub_index": 2, "name": "Enabled", "type": "boolean", "value": true}'
    api /devices/1/entries/0x2000/0
    api /devices/1/sheet.csv
    api /devices/1/baselines --json '{"name": "Week 2"}'
    api /devices/1/baselines
    api /devices/1/baselines/1/differences
    api /devices/1/baselines/1/restore -X POST

## Routes
| Route | Who | What it does |
|-|-|-|
| `GET /devices` | Engineers, tools | Lists 100 devices. For more, pass the reply's `next` as `?after=` |
| `GET /devices/:id/entries/:index` | Engineers, tools | Reads an entry with all of its sub-entries |
| `GET /devices/:id/entries/:index/:sub_index` | Engineers, tools | Reads one sub-entry |
| `POST /devices` | Engineers | Imports a dictionary, and replies with the device's `id` |
| `POST /devices/:id/writes` | Engineers | Makes a batch of writes |
| `PUT /devices/:id/entries/:index/:sub_index` | Engineers | Writes one value, sent as `{"value": 900}` |
| `POST /devices/:id/entries/:index` | Engineers | Adds a sub-entry |
| `DELETE /devices/:id/entries/:index/:sub_index` | Engineers | Removes a sub-entry |
| `GET /devices/:id/sheet.csv` | Engineers | Downloads the review sheet |
| `POST /devices/:id/baselines` | Engineers | Saves a baseline, sent as `{"name": "Week 2"}`, and replies with its `id`. An import saves one named "As imported" |
| `GET /devices/:id/baselines` | Engineers | Lists them oldest first, each with `id`, `name`, `saved_by` and `saved_at`. It's paged as devices are |
| `GET /devices/:id/baselines/:baseline/differences` | Engineers | Compares the device with a baseline |
| `GET /devices/:id/baselines/:baseline/differences.csv` | Engineers | Downloads the same as a sheet |
| `POST /devices/:id/baselines/:baseline/restore` | Engineers | Makes each read-write entry as it is in the baseline |
| `POST /devices/:id/copy` | Engineers | Copies another device's settings to this one, sent as `{"from": 7}` |

- Rights are `constant`, `read_only`, `read_write` or `write_only`.
- Types are `int8`, `int16`, `int32`, `int64`, `uint8`, `uint16`, `uint32`, `uint64`, `boolean` or `string`.
- An index in a path may be decimal, or hex after `0x`. In JSON it's a number.
- **To make many writes to one device, send them as one batch.** A device's changes take turns, and each loads its whole dictionary, which takes about 0.1 s for 10,000 entries. One that hasn't begun after 30 s gets 503, and saves nothing. Other devices don't wait for them.
- A change that works gets 204, or 201 for an import or a new baseline, or 200 for a copy. To retry one safely, send the same `Idempotency-Key` header each time. A key of fewer than 16 characters gets 400 `odd_key`. The service can't tell whether a key is random, so make sure that it is, as `openssl rand -hex 16` does. A key that can be guessed can give away a write-only value that was sent under it.

A comparison has an item for each sub-entry that's `added` (with no `before`), `removed` (with no `now`) or `changed`. A baseline holds nothing of write-only entries, so `not_compared` lists their indexes. They may have changed, and a restore leaves them as they are.

    {"differences": [
      {"index": 8192, "sub_index": 1, "change": "changed",
       "before": {"name": "Speed", "type": "uint16", "value": 1500},
       "now": {"name": "Speed", "type": "uint16", "value": 900}}],
     "not_compared": [8448]}

A device's settings are the values of its read-write and write-only entries. A copy writes each to the same index and sub-index of the spare, and lists those that it couldn't, with the code that a single write would get.

    {"copied": 41, "skipped": [
      {"index": 8192, "sub_index": 2, "code": "does_not_fit"},
      {"index": 8448, "sub_index": 1, "code": "write_only"}]}

`write_only` means that copying a write-only value could give it away, so it has to be entered by hand. Either the spare's entry can be read, or its type holds only some values of the source's type, and the reply would tell whether this is one. A copy saves no baseline, so save one first if you may want the spare's read-write values back. **No baseline undoes a copy over a write-only value,** since baselines hold none of those.

A refusal looks like `{"error": "index 8192, sub-index 1: the value doesn't fit the declared type", "code": "does_not_fit"}`. A malformed body gets 400, and so does a change with an unknown field or any query parameter. A restore or a removal takes no body, or `{}`.

| Status | Codes |
|-|-|
| 404 | `no_such_device`, `no_such_entry`, `no_such_sub_entry`, `no_such_baseline` |
| 409 | `not_writable`, `write_only`, `name_taken`, `index_taken`, `sub_index_taken`, `dictionary_full` |
| 422 | `does_not_fit`, `sub_index_zero`, `same_device` |

## What's proved, and what isn't
### Proved
All but the last of these are about the code that builds, changes, compares and reads a dictionary in memory. They hold for every call that returns. A call that panics gets 500 and saves nothing. A dictionary's limit of 20,000 sub-entries counts each sub-entry zero.
- **Counts and types.** After an import, each sub-entry zero is the count of its entry's other sub-entries, and each value fits its type. Every change keeps that so.
- **Imports.** The dictionary has every name, right, type and value that was sent, and nothing else. Its entries are accepted exactly when no address is repeated, no sub-index is zero, each value fits, and there are at most 20,000 sub-entries.
- **After the import,** no change alters a constant or read-only entry, adds or removes an entry, gives one other rights, or renames an entry or the device.
- **Batches.** A batch is accepted exactly when each of its writes names a sub-entry, other than zero, of a writable entry, and has a value that fits. Each of those then holds the last value written to it, and nothing else changes. A refused batch changes nothing, and names its first bad write.
- **Adding and removing.** A sub-entry is added exactly when its entry is writable, its sub-index is free and isn't zero, its value fits, and the dictionary has room. One is removed exactly when its entry is writable, it's there, and it isn't zero. Nothing else changes but the count, and a refusal changes nothing.
- **Reading.** A sub-entry is read with its name, type and value, except that a write-only one has no value. A whole entry is read as sub-entry zero and then each of the others, once and in order, so sub-entry zero is the number of rows after it. The sheet is made from those same lists.
- **Baselines.** A new baseline has the sub-entries of each read-write entry, and nothing of any other entry.
- **Comparing.** The differences are exactly the sub-entries whose name, type, value or presence differs between the baseline and the read-write entries, including each sub-entry zero. Each is listed once and in order, with both sides as they are and the right one of `added`, `removed` and `changed`. `not_compared` is exactly the write-only entries, in order.
- **Restoring.** A restore is accepted exactly when it would leave at most 20,000 sub-entries. Each read-write entry is then as it is in the baseline, nothing else has changed, and a comparison with that baseline finds no differences. A refused restore changes nothing.
- **Copying.** Each of the source's settings is either copied unaltered or listed as skipped, with the right code. The list is in order and has no repeats, and `copied` counts the rest. A read-write setting is copied if, and only if, it fits a writable sub-entry at the same address in the spare. For a write-only setting, that sub-entry has to be write-only too, and its type has to hold every value of the source's type. Nothing changes but the values that are copied.
- **Write-only values.** What an answer says never depends on a stored write-only value. That covers reads, baselines, comparisons, batches, additions, removals, restores and copies, and no change moves such a value to where it can be read. A change also leaves the same sub-entries to be saved whatever those values are, because a write-only sub-entry keeps a hidden count of its writes. "Nothing else changes", above, leaves out that count.
- **Roles.** Every route asks its caller to sign in, and every route that writes or is under `/baselines` asks for the staff role. That engineers have that role, and tools don't, is only tested.

### Where the proofs stop
- The rules under "Counts and types" and "After the import" cover any route that's added, since the compiler checks that every write to the database either goes through the function that has those claims, or is the one that adds a baseline. The other rules about dictionaries are proved of single functions. That the routes and storage call those rightly, and save or send just what they give, is only tested.
- The compiler checks that only src/storage.stet reads the database. That this file lets no write-only value out is only tested. A new kind of change in `Dictionary.apply` has to be proved to keep the changed device's write-only values secret. Nothing forces such a proof for values that it brings from another device, though copying has one.
- **Timing can still tell how long a write-only value is,** since a longer one takes longer to load and save. That's a string's length, a number's count of digits and its sign, and whether it's 0 or ends in 0000, which Postgres stores in less room. `true` is a letter shorter than `false`. Each is a matter of a few bytes' work, but an engineer can repeat it at will. So don't rely on a secret's length, or a write-only boolean, staying hidden.
- Write-only values are stored unencrypted, so whoever can read the database can read them. **Backups hold them in plain text too.**
- For a day, a retry under an `Idempotency-Key` is compared with that engineer's first request. So with their token and that key, one can test any number of guesses at what they sent, and find a four-digit PIN in seconds. Other callers can't. That's why keys have to be random, as well as long.

### Checked at run time
The service checks a dictionary's counts and types again each time that it saves one. Before a restore, it checks that the baseline has just the device's read-write entries, and that its values fit. It's proved that a baseline of a valid dictionary passes, as long as the entries keep their rights. Before a copy, it checks the source's counts and types.

Postgres checks three things on each write, from any program that leaves its constraints and triggers on. An entry's stored sub-indexes are all different and from 1 to 255, and its sub-entry zero is their count. A constant or read-only entry is never updated or deleted. Nor is a baseline. It doesn't check that a value fits, or stop another program from adding an entry or truncating a table.

### Only tested
- Reading a request, saving and loading, and writing the JSON and the sheets. A plain model is compared with the server after generated imports, changes, saves, restores and copies.
- That no reply's bytes depend on a write-only value. Every route is called on two servers whose secrets differ. Another test looks for a secret in the log.
- That Postgres writes the same rows, of the same size, whether a guess at a write-only value is right or wrong. That the two then take the same time was only measured by hand, with slow/timed_guesses.py.
- A crash during a batch, an import, a restore or a copy, and retries. That an import and its baseline are saved together.
- That a baseline is only found under its own device, its name is unique there, and the list's order, authors and times.
- That changes, saves, restores and copies at the same time are answered and saved as if they had taken turns, and that a comparison or a copy has one moment's values.
- That a change with a query, a body that it doesn't understand or a short key gets 400 and saves nothing. That's tried on every route that writes.
- That changes which wait for one device don't hold up another, and that one that has waited too long saves nothing.
- Sign-in, and that only engineers get the review sheet.
- That no two devices have the same name, that the largest dictionaries work, and that a large malformed body gets 400.

That reads and writes get no slower as baselines pile up was only measured by hand, with 20,000 on one device.

The scripts in slow/ measure real times, so the gate doesn't run them. After `stet build`, run one on a new database like this:

    DATA=$(mktemp -d) PROGRAM=tmp/main PORT=8100 PYTHONPATH=test kit/bin/with-database slow/busy_device.py
