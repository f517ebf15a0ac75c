# Device Parameter Dictionary

This is an HTTP service that keeps the parameters of a factory's field devices, such as drives, valves and sensors, in Postgres. Engineers import a device's dictionary, change its values, and download it as a sheet to review before a line restarts. Commissioning tools read the values back. Engineers can also save a baseline to compare with or go back to, and copy a device's settings to the spare that replaces it.

A dictionary has **entries** at 16-bit indexes. Each entry has rights, and numbered **sub-entries** that each hold a value of a declared type. The service keeps sub-entry zero, which counts the entry's other sub-entries.

## Trying it
You need Stet, Postgres 14 or later, and curl 7.82 or later. From this folder, build the service and start it in the background. `with-database` gives it a new, empty database, and its log goes to tmp/log.

```sh
stet build
TOKEN=$(openssl rand -hex 16)
DATA=$(mktemp -d) ENGINEER_TOKENS=ann:$TOKEN kit/bin/with-database tmp/main > tmp/log 2>&1 &
until curl -s -o /dev/null 127.0.0.1:8080; do sleep 1; done
api() { curl -sS "127.0.0.1:8080$1" "${@:2}" -H "Authorization: Bearer $TOKEN" -w '[%{http_code}]\n'; }
```

In the same shell, `api` now calls it as Ann, and prints each reply with its status in brackets. Import a drive, and then push a batch of writes to it. The second batch is refused because 70000 doesn't fit in 16 bits, so its first write isn't saved either.

```console
$ api /devices --json '{"name": "Conveyor drive", "entries": [
    {"index": 4096, "name": "Device type", "rights": "constant", "sub_entries": [
      {"sub_index": 1, "name": "Profile", "type": "uint32", "value": 402}]},
    {"index": 8192, "name": "Ramp", "rights": "read_write", "sub_entries": [
      {"sub_index": 1, "name": "Speed", "type": "uint16", "value": 1500},
      {"sub_index": 2, "name": "Enabled", "type": "boolean", "value": true}]},
    {"index": 8448, "name": "Access", "rights": "write_only", "sub_entries": [
      {"sub_index": 1, "name": "PIN", "type": "uint16", "value": 4711}]}]}'
{"id":1}[201]
$ api /devices/1/writes --json '{"writes": [{"index": 8192, "sub_index": 1, "value": 900}]}'
[204]
$ api /devices/1/writes --json '{"writes": [
    {"index": 8192, "sub_index": 2, "value": false},
    {"index": 8192, "sub_index": 1, "value": 70000}]}'
{"error":"index 8192, sub-index 1: the value doesn't fit the declared type","code":"does_not_fit"}[422]
```

Read a value back, and download the review sheet. The PIN is write-only, so its cell is blank.

```console
$ api /devices/1/entries/0x2000/1
{"sub_index":1,"name":"Speed","type":"uint16","value":900}[200]
$ api /devices/1/sheet.csv
Index,Entry,Rights,Sub-index,Sub-entry,Type,Value
0x1000,Device type,constant,0,Number of sub-entries,uint8,1
0x1000,Device type,constant,1,Profile,uint32,402
0x2000,Ramp,read_write,0,Number of sub-entries,uint8,2
0x2000,Ramp,read_write,1,Speed,uint16,900
0x2000,Ramp,read_write,2,Enabled,boolean,true
0x2100,Access,write_only,0,Number of sub-entries,uint8,1
0x2100,Access,write_only,1,PIN,uint16,
[200]
```

The import saved baseline 1, which is named "As imported". See what has changed since then, and go back to it.

```console
$ api /devices/1/baselines/1/differences
{"differences":[{"index":8192,"sub_index":1,"change":"changed","before":{"name":"Speed","type":"uint16","value":1500},"now":{"name":"Speed","type":"uint16","value":900}}],"not_compared":[8448]}[200]
$ api /devices/1/baselines/1/restore -X POST
[204]
$ api /devices/1/entries/0x2000/1
{"sub_index":1,"name":"Speed","type":"uint16","value":1500}[200]
```

Stop the service with `kill $!`.

## Running it for a team
`stet release` builds it as out/main. It creates its own tables, and takes its settings from the environment.

| Setting | What it is |
|-|-|
| `DATABASE_URL` | The database, as in `postgres://user:password@localhost/parameters` |
| `ENGINEER_TOKENS` | A `name:token` for each engineer, separated by commas |
| `TOOL_TOKENS` | The same for commissioning tools, if there are any |
| `HOST`, `PORT` | Where it listens, which is 127.0.0.1:8080 unless you set them |
| `HOSTS` | The domain names that it's called by, if any |

### Warnings
- **Backups hold write-only values in plain text.** They're stored unencrypted, so whoever can read the database can read them too.
- **Retry keys have to be random,** as those from `openssl rand -hex 16` are, and the service can't check that. For a day, a retry is compared with the engineer's first request under that key. So someone with the engineer's token who guesses the key can test any number of guesses at what was sent, and find a four-digit PIN in seconds.
- **Timing can tell how long a write-only value is,** since a longer one takes longer to load and save. That means a string's length, a number's sign and count of digits, and whether it's 0 or ends in 0000. `true` is a letter shorter than `false`. The gap is tiny, but an engineer can repeat the request at will, so don't rely on a secret's length or a write-only boolean staying hidden.
- **No baseline undoes a copy over a write-only value,** since baselines hold none of those. Neither a copy nor a restore saves a baseline, so save one first if you may want the read-write values back.

## Routes
| Route | Who | What it does |
|-|-|-|
| `GET /devices` | Engineers, tools | Lists 100 devices, oldest first. For more, pass the reply's `next` as `?after=` |
| `GET /devices/:id/entries/:index` | Engineers, tools | Reads an entry with all of its sub-entries |
| `GET /devices/:id/entries/:index/:sub_index` | Engineers, tools | Reads one sub-entry |
| `POST /devices` | Engineers | Imports a dictionary, and replies with the device's `id` |
| `POST /devices/:id/writes` | Engineers | Makes a batch of writes |
| `PUT /devices/:id/entries/:index/:sub_index` | Engineers | Writes one value, sent as `{"value": 900}` |
| `POST /devices/:id/entries/:index` | Engineers | Adds a sub-entry, sent as in an import |
| `DELETE /devices/:id/entries/:index/:sub_index` | Engineers | Removes a sub-entry |
| `GET /devices/:id/sheet.csv` | Engineers | Downloads the review sheet |
| `POST /devices/:id/baselines` | Engineers | Saves a baseline, sent as `{"name": "Week 2"}`, and replies with its `id` |
| `GET /devices/:id/baselines` | Engineers | Lists them oldest first, each with `id`, `name`, `saved_by` and `saved_at`. It's paged as devices are |
| `GET /devices/:id/baselines/:baseline/differences` | Engineers | Compares the device with a baseline |
| `GET /devices/:id/baselines/:baseline/differences.csv` | Engineers | Downloads the same as a sheet |
| `POST /devices/:id/baselines/:baseline/restore` | Engineers | Makes each read-write entry as it is in the baseline |
| `POST /devices/:id/copy` | Engineers | Copies another device's settings to this one, sent as `{"from": 7}` |

An entry's rights are `constant`, `read_only`, `read_write` or `write_only`. A sub-entry's type is `int8`, `int16`, `int32`, `int64`, `uint8`, `uint16`, `uint32`, `uint64`, `boolean` or `string`. An index in a path may be decimal, or hex after `0x`. A dictionary has at most 20,000 sub-entries, counting each sub-entry zero.

A change that works gets 204, or 201 for an import or a new baseline, or 200 for a copy. To retry one safely, send the same `Idempotency-Key` header each time.

**To make many writes to one device, send them as one batch.** A device's changes take turns, and each loads its whole dictionary, which takes about 0.1 s for 10,000 entries. One that hasn't begun after 30 s gets 503, and saves nothing. Other devices don't wait for them.

### Baselines and copies
A baseline holds a device's read-write entries at one moment. A comparison has an item for each sub-entry that's `added` (with no `before`), `removed` (with no `now`) or `changed`. `not_compared` lists the write-only entries, which may have changed, and which a restore leaves as they are.

A device's settings are the values of its read-write and write-only entries. A copy writes each to the same index and sub-index of the spare, and lists those that it couldn't, with the code that a single write would get.

```json
{"copied": 41, "skipped": [
  {"index": 8192, "sub_index": 2, "code": "does_not_fit"},
  {"index": 8448, "sub_index": 1, "code": "write_only"}]}
```

Here `write_only` means that copying a write-only value could give it away, so it has to be entered by hand. Either the spare's entry can be read, or its type holds only some values of the source's type, and the reply would tell whether this is one.

### Refusals
A refusal has an `error` to read, and most have a `code`. A malformed body gets 400, and so does a change with an unknown field or any query parameter. A restore or a removal takes no body, or `{}`.

| Status | Codes |
|-|-|
| 400 | `odd_key`, for a key of fewer than 16 characters |
| 404 | `no_such_device`, `no_such_entry`, `no_such_sub_entry`, `no_such_baseline` |
| 409 | `not_writable`, `write_only`, `name_taken`, `index_taken`, `sub_index_taken`, `dictionary_full`, and `key_reused`, for a key that the engineer has used for another change |
| 422 | `does_not_fit`, `sub_index_zero`, `same_device` |

NOTES.md has the finer rules.

## What's proved, and what's only tested
`stet prove` checks the proofs, and `stet test --scripts` runs the tests.

### Proved
These hold for every change that the service can save, including any that's added later.
- Sub-entry zero stays the count of the entry's other sub-entries, and each value fits its type.
- A constant or read-only entry never changes. After the import, no entry is added, removed, renamed or given other rights.

These are proved of the functions that work on a dictionary in memory.
- An import holds just what was sent.
- An import, a batch, an addition, a removal or a restore is accepted exactly when its rules allow it. A refused one changes nothing.
- A batch leaves the last value written at each address that it names. No batch, addition or removal changes anything else but the counts, and a restore changes only the read-write entries.
- A read gives the stored name, type and value, except that it leaves out a write-only value.
- A baseline holds just the read-write entries. A comparison lists exactly what differs from it, and finds nothing right after a restore.
- A copy writes each setting unaltered, or else lists it as skipped with the right code. It changes no other value.
- Nothing that these functions tell a caller depends on a stored write-only value, and nor does which sub-entries have to be saved. For that, each write-only sub-entry keeps a hidden count of its writes.

It's also proved that every route needs a token, and that changes and baselines need the staff role. The proofs don't rule out a panic, which gets 500 and saves nothing.

### Checked as it runs
The service checks a dictionary's counts and types again whenever it saves one or copies from one. Before a restore, it checks that the baseline suits the device.

Postgres refuses a wrong sub-entry zero from any program that leaves its constraints and triggers on. It also refuses to update or delete a baseline or a constant or read-only entry, and to truncate `entry` or `baseline`. It doesn't check that a value fits, or stop another program from adding an entry.

### Only tested
- The routes read each request rightly, call the proved functions, and save and send just what those give. The tests compare the server with a plain model, and check the sheets, the lists and that names are unique.
- Engineers have the staff role and tools don't, and only engineers get the review sheet.
- No reply or log line gives away a write-only value, and Postgres does the same work for a right guess at one as for a wrong one.
- Changes that overlap take turns, a crash never saves part of one, and a retry doesn't repeat one.
- A queue for one device doesn't hold up another.
- A change with a stray query, a stray body or a short key saves nothing.
- The largest dictionaries work, and a large malformed body gets 400.

Three things were only measured by hand. A right guess takes as long as a wrong one (slow/timed_guesses.py), a real queue leaves other devices quick (slow/busy_device.py), and reads and writes are no slower with 20,000 baselines on a device. After `stet build`, run one of those scripts like this:

```sh
DATA=$(mktemp -d) PROGRAM=tmp/main PORT=8100 PYTHONPATH=test kit/bin/with-database slow/busy_device.py
```
