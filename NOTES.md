# Notes

## Rules that must always hold
1. Sub-entry zero always tells me how many other sub-entries its entry has.
2. A sub-entry never holds a value that doesn't fit its type.
3. A constant or read-only entry stays exactly as I imported it.
4. Changes to one device take turns, and each is saved whole or not at all.
5. My batch, restore or copy changes nothing but what it writes, restores or copies.
6. A change that comes with a query or a body that it doesn't understand saves nothing.
7. Only engineers change a dictionary.
8. Nobody is shown a write-only value, or can test a guess at one by how long an answer takes.
9. A baseline never changes once it's saved.
10. The differences are exactly what differs between the baseline and the device's read-write entries, and right after I restore that baseline there are none.
11. When I copy a device's settings, each one is either copied exactly or listed as skipped.

## Other rules
These are the ones that neither SPEC.md nor README.md gives.

### Dictionaries
- Rights belong to a whole entry. Sub-entries can be added to and removed from a read-write or write-only entry only.
- An import leaves sub-entry zero out, and nobody can write, add or remove it. It's a `uint8`, and can be read even in a write-only entry.
- Sub-entry zero is the count even when the numbers have gaps, and not the highest sub-index as in CANopen. An entry with sub-entries 1 and 5 has 2, and removing one doesn't renumber the others.
- The other sub-indexes run from 1 to 255, and an entry may have none. Each needs a value when it's imported or added, even if it's write-only.
- A write to a constant or read-only entry is refused even if it has the value that's already there.
- A batch's refusal names its first bad write. An empty batch is accepted.
- A value is never converted: `1.0`, `"1"` and `true` aren't integers, and `1` isn't a boolean. A fraction, an exponent, a null or an integer that doesn't fit a signed 128 bits makes the body malformed.
- 64-bit integers are exact JSON numbers, so a client has to read them without rounding to a float.
- A string has up to 255 bytes of UTF-8, and any name 1 to 100 characters. Neither may have a NUL.
- No two devices have exactly the same name. An import is only told `name_taken` if nothing else is wrong with it.
- A device can't be deleted or imported again, so a corrected dictionary has to be imported under a new name.

### Requests
- Every engineer may change every device. A token that's listed for both an engineer and a tool counts as a tool's.
- The body of an import or a batch may be 50 MB.
- A 400 comes after a 401 or a 403, and before a 404. An id that isn't a number gets a 404 with none of README.md's codes.
- An unknown device gets `no_such_device`, before `no_such_baseline` or `same_device`. But a read of one of its entries gets `no_such_entry`.
- Headers that the service doesn't use, such as `If-Match`, are ignored. A `?` with nothing after it is no query, and a body of only spaces is malformed.
- A key belongs to the engineer who sent it, and a refused change doesn't use it up. A short key is refused even on a retry of something that an earlier release saved under it.
- The 503 for a change that has waited too long has `Retry-After`. A retry of one that's already saved waits in the same queue. Waiting changes still count toward the server's limits on open connections and on memory for bodies, which all devices share.

### Sheets
- The review sheet is in order of index and sub-index. The sheet of differences has a row for each item of the comparison, and its Entry cell is blank if another program has deleted the entry. Each sheet, like a comparison, shows one moment.
- Both put a `'` before a cell that a spreadsheet could run as a formula or alter as a number, and before a value that it could alter in another way, such as a string with a digit or a number of more than 11 characters. A `'` also goes inside a cell, where a comma, a semicolon, a tab or a line break is followed by the start of a formula. A name isn't marked just for having a digit, so a spreadsheet may show DEC1 as a date.

### Baselines
- A device may have any number, and no two of them have exactly the same name. Another device's baseline gets `no_such_baseline`.
- An import and its baseline "As imported" are saved together, or else neither is. A device that was imported before there were baselines starts with none.
- A sub-entry differs if its name, type or value does, and that includes sub-entry zero. Differences are in order of address.
- A restore is refused if the restored dictionary would have more than 20,000 sub-entries. Baselines don't count toward that.

### Copying settings
- Sub-entry zero isn't a setting. A setting is copied whatever its name and type are in the spare, and `copied` includes those that the spare already had. Skipped settings are in order of address.
- A write-only setting is only skipped with a single write's code if any value of its type would get that code. Otherwise a skipped one gets `write_only`, whatever its value is.
- A copy takes turns with the changes to both devices, so the source's values are from one moment. It can be retried under a key, however long its reply is.
- A copy waits behind earlier copies to its spare or from its source, but not behind a queue of other changes. Once it has begun, a change to its source may wait for the one change that the spare is busy with.

### The database
- Postgres doesn't compress entries, because a right guess that's written beside a secret would compress better, and that can be timed. It can't be turned off for write-only entries alone. So one write to a full dictionary with 30 to 255 sub-entries to an entry takes up to a tenth longer (60 ms against 55 ms), and such entries can take ten times the disk. Keeping a secret is worth that.
- Only this service should read or write the database. If another program stores a value that doesn't fit, it's shown as it is, and other changes to that device, and copies from it, get 500 until it's overwritten. If it adds or deletes a read-write entry, restoring an earlier baseline gets 500 and changes nothing.
- If another program has stored a repeated sub-index, or one outside 1 to 255, the upgrade that starts to refuse those stops at startup until that row is repaired. A constant or read-only row can only be repaired between `alter table entry disable trigger user` and `alter table entry enable trigger user`, in one transaction.
