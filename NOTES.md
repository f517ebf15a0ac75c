# Notes

## Rules that must always hold
1. Sub-entry zero always tells me how many other sub-entries its entry has.
2. A sub-entry never holds a value that doesn't fit its type.
3. A constant or read-only entry stays exactly as I imported it.
4. Changes to one device take turns, and each is saved whole or not at all.
5. My batch, restore or copy changes nothing but what it writes, restores or copies.
6. A change that comes with a query or a body that it doesn't understand saves nothing.
7. Only engineers change a dictionary.
8. Nobody is shown a write-only value, or can test a guess at one by how long an answer takes.
9. A baseline never changes once it's saved.
10. The differences are exactly what differs between the baseline and the device's read-write entries, and right after I restore that baseline there are none.
11. When I copy a device's settings, each one is either copied exactly or listed as skipped.

## Other rules
- Rights belong to a whole entry. Sub-entries can be added to and removed from a read-write or write-only entry only. Entries themselves come from the import alone.
- The service keeps sub-entry zero, so an import leaves it out, and nobody can write, add or remove it. It's a `uint8`, and can be read even in a write-only entry.
- Sub-entry zero is the count even when the numbers have gaps, and not the highest sub-index as in CANopen. An entry with sub-entries 1 and 5 has 2, and removing one doesn't renumber the others.
- The other sub-indexes run from 1 to 255, and an entry may have none. Each needs a value when it's imported or added, even if it's write-only.
- A write to a constant or read-only entry is refused even if it has the value that's already there.
- A batch's refusal names its first bad write. An empty batch is accepted.
- A value is never converted: `1.0`, `"1"` and `true` aren't integers, and `1` isn't a boolean. A fraction, an exponent, a null or an integer that doesn't fit a signed 128 bits makes the body malformed.
- 64-bit integers are exact JSON numbers, so a client has to read them without rounding to a float.
- A string has up to 255 bytes of UTF-8, and a name 1 to 100 characters. Neither may have a NUL.
- No two devices have exactly the same name. An import is only told `name_taken` if nothing else is wrong with it.
- A device can't be deleted or imported again, so a corrected dictionary has to be imported under a new name.
- A dictionary has at most 20,000 sub-entries, counting each sub-entry zero. The body of an import or a batch may be 50 MB.
- Reading an entry of a device that doesn't exist gets `no_such_entry`.
- The review sheet is in order of index and sub-index, and shows one moment. It leaves write-only values blank. It puts a `'` before a cell that a spreadsheet could run as a formula or alter as a number, and before a value that it could alter in another way, such as a string with a digit or a number of more than 11 characters. A `'` also goes inside a cell, where a comma, a semicolon, a tab or a line break is followed by the start of a formula. A name isn't marked just for having a digit, so a spreadsheet may show DEC1 as a date.
- Headers that the service doesn't use, such as `If-Match`, are ignored. The 400 for rule 6 comes after a 401 or a 403, and before a 404. A `?` with nothing after it is no query, and a body of only spaces is malformed.
- Changes that wait for one device don't hold up requests for others. One that hasn't begun after 30 s gets 503 with `Retry-After`, and saves nothing. A retry of one that's already saved waits in the same queue. Waiting changes still count toward the server's limits on open connections and on memory for bodies, which all devices share.
- Every engineer may change every device, and commissioning tools only read. A token that's listed for both an engineer and a tool counts as a tool's.
- For a day, a request under a used `Idempotency-Key` is compared with the first, with no limit on tries. A key of under 16 characters gets 400 `odd_key`, even on a retry of something that an earlier release saved under it. Keys have to be random too, or someone with an engineer's token could guess a write-only value that was sent under one.
- Postgres doesn't compress entries, because a right guess that's written beside a secret would compress better, and that can be timed. It can't be turned off for write-only entries alone. So one write to a full dictionary with 30 to 255 sub-entries to an entry takes up to a tenth longer (60 ms against 55 ms), and such entries can take ten times the disk. Keeping a secret is worth that.
- Only this service reads or writes the database, and write-only values are stored unencrypted. If another program stores a value that doesn't fit, it's shown as it is, and other changes to that device, and copies from it, get 500 until it's overwritten. If it adds or deletes a read-write entry, restoring an earlier baseline gets 500 and changes nothing.
- If another program has stored a repeated sub-index, or one outside 1 to 255, the upgrade that starts to refuse those stops at startup until that row is repaired. A constant or read-only row can only be repaired between `alter table entry disable trigger user` and `alter table entry enable trigger user`, in one transaction.

### Baselines
- Only engineers save, list, compare or restore baselines. They can't be edited or deleted, and a device may have any number.
- A baseline holds the device's read-write entries at one moment, and nothing of the others. Its name follows the rules for other names, and no two of a device's baselines have exactly the same one.
- An import saves a baseline named "As imported", or else neither is saved. A device that was imported before there were baselines starts with none.
- A comparison shows one moment, and lists each sub-entry whose name, type or value differs, including sub-entry zero. It names every write-only entry as not compared. Its sheet has a row for each item, and is marked as the review sheet is. The Entry cell is blank if another program has deleted the entry.
- A restore makes each read-write entry just as it is in the baseline, and changes nothing else. It doesn't save a baseline of what it replaces. It's refused if the restored dictionary would have more than 20,000 sub-entries, and baselines don't count toward that.
- Saves and restores take turns with a device's other changes, and can be retried under a key. Reads and writes get no slower as baselines pile up.
- An unknown device gets `no_such_device`. Otherwise an unknown baseline, or another device's, gets `no_such_baseline`. As on the other routes, a malformed body gets 400 first, and an id that isn't a number gets a 404 with neither code.

### Copying settings
- Only engineers copy. A device's settings are the sub-entries of its read-write and write-only entries, other than sub-entry zero.
- Each setting's value goes to the same index and sub-index of the spare, whatever its name and type are there. One that a single write would refuse is skipped with that write's code, and doesn't stop the others. `copied` includes those that the spare already had.
- A write-only setting is only copied to a write-only entry, and to a type that holds every value of its own type. Otherwise it's skipped with `write_only`, whatever its value is, unless a single write of any value of its type would be refused, when it gets that write's code.
- A copy takes turns with the changes to both devices, so the source's values are from one moment. It can be retried under a key, however long its reply is. It saves no baseline.
- A copy waits behind earlier copies to its spare or from its source, but not behind a queue of other changes. Once it has begun, a change to its source may wait for the one change that the spare is busy with.
- An unknown device on either side gets `no_such_device`. Otherwise, copying a device to itself gets `same_device`.
