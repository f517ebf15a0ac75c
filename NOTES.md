# Notes

## Open questions
- **Is sub-entry zero a count even when the numbers have gaps?** CANopen devices put the highest sub-index there, but SPEC.md says the count, so that's what it is. An entry with sub-entries 1 and 5 has 2, and removing one doesn't renumber the others.
- **May a device be deleted, or imported again?** SPEC.md says that constant and read-only entries never change after import, and either would be a way around that. So neither is offered, and a corrected dictionary has to be imported under a new name.
- **Should reviewers see write-only values?** These are often passwords or commands, so the sheet leaves them blank, as every other reply does.
- **May commissioning tools write?** SPEC.md only has them read, so they can't.
- **May a retry give away a write-only value?** For a day, a request under a used `Idempotency-Key` is compared with the first. So someone with an engineer's token and key can find a short secret that was sent under it, by guessing, and nothing limits the guesses. The alternative is to mark the routes `sensitive`. Then every retry gets 409 `already_done`, an import's retry doesn't get its id, and a different write under a reused key is told that it's done when it isn't.
- **Who can read or write the database?** It's taken to be this service alone. Write-only values are stored unencrypted. If another program stores a value that doesn't fit, it's shown as it is, and other changes to that device get 500 until it's overwritten. The alternatives are a key to keep, and a second copy of the types in SQL.
- **Are 20,000 sub-entries enough for a device?** SPEC.md has no limit, and its indexes allow far more. Each change loads the whole dictionary, and those to one device take turns, so a much higher limit would need changes that load only the entries that they name.
- **Should the sheet mark every name that has a digit?** A spreadsheet may show a name such as DEC1 as a date. Marking those would also put a visible `'` before names such as "Speed 1", so only values are marked that way.

## Rules that must always hold
1. Sub-entry zero always tells me how many other sub-entries its entry has.
2. A sub-entry never holds a value that doesn't fit its type.
3. A constant or read-only entry stays exactly as I imported it.
4. My batch of writes is saved whole or not at all, and changes nothing that it doesn't name.
5. Nobody is shown a write-only value.
6. Only engineers change a dictionary.

## Other rules
- Rights belong to a whole entry. Sub-entries can be added to and removed from a read-write or write-only entry only. Entries themselves come from the import alone.
- The service keeps sub-entry zero, so an import leaves it out, and nobody can write, add or remove it. It's a `uint8`, and can be read even in a write-only entry.
- The other sub-indexes run from 1 to 255, and an entry may have none. Each needs a value when it's imported or added, even if it's write-only.
- A write to a constant or read-only entry is refused even if it has the value that's already there.
- A batch's refusal names its first bad write. An empty batch is accepted.
- A value is never converted: `1.0`, `"1"` and `true` aren't integers, and `1` isn't a boolean. A fraction, an exponent, a null or an integer that doesn't fit a signed 128 bits makes the body malformed.
- 64-bit integers are exact JSON numbers, so a client has to read them without rounding to a float.
- A string has up to 255 bytes of UTF-8, and a name 1 to 100 characters. Neither may have a NUL.
- No two devices have exactly the same name. An import is only told `name_taken` if nothing else is wrong with it.
- A dictionary has at most 20,000 sub-entries, counting each sub-entry zero. The body of an import or a batch may be 50 MB.
- Reading an entry of a device that doesn't exist gets `no_such_entry`.
- The sheet is in order of index and sub-index, and shows one moment. It puts a `'` before a cell that a spreadsheet could run as a formula or alter as a number, and before a value that it could alter in another way, such as a string with a digit or a number of more than 11 characters. A `'` also goes inside a cell, where a comma, a semicolon, a tab or a line break is followed by the start of a formula.
- Every engineer may change every device. A token that's listed for both an engineer and a tool counts as a tool's.
- If another program has stored a repeated sub-index, or one outside 1 to 255, the upgrade that starts to refuse those stops at startup until that row is repaired. A constant or read-only row can only be repaired between `alter table entry disable trigger user` and `alter table entry enable trigger user`, in one transaction.
