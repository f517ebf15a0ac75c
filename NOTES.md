# Notes

## Open questions
- **Is sub-entry zero a count even when the numbers have gaps?** CANopen devices put the highest sub-index there, but SPEC.md says the count, so that's what it is. An entry with sub-entries 1 and 5 has 2, and removing one doesn't renumber the others.
- **May a device be deleted, or imported again?** SPEC.md says that constant and read-only entries never change after import, and either would be a way around that. So neither is offered, and a corrected dictionary has to be imported under a new name.
- **Should reviewers see write-only values?** These are often passwords or commands, so the sheet leaves them blank, as every other reply does.
- **May commissioning tools write?** SPEC.md only has them read, so they can't.

## Rules that must always hold
1. Sub-entry zero always tells me how many other sub-entries its entry has.
2. A sub-entry never holds a value that doesn't fit its type.
3. A constant or read-only entry stays exactly as I imported it.
4. My batch of writes is saved whole or not at all, and changes nothing that it doesn't name.
5. Nobody is shown a write-only value.
6. Only engineers change a dictionary.
