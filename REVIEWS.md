# Reviews

## 2027-01-07, second review, at 0adbb41
I looked where the review below didn't, and found no bug. The code hasn't changed since then, so its five points still stand.

### For the owner to decide
1. **A queue of writes to one large device holds up the other devices.** One `PUT` to a device with 10,000 entries, each of one uint16, takes 0.2 s, and they take turns.
   - With 100 sent at once, all were saved, but a write to another device, which has one value, waited 12 s. Its sheet waited 11 s.
   - With 400, 262 got 503 after 30 s, and so did a write to the small device.
   - Reads of a value stayed under 0.2 s. A batch avoids all this, since 10,000 writes in one took 1.3 s, but README.md doesn't advise it.
2. **A restore ignores whatever is sent with it, and can't be undone.** I changed entries 1 and 2, and sent the restore with `{"index": 1}`. It got 204, and both went back. So they did with `?dry_run=true`, and a body of `{oops` was accepted too. The values that it replaced are gone, since it saves no baseline. The ticket gave this route no body, so I don't call it a bug. But a `PUT` or a copy with an unknown field gets 400, and NOTES.md says under Baselines that "a malformed body gets 400 first".
3. **If another program deletes a read-write entry, the sheet of differences fails too.** After deleting one by SQL, `differences.csv` panicked and got 500 "it failed", while `differences` rightly listed its sub-entries as `removed`. NOTES.md only warns that a restore gets 500, which it did, as it did after an entry was added.
4. **A mistaken import keeps its name for good.** After importing "Drive" with a wrong constant, the corrected one got `name_taken`. Tools still list the wrong one, and nothing can mark it as withdrawn.
5. **Every backup has the write-only values in plain text.** I found a PIN in the output of `pg_dump`.

### What I tried
All of it was on the built server, with Postgres 15.
- **Lost replies.** I cut the database connection at each of its replies, during every kind of change and both sheets, with a key and without. No change was saved in part or twice, and no sheet came back short. A 503 with `Retry-After` had never saved anything, and each retry under a key was right.
- **Stopping.** Freezing or terminating a server at four points in a large copy, while a second server wrote to the spare. The second waited about 3 s at most.
- **Upgrades.** The first release (e956ff9) and this one serving one database, with races between them, and a key that was used on the old and retried on the new. Four first starts at once. A dump and restore of the database.
- **Other setups.** A database 2 ms and 20 ms away, where changing 10,000 entries took at most 3.3 s. Stale table statistics, a pool of one or two connections, and a role with another default isolation, date style, time zone and encoding. With `STET_MEMORY=512M`, 12 large requests at once all worked. With 256M, one got 500.
- **Copies between unrelated devices.** They can deadlock in Postgres, despite the comment in `copy_settings`, since two devices may share a lock. I found two such pairs among the first 1,005 devices, and 40 races gave 36 deadlocks. Each was retried unseen, and got 200 in about a second.
- **Sheets.** 59 awkward strings as names and values, including ones that already look marked, such as `'007` beside `007`. No two values came out alike. Full dictionaries of text that needs the most marks and quotes, and 20 stalled downloads. There was no spreadsheet program here to open them in.
- **Requests.** Chunked, gzipped and cut-short bodies, wrong encodings, `HEAD` and `OPTIONS`, one key on several routes and from several callers, a tool with an engineer's name, and paging through 700 devices.
- **Truncating.** Postgres refused `truncate entry`, so README.md promises less than it does there.

## 2027-01-07, at b95d579
I found no bug, apart from the gaps that README.md and NOTES.md already name. The first of those is much easier to use than they said.

### For the owner to decide
1. **Any engineer can find a write-only PIN by timing, in about two minutes.** Rule 5 says that nobody is shown such a value.
   - Ann imports a device whose write-only entry 8448 has a uint16 PIN at sub-index 1.
   - Bo imports a spare whose write-only entry 8448 has a uint16 at sub-index 1, and strings of 254 bytes, with names of 100 characters, at 2 to 255.
   - For each guess from 0 to 9999, he copies Ann's device to the spare, and times a `PUT` of the guess to the spare's `entries/8448/1`.
   - The right guess took 1.9 ms, and the 19 next quickest about 5.9 ms when tried again. The quickest of a single pass was the random PIN, after 129 s, with the client on the server's machine. He never wrote to Ann's device. NOTES.md's figures, 1.4 ms against 1.7 ms, understate the gap, since Bo chooses how large the spare's entry is.
2. **A PIN that was written under a guessable `Idempotency-Key` is found in seconds,** by someone with that engineer's token. Ann wrote 4821 under the key `job-1`. Counting up from 0 under that key got 409 until 4821 got 204, after 2 s. Short keys are accepted, even `a`.
3. **A mistaken copy overwrites write-only values for good.** After a copy replaced a PIN, restoring "As imported" got 204 and left the copied PIN. The comparison had no differences, and named the entry in `not_compared`.
4. **A write-only value that would fit a narrower type is skipped,** though the ticket copies any value that fits. A uint16 of 1 wasn't copied to a write-only uint8, and was listed as `write_only`.
5. **A misfit that another program stores blocks the device, with no hint of why.** With 300 put in a uint8 by SQL, a write to another sub-entry, a new baseline and a copy from that device each got 500 "it failed". Reads showed 300, and overwriting it was accepted.

### What I tried
All of it was on the built server, with Postgres 15.
- **Edges.** Odd numbers, strings, names, paths, paging and keys, repeated and unknown fields, a full entry, a full dictionary, a restore that would overfill one, and text that looks like a formula or a number in the sheet. README.md's example works as written.
- **Callers.** Every route with no token, a made-up one and a tool's.
- **Copies.** 600 random pairs of dictionaries, with all types and rights, against a model of my own. The write-only values were checked in the database.
- **Size.** Five shapes of full dictionary, and a batch of 1,150,000 writes. No single request took over about 2 s.
- **Several at once.** 9,600 mixed changes and reads from 24 callers on two servers, with no torn batch, wrong count or 5xx. On full dictionaries, with four cores and with one: 20 copies from one source, 80 writes to one device, 20 imports, and 10 copies under one key.
- **Failures.** Killing the server, or its database connections, at several points in a large copy. It was saved whole or not at all, and the retry was right.
