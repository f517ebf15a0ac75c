# Reviews

## 2027-01-07, at b95d579
I found no bug, apart from the gaps that README.md and NOTES.md already name. The first of those is much easier to use than they said.

### For the owner to decide
1. **Any engineer can find a write-only PIN by timing, in about two minutes.** Rule 5 says that nobody is shown such a value.
   - Ann imports a device whose write-only entry 8448 has a uint16 PIN at sub-index 1.
   - Bo imports a spare whose write-only entry 8448 has a uint16 at sub-index 1, and strings of 254 bytes, with names of 100 characters, at 2 to 255.
   - For each guess from 0 to 9999, he copies Ann's device to the spare, and times a `PUT` of the guess to the spare's `entries/8448/1`.
   - The right guess took 1.9 ms, and the 19 next quickest about 5.9 ms when tried again. The quickest of a single pass was the random PIN, after 129 s, with the client on the server's machine. He never wrote to Ann's device. NOTES.md's figures, 1.4 ms against 1.7 ms, understate the gap, since Bo chooses how large the spare's entry is.
2. **A PIN that was written under a guessable `Idempotency-Key` is found in seconds,** by someone with that engineer's token. Ann wrote 4821 under the key `job-1`. Counting up from 0 under that key got 409 until 4821 got 204, after 2 s. Short keys are accepted, even `a`.
3. **A mistaken copy overwrites write-only values for good.** After a copy replaced a PIN, restoring "As imported" got 204 and left the copied PIN. The comparison had no differences, and named the entry in `not_compared`.
4. **A write-only value that would fit a narrower type is skipped,** though the ticket copies any value that fits. A uint16 of 1 wasn't copied to a write-only uint8, and was listed as `write_only`.
5. **A misfit that another program stores blocks the device, with no hint of why.** With 300 put in a uint8 by SQL, a write to another sub-entry, a new baseline and a copy from that device each got 500 "it failed". Reads showed 300, and overwriting it was accepted.

### What I tried
All of it was on the built server, with Postgres 15.
- **Edges.** Odd numbers, strings, names, paths, paging and keys, repeated and unknown fields, a full entry, a full dictionary, a restore that would overfill one, and text that looks like a formula or a number in the sheet. README.md's example works as written.
- **Callers.** Every route with no token, a made-up one and a tool's.
- **Copies.** 600 random pairs of dictionaries, with all types and rights, against a model of my own. The write-only values were checked in the database.
- **Size.** Five shapes of full dictionary, and a batch of 1,150,000 writes. No single request took over about 2 s.
- **Several at once.** 9,600 mixed changes and reads from 24 callers on two servers, with no torn batch, wrong count or 5xx. On full dictionaries, with four cores and with one: 20 copies from one source, 80 writes to one device, 20 imports, and 10 copies under one key.
- **Failures.** Killing the server, or its database connections, at several points in a large copy. It was saved whole or not at all, and the retry was right.
