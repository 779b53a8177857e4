# Reviews

## 2027-01-07, of commit 6a7ae60
I read all of the package's code, and tried it through tests and callers that aren't committed: torn writes of ordinary content, lost and returning segments, a removal that can't be sealed, the options' extremes, README.md's advice on spare disk, and up to 100,000 tenants. I also ran the provider of tests/files.tests on real files, from another package, with 20 tenants appending, checkpointing, reclaiming and being removed. Through 600 runs under `kill -9` and 15,000 removals, each tenant got back just its own records. No real power cut was tried.

### Bugs, worst first
Options are the defaults unless they're given, and the disk is `SimulatedDisk`.

**1. A new log can turn back into the old one, and lose what `close` covered.**
- Input: on `SimulatedDisk.new(0)`, with `segment_size` 1, tenant 1 flushes "old a" and checkpoints it, tenant 2 flushes "old b", and the log is closed. Start a new log as NOTES.md says: `Storage.remove` segments 1 and 2, and set `seal` to none. Open it with the defaults, flush "new b" for tenant 2 and "new c" for tenant 3, and close it. Cut the power, which brings back the old segment 2, as storage.stet allows. Open the log.
- Right: tenants 2 and 3 recover "new b" and "new c", or `open` fails with `Damaged` (rules 1, 2 and 7).
- Seen: it opens without a word. Tenant 2 recovers "old b", and tenant 3 nothing. The next `reclaim` deletes segment 1, which has the new records. Seed 3 does the same, and seeds 1 and 2 don't bring the segment back.

**2. One tenant's record can make a torn write stop the log from opening, for everyone.**
- Input: tenant 1 flushes "acked". Tenant 2 appends 1,000,000 bytes of 0xd3, such as a light gray bitmap, and the power fails before that batch is synced. It depends on the salt. To see it every time, call `Random.below.answer_next(2316818018)` before the first `open`, flush both, cut segment 1 to 600,000 bytes, and restart.
- Right: the log opens, and tenant 1 recovers "acked", as it does if the bytes are 0xd4. Rule 2 says that it survives, and README.md says that no tenant's record can pass for part of the log.
- Seen: `open` fails with "segment 1 is damaged", each time that it's tried, though no durable byte is harmed. With the log's own random salts, that happened in 2 of 30,000 power cuts.

**3. The spare disk that README.md asks for is far too little, if segments are small and much is waiting.**
- Input: `segment_size` and `batch_size` are 100,000, and `disk_limit` is 30,000,000. Tenants 0 to 399 append 100-byte records in turn until `Full`, and all are flushed, in 301 batches.
- Right: they fit in 33,210,000 bytes, which is the limit, two segments, and 25 bytes for each tenant in each batch. Twice the limit and that spare, 63,210,000, should cover a `reclaim` too.
- Seen: they take 95,717,830 bytes, and 248,743,126 after one `reclaim` with no costs. On a disk of 63,210,000, `flush` fails with 64,379 accepted records unwritten. After reopening, `reclaim` with costs of 0 fails too, so the host gets no requests.
- With 1 MiB segments and a limit of 256 MiB, flushing passes the limit by 47 MB, where README.md allows 4.7 MB. With the default sizes and a limit of 512 MiB, the advice holds.

**4. The loss of a log's only segment isn't reported.**
- Input: on a new log, tenant 1 flushes five records one by one. Cut the power, remove segment 1, leave the seal, and open the log.
- Right: `Damaged`. NOTES.md says that the newest segment's loss stops the log from opening, unless a crash came just as it was made, and this disk isn't wholly empty.
- Seen: it opens as a new log. Tenant 1's status is 0, 0, 0, and `recover` from 0 succeeds with nothing.

**5. `open` panics with the largest `segment_size`.**
- Input: with `segment_size` 1, tenant 1 flushes 129 records one by one, and the log is closed. Open it with `segment_size: 1 << 56`, the largest `Size`, as a host might that wants no more segments.
- Right: it opens, since the type allows that size, and options may differ at each opening.
- Seen: "Overflow at core/older.stet:31".

### For the owner to decide
I saw each of these. The first six are gaps that README.md or NOTES.md names.
- **A removed client's records can come back after `remove` has succeeded.** The first `remove` can't save the seal, and nor can the next opening. The host calls `remove` again, as README.md says, and it succeeds without sealing, even if the disk works by then. After a power cut and one bad bit in the removal's batch, the id recovers the old client's records. Should the second call seal, or fail?
- **One bad bit in the newest segment's bookkeeping shuts out every tenant,** even those whose records are all in other segments, and nothing salvages the log. A bit in the CRC just after a record is enough.
- **Without `close`, one bad bit in the last batch silently drops every tenant's records in it.** That's so even after a reopening has recovered them.
- **If the power fails just as a segment is made, that segment's later loss may go unreported.** Five records that were acknowledged after the reopening were gone without a word.
- **A checkpoint can be undone after its segment is deleted,** if the seal can't be saved and the last batch is then damaged. `status` says that the checkpoint is 0, and `recover` from 0 fails with "there's no segment 1".
- **An append can be refused while `reclaim` asks for nothing.** With a quota of 1,000 and 700 bytes live, a 400-byte record gets `OverQuota`, and `reclaim` returns no request. A host that just reclaims and retries never gets on.
- **Small segments can cost far more disk than their records.** With no limit and `segment_size` 100,000, 400 tenants log 100 MB in 100-byte records, reclaiming every 4 MB and answering its requests. The disk reaches 1.57 GB, against 119 MB with the default size. Nothing warns of this.
- **Time grows with the square of the tenants in one closed segment.** With one 100-byte record each, recovering them all takes 3 ms for 1,000, 0.3 s for 10,000 and 34 s for 100,000, and a `reclaim` that copies them takes as long. SPEC.md asks only for hundreds.
