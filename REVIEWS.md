# Reviews
Bugs 1, 2, 6, 7 and 8 have been fixed, and so has the gap where one tenant's bad bit on a full disk shuts out the others. Bugs 3, 4 and 5 are open. The owner has settled three questions as things stand: a second `remove` needn't seal, a copy may have a single CRC, and no room need be reserved for a checkpoint.

## 2027-01-07, of commit 6a7ae60
I read all of the package's code, and tried it through tests and callers that aren't committed: torn writes of ordinary content, lost and returning segments, a removal that can't be sealed, the options' extremes, README.md's advice on spare disk, and up to 100,000 tenants. I also ran the provider of tests/files.tests on real files, from another package, with 20 tenants appending, checkpointing, reclaiming and being removed. Through 600 runs under `kill -9` and 15,000 removals, each tenant got back just its own records. No real power cut was tried.

### Bugs, worst first
Options are the defaults unless they're given, and the disk is `SimulatedDisk`.

**1. A new log can turn back into the old one, and lose what `close` covered.**
- Input: on `SimulatedDisk.new(0)`, with `segment_size` 1, tenant 1 flushes "old a" and checkpoints it, tenant 2 flushes "old b", and the log is closed. Start a new log as NOTES.md says: `Storage.remove` segments 1 and 2, and set `seal` to none. Open it with the defaults, flush "new b" for tenant 2 and "new c" for tenant 3, and close it. Cut the power, which brings back the old segment 2, as storage.stet allows. Open the log.
- Right: tenants 2 and 3 recover "new b" and "new c", or `open` fails with `Damaged` (rules 1, 2 and 7).
- Seen: it opens without a word. Tenant 2 recovers "old b", and tenant 3 nothing. The next `reclaim` deletes segment 1, which has the new records. Seed 3 does the same, and seeds 1 and 2 don't bring the segment back.

**2. One tenant's record can make a torn write stop the log from opening, for everyone.**
- Input: tenant 1 flushes "acked". Tenant 2 appends 1,000,000 bytes of 0xd3, such as a light gray bitmap, and the power fails before that batch is synced. It depends on the salt. To see it every time, call `Random.below.answer_next(2316818018)` before the first `open`, flush both, cut segment 1 to 600,000 bytes, and restart.
- Right: the log opens, and tenant 1 recovers "acked", as it does if the bytes are 0xd4. Rule 2 says that it survives, and README.md says that no tenant's record can pass for part of the log.
- Seen: `open` fails with "segment 1 is damaged", each time that it's tried, though no durable byte is harmed. With the log's own random salts, that happened in 2 of 30,000 power cuts.

**3. The spare disk that README.md asks for is far too little, if segments are small and much is waiting.**
- Input: `segment_size` and `batch_size` are 100,000, and `disk_limit` is 30,000,000. Tenants 0 to 399 append 100-byte records in turn until `Full`, and all are flushed, in 301 batches.
- Right: they fit in 33,210,000 bytes, which is the limit, two segments, and 25 bytes for each tenant in each batch. Twice the limit and that spare, 63,210,000, should cover a `reclaim` too.
- Seen: they take 95,717,830 bytes, and 248,743,126 after one `reclaim` with no costs. On a disk of 63,210,000, `flush` fails with 64,379 accepted records unwritten. After reopening, `reclaim` with costs of 0 fails too, so the host gets no requests.
- With 1 MiB segments and a limit of 256 MiB, flushing passes the limit by 47 MB, where README.md allows 4.7 MB. With the default sizes and a limit of 512 MiB, the advice holds.

**4. The loss of a log's only segment isn't reported.**
- Input: on a new log, tenant 1 flushes five records one by one. Cut the power, remove segment 1, leave the seal, and open the log.
- Right: `Damaged`. NOTES.md says that the newest segment's loss stops the log from opening, unless a crash came just as it was made, and this disk isn't wholly empty.
- Seen: it opens as a new log. Tenant 1's status is 0, 0, 0, and `recover` from 0 succeeds with nothing.

**5. `open` panics with the largest `segment_size`.**
- Input: with `segment_size` 1, tenant 1 flushes 129 records one by one, and the log is closed. Open it with `segment_size: 1 << 56`, the largest `Size`, as a host might that wants no more segments.
- Right: it opens, since the type allows that size, and options may differ at each opening.
- Seen: "Overflow at core/older.stet:31".

### For the owner to decide
I saw each of these. The first six are gaps that README.md or NOTES.md names.
- **A removed client's records can come back after `remove` has succeeded.** The first `remove` can't save the seal, and nor can the next opening. The host calls `remove` again, as README.md says, and it succeeds without sealing, even if the disk works by then. After a power cut and one bad bit in the removal's batch, the id recovers the old client's records. Should the second call seal, or fail?
- **One bad bit in the newest segment's bookkeeping shuts out every tenant,** even those whose records are all in other segments, and nothing salvages the log. A bit in the CRC just after a record is enough.
- **Without `close`, one bad bit in the last batch silently drops every tenant's records in it.** That's so even after a reopening has recovered them.
- **If the power fails just as a segment is made, that segment's later loss may go unreported.** Five records that were acknowledged after the reopening were gone without a word.
- **A checkpoint can be undone after its segment is deleted,** if the seal can't be saved and the last batch is then damaged. `status` says that the checkpoint is 0, and `recover` from 0 fails with "there's no segment 1".
- **An append can be refused while `reclaim` asks for nothing.** With a quota of 1,000 and 700 bytes live, a 400-byte record gets `OverQuota`, and `reclaim` returns no request. A host that just reclaims and retries never gets on.
- **Small segments can cost far more disk than their records.** With no limit and `segment_size` 100,000, 400 tenants log 100 MB in 100-byte records, reclaiming every 4 MB and answering its requests. The disk reaches 1.57 GB, against 119 MB with the default size. Nothing warns of this.
- **Time grows with the square of the tenants in one closed segment.** With one 100-byte record each, recovering them all takes 3 ms for 1,000, 0.3 s for 10,000 and 34 s for 100,000, and a `reclaim` that copies them takes as long. SPEC.md asks only for hundreds.

## 2027-01-07, a second review, of commit 5d15f37
The code is the same, so all of the above is still open. I read it all, and tried what the first review didn't, through tests and callers that aren't committed: full disks, segments that are replaced, linked or cut short, records that carry their own checksums, damage to copies, indexes and the seal, and logs that run for thousands of segments.

These showed nothing wrong:
- The provider of tests/files.tests, on std's `FakeDisk`, through some 5,000 random sessions with failed calls, lost syncs, power cuts and removals. Each tenant got back just its own records, and `usage` matched the disk.
- That provider on real files, with a linked folder, and with a record of 2.2 GB. A segment that's a link out of the folder gives an error, and so does a stray file named 20270107.

No real power cut or real full disk was tried.

### Bugs, worst first
They're numbered on from the first review's. Options are the defaults unless they're given.

**6. With the sample file provider, a log that has filled its disk can't be opened, even to free it.**
- Input: use the provider of tests/files.tests, which README.md says to start from, on a `FakeDisk` with `free_bytes` 40,000,000. Tenant 1 flushes 35 records of 999,997 bytes one by one, and checkpoints at 35,000,000. Tenant 2 flushes "payroll". Tenant 1 flushes more such records, and the fifth fails, as the disk is full. Open the log again.
- Right: it opens, tenant 2 recovers "payroll", and `reclaim` deletes segments 1 and 2, which are 32 MB that nobody needs. NOTES.md says that `reclaim` "frees space on a full disk", and tests/full_disk.tests has "a full disk opens".
- Seen: each `open` fails with `"log/3": the disk is full`, so nobody can recover or reclaim. It still fails with 5 MB freed by hand, and works with 10 MB.

**7. If records end in their own CRC-32C, a replaced segment gives a tenant someone else's.** Databases often end their records so. It takes a segment with a batch of the same shape in the same place, as when one of a firm's logs is restored over another.
- Input: on one `SimulatedDisk`, tenant 7 appends "Nowak 4000" followed by that text's CRC-32C, little-endian, and the log is closed. On a second, tenant 1 flushes "Mazur 9999" followed by its own. Both have `segment_size` 1. With the second log still open, replace its segment 1 with the first's, and recover tenant 1 from 0.
- Right: `Damaged`, as it is if the records don't have those four bytes. Rules 1 and 7 say that nobody is ever given a wrong record.
- Seen: `recover` succeeds, and gives tenant 1 "Nowak 4000".
- A closed segment that's replaced between openings does the same, if the tenant has the same id in both logs. `reclaim` then copies the wrong record forward, and reports nothing.

**8. Quiet tenants that write now and then make `reclaim` and `recover` read over 500 times what they need.**
- Input: in each round, tenants 0 to 399 append one 8-byte record, like the demo's payments. Tenant 999 appends 16 MiB in 16 KiB records, all is flushed, 999 checkpoints, and `reclaim` runs with every cost at 50 MiB. Run 2,000 rounds on `SimulatedDisk`, in which nobody is asked for a checkpoint. Then recover the 400, and run 100 more rounds. For the times on real files, I copied the disk out after round 2,000.
- Right: about the work that the same records take if the first 2,000 of each were appended together, since SPEC.md's main case is hundreds of quiet tenants that are copied forward. That's the table's second column.
- Seen: minutes in place of seconds, with 90 MB on the disk. In the first 2,000 rounds, `reclaim` took 305 s of the run's 319 s, and it was still getting slower.

| | Appended together | One in each round |
|-|-|-|
| Recovering 6.4 MB reads | 17 MB, in 1,207 calls to the disk | 3.65 GB, in 1,203,210 |
| The next 100 rounds copy 147 MB, and read | 2.2 GB | 81 GB |
| Their `reclaim` calls, on `SimulatedDisk` | 0.7 s | 41 s |
| The same on real files | 3.3 s | 87 s |

### For the owner to decide
I saw each of these, on `SimulatedDisk`. README.md or NOTES.md names or allows them all.
- **After a copy, one bad bit costs a tenant all that was copied, even if the bit is behind its checkpoint.** Tenant 1 flushes 1,000 records one by one, they're copied forward, and it checkpoints the first 500. With a bit flipped in the copy of the first, `recover` gives `Damaged` and none of the other 500. Without the copy, it gives all 500. Should a copy keep the originals' separate CRCs?
- **A disk with no room for a checkpoint can't be freed by any call.** With 35 MB of tenant 1's records and 10 bytes free, it checkpoints them all, and `reclaim` fails. After a reopening, so does `remove`. After another, `reclaim` deletes nothing. Should the log keep some room in reserve?
- **One bad bit in the seal shuts out every tenant,** though all segments are sound. Removing the seal doesn't help, and NOTES.md offers only starting a new log.
- **One bad bit in a closed segment's index costs every tenant in it.** All 300 got `Damaged`, though no record was harmed, and `reclaim` asked all 300 for checkpoints.
- **On a full disk, one tenant's bad bit can shut out the others.** If its batch is followed only by a torn write, `open` fails for want of 20 bytes for the seal, though the torn write takes 5,000.
- **An unclosed log that's cut short loses any number of acknowledged batches without a word.** A hundred tenants each flushed 100 bytes, and the segment was cut from 12,631 bytes to 8,192. It opened with 64 of them.
- **README.md's steps after `Full` can free nothing.** With a limit of 64 MiB, 400 tenants log 1,000-byte records in turn until `Full`. Flush, reclaim, answer all 103 requests, reclaim again and retry, and it's still `Full`. It takes 103 more checkpoints and a third `reclaim`. Rule 11 allows that, but README.md doesn't say to repeat the steps.
