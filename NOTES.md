# Notes

## Open questions about the spec
- **Should `reclaim` delete when it can't save the seal?** It does delete what checkpoints alone have freed, since otherwise a full disk could never be emptied. If a crash and a damaged last batch then undo such a checkpoint, its tenant still recovers from the LSN that it saved, but gets an error from any earlier one. The alternative is to have every `Storage` provider keep room for the seal.

## Rules that must always hold
1. I get back my own records and nobody else's, in order, once each, even after they've been copied forward.
2. What a flush reported as durable survives a crash or a power cut, until I checkpoint past it.
3. A segment is deleted only when nobody needs it.
4. A busy tenant can't keep me out of batch after batch.
5. Recovering me reads only segments that hold records of mine.
6. If I keep an old segment alive, my records are copied forward or I'm asked for a checkpoint, whichever is cheaper.
7. If my records are damaged, or I've lost anything that a `close` covered, I'm told, and I'm never given a wrong record. The exceptions are a wholly empty disk, and an end that no `close` covered, where a loss can't be told from a crash.
8. A second opening never costs me an acknowledged record.
9. Damage to another tenant's records never costs me mine, except in the last batch of a log that wasn't closed.

## Other rules
- A batch takes one record from each waiting tenant before it shares out the bytes that are left, so a tenant with large records gets more bytes.
- "Cheaper" compares bytes written. The host says what a tenant's checkpoint would write. Copying costs the bytes to be copied now, plus those already copied for that tenant since its last checkpoint, and wins a tie.
- A segment is old once `max_age` bytes of new records have been logged after it. Copies don't count.
- If a tenant ignores a request for a checkpoint, its records are kept, and each `reclaim` asks again. A host whose tenant can't answer gives no cost for it, and its records are then copied.
- `batch_size` counts records and their length prefixes. A record that's larger gets a batch to itself, and one batch may be larger than `segment_size`, which doesn't count a segment's catalog or index.
- `append` never waits, and sets no limit on what's queued. A host that wants one can hold a tenant back by its `status`.
- A queue gives back its memory as it drains, but for some tens of kilobytes. The log keeps one buffer as large as its largest batch.
- A record that was never acknowledged may survive a crash, but only with all of its tenant's earlier ones. The LSNs of those that were lost are given out again.
- A checkpoint counts once it's written, by the next `flush`, `reclaim` or `close`. It covers the records whose LSNs are at or below it. If it falls inside a record, all of that record is kept, and counts toward the cost of copying.
- `recover` refuses to start before the tenant's checkpoint or after its last durable record.
- After a failed write, each call that can fail does, until the log is opened again. A failed read or deletion doesn't stop the log.
- One `reclaim` tries each deletion once. It lists those that failed, oldest first, and the next call tries them again.
- Damage within a tenant's records, or their length prefixes, costs it its share of that batch. It keeps its LSNs and can append, and `recover` fails with `Damaged` on reaching that share, until it starts or checkpoints past it.
- If such a batch is followed only by a torn write, opening saves the seal to keep the batch, and fails if it can't.
- Other damage in the newest segment stops the log from opening, as does any damage there if it's in the first format. So does that segment's loss, unless a crash or a failed write came just as it was made, and kept the one before from being marked.
- A damaged or missing seal stops the log from opening, with `Damaged` for segment 0. To start a new log on a disk, remove the seal as well as the segments. An opening that's refused changes nothing.
- Damage in a closed segment affects only tenants that have records in it. If `reclaim` can't read some of a tenant's records, whether from damage or a failed read, it copies the rest and asks for a checkpoint that covers those.
- `reclaim` deletes what it can before it writes a batch, so it frees space on a full disk. Checkpoints and copies still need room, and a cost of 0 gets requests with no copying.
- `reclaim` saves the seal before it deletes and after it copies, for up to three extra flushes. What that covers is then protected as if by `close`.
- If `reclaim` can't save the seal, it doesn't fail or stop the log. It deletes what checkpoints alone have freed, and lists the originals of unsealed copies as not deleted.
- One `reclaim` splits its copies into batches of about `segment_size`. It never splits what a tenant has in a row in one segment, so a batch may be larger.
- Nothing is copied or deleted except in `reclaim`, and the open segment is never deleted.
- The first batch that's added to a log in the first format seals it and closes its segment, so that one batch costs those flushes too.
- A tenant is never forgotten. Once it has checkpointed everything, it costs a few bytes in each segment's catalog.
