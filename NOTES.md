# Notes

## Open questions about the spec
None.

## Rules that must always hold
1. I get back my own records and nobody else's, in order, once each, even after they've been copied forward.
2. What a flush reported as durable survives a crash or a power cut, until I checkpoint past it or I'm removed.
3. A segment is deleted only when nobody needs it.
4. A busy tenant can't keep me out of batch after batch.
5. Recovering me reads only segments that hold records of mine.
6. If I keep an old segment alive, my records are copied forward or I'm asked for a checkpoint, whichever is cheaper. Only high use, or my quota, overrides the cost.
7. If my records are damaged, or I've lost anything that a `close` covered, I'm told, and I'm never given a wrong record. The exceptions are a wholly empty disk, and an end that no `close` covered, where a loss can't be told from a crash.
8. A second opening never costs me an acknowledged record.
9. Damage to another tenant's records never costs me mine, except in the last batch of a log that wasn't closed.
10. My append is refused for space exactly when it would pass my quota or the limit, and no refusal costs anyone an accepted record.
11. On a working disk, if every request is answered, repeated `reclaim` ends with use not high, or with only waiting records and one empty segment.
12. Once `remove` has returned, no crash, power cut or reopening undoes it.
13. Removing another tenant costs me no record, and no place in the line for a batch.
14. I'm never given a record from another log, whatever my records hold. README.md lists the swaps that nothing shows.
15. Neither a full disk, nor what's in another tenant's torn write, keeps me from my undamaged, acknowledged records.

## Other rules
- A batch takes one record from each waiting tenant before it shares out the bytes that are left, so a tenant with large records gets more bytes.
- "Cheaper" compares bytes written. The host says what a tenant's checkpoint would write. Copying costs the bytes to be copied now, plus those already copied for that tenant since its last checkpoint, and wins a tie.
- A segment is old once `max_age` bytes of new records have been logged after it. Copies don't count.
- `reclaim` copies out of an old segment even if another tenant will keep that segment, since rule 6 decides for each tenant alone. Those copies free nothing yet, and may take the disk past the limit.
- If a tenant ignores a request for a checkpoint, its records are kept, and each `reclaim` asks again. A host whose tenant can't answer gives no cost for it, and its records in old segments are then copied. It may still be asked for `space` or `quota`.
- `batch_size` counts records and their length prefixes. A record that's larger gets a batch to itself, and one batch may be larger than `segment_size`, which doesn't count a segment's catalog or index.
- `append` never waits, and only a quota or `disk_limit` limits what's queued. Both count a record with its length prefix.
- A tenant's own quota replaces the option's, whether it's higher or lower. One that's below what it holds refuses its appends, and drops nothing.
- `usage` counts a segment until its deletion succeeds, and again if it comes back. If opening can't get a closed segment's size, it counts `segment_size`, and each `reclaim` asks again before it does anything else.
- `usage` and `set_quota` never fail. After a failed write, `usage` may leave out that write's bytes, until the log is opened again.
- A queue gives back its memory as it drains, but for some tens of kilobytes. The log keeps one buffer as large as its largest batch.
- A record that was never acknowledged may survive a crash, but only with all of its tenant's earlier ones. The LSNs of those that were lost are given out again.
- A checkpoint counts once it's written, by the next `flush`, `reclaim` or `close`, or a `remove` that touches the disk. It covers the records whose LSNs are at or below it. If it falls inside a record, all of that record is kept, and counts toward the cost of copying.
- `recover` refuses to start before the tenant's checkpoint or after its last durable record.
- After a failed write, each call that can fail does, until the log is opened again. A failed read or deletion doesn't stop the log.
- One `reclaim` tries each deletion once. It lists those that failed, oldest first, and the next call tries them again.
- Damage within a tenant's records, or their length prefixes, costs it its share of that batch. It keeps its LSNs and can append, and `recover` fails with `Damaged` on reaching that share, until it starts or checkpoints past it.
- A copy has a single CRC, so damage within it costs its tenant all of that copy.
- If a batch with a damaged share is followed only by a torn write, opening saves the seal to keep the batch. If it can't, it opens and keeps one torn byte, and the next write first saves the seal and cuts that off.
- Other damage in the newest segment stops the log from opening, as does any damage there if it's in the first format. So does that segment's loss, with two exceptions while no seal covers it: it's a new log's only segment, or a crash or a failed write came just as it was made, and kept the one before from being marked.
- A damaged or missing seal stops the log from opening, with `Damaged` for segment 0. To start a new log on a disk, remove the seal as well as the segments. An opening that's refused changes nothing.
- If the newest segment on the disk is another log's, opening fails with `Damaged` for it. One that's older, and has a number that the log doesn't need, is deleted by the next `reclaim`.
- Damage in a closed segment affects only tenants that have records in it. If `reclaim` can't read some of a tenant's records, whether from damage or a failed read, it copies the rest and asks for a checkpoint that covers those.
- `reclaim` deletes what it can before it writes a batch, so it frees space on a full disk. Checkpoints and copies still need room, and so does closing a segment, and none is reserved for them. Unless use is high, a cost of 0 gets requests with no copying.
- `reclaim` saves the seal before it deletes and after it copies, for up to three extra flushes. With a limit, it also writes a batch and saves the seal for each segment that it copies from. What the seal covers is then protected as if by `close`.
- If `reclaim` can't save the seal, it doesn't fail or stop the log. It deletes what checkpoints alone have freed, and lists the originals of unsealed copies as not deleted. If a crash and a damaged last batch then undo such a checkpoint, its tenant still recovers from the LSN that it saved, but gets an error from any earlier one.
- One `reclaim` splits its copies into batches of about `segment_size`. It never splits what a tenant has in a row in one segment, so a batch may be larger.
- With a limit, `reclaim` chooses whom to copy out of old segments just as it does without one, and then takes those segments oldest first.
- "At most half live" compares a segment's live bytes with the size that `usage` counts for it. Of a record that a checkpoint splits, only the part after the checkpoint is live, though all of it is copied.
- The excess is use less three quarters of the limit. A tenant with no live bytes is never asked for `space`, and one that's asked for another reason too still takes its turn and counts toward the excess.
- Making room tries again to read what the same call couldn't copy out of an old segment. The `unreadable` request stands even if that works.
- Requests are listed in the order that their tenants were first asked: about old segments, then to make room, and then about quotas.
- One read may take in up to 64 KiB of a tenant's neighboring shares, so if it fails, the first of those counts as unreadable.
- Nothing is copied or deleted except in `reclaim`. It deletes the open segment only to make room, and starts the next one first.
- The first batch that's added to a log in an earlier format seals it and closes its segment, so that one batch costs those flushes too.
- A tenant is remembered until it's removed. Once it has checkpointed everything, it costs a few bytes in each segment's catalog. A segment that `remove` itself has to start still has it, and later ones don't.
- `remove` doesn't touch the disk if the id has had no durable record since it was last removed. Otherwise it writes one batch, with the other tenants' waiting checkpoints and none of their records, and saves the seal. So damage to that batch stops the log from opening, and doesn't bring the tenant back.
- A second `remove` of an id doesn't save the seal, even if the first one couldn't.
- No quota, limit or damaged record stops `remove`. If its batch or the seal can't be written, it fails and stops the log, and the tenant either has all of its durable records or is removed.
- If opening finds a removal that isn't sealed, it tries to save the seal, and opens even if it can't. Until a seal covers it, `reclaim` and damage treat that removal as they do a checkpoint.
- A removed tenant's durable records still count toward the age of the segments before them.
