# Notes

## Open questions about the spec
- **What does "cheaper" compare?** The spec gives no measure, so both sides are counted in bytes written. The host says what a tenant's checkpoint would write. Copying costs the bytes to be copied now, plus those already copied for that tenant since its last checkpoint, and wins a tie. Without that second part, a tenant that stays idle would be copied for ever, at far more than the price of one checkpoint.
- **When is a segment old?** Once `max_age` bytes of new records have been logged after it. Copies don't count, or copying would age the other segments and feed itself.
- **What if a tenant ignores a request for a checkpoint?** Its records are kept, and each `reclaim` asks again. A host whose tenant can't answer gives no cost for it, and its records are then copied.

## Rules that must always hold
1. I get back my own records and nobody else's, in order, once each, even after they've been copied forward.
2. What a flush reported as durable survives a crash or a power cut, until I checkpoint past it.
3. A segment is deleted only when nobody needs it.
4. A busy tenant can't keep me out of batch after batch.
5. Recovering me reads only segments that hold records of mine.
6. If I keep an old segment alive, my records are copied forward or I'm asked for a checkpoint, whichever is cheaper.
7. If my records are damaged, I'm told, and never given wrong ones. The exception is the last batch of a log that wasn't closed, where damage can't be told from a write that was cut short.

## Other rules
- `batch_size` counts records and their length prefixes. A record that's larger gets a batch to itself, and one batch may be larger than `segment_size`, which doesn't count a segment's catalog or index.
- `append` never waits, and sets no limit on what's queued. A host that wants one can hold a tenant back by its `status`.
- A record that was never acknowledged may survive a crash, but only with all of its tenant's earlier ones. The LSNs of those that were lost are given out again.
- A checkpoint counts once it's written, by the next `flush`, `reclaim` or `close`. It covers the records whose LSNs are at or below it. If it falls inside a record, all of that record is kept, and counts toward the cost of copying.
- `recover` refuses to start before the tenant's checkpoint or after its last durable record.
- After a failed write, each call that can fail does, until the log is opened again. A failed read or deletion doesn't stop the log.
- Damage in the newest segment stops the log from opening. Damage in a closed one affects only tenants that have records in it, and `reclaim` asks one for a checkpoint if its records can't be copied, whether from damage or a failed read.
- One `reclaim` splits its copies into batches of about `segment_size`. It never splits what a tenant has in a row in one segment, so a batch may be larger.
- Nothing is copied or deleted except in `reclaim`, and the open segment is never deleted.
- A tenant is never forgotten. Once it has checkpointed everything, it costs a few bytes in each segment's catalog.
