# Notes

## Open questions about the spec
- **What does "cheaper" compare?** The spec gives no measure, so both sides are counted in bytes written. The host says what a tenant's checkpoint would write. Copying costs the bytes to be copied now, plus those already copied for that tenant since its last checkpoint, and wins a tie. Without that second part, a tenant that stays idle would be copied for ever, at far more than the price of one checkpoint.
- **When is a segment old?** Once `max_age` bytes of new records have been logged after it. Copies don't count, or copying would age the other segments and feed itself.
- **What if a tenant ignores a request for a checkpoint?** Its records are kept, and each `reclaim` asks again. A host whose tenant can't answer gives no cost for it, and its records are then copied.

## Rules that must always hold
1. I get back my own records and nobody else's, in order, once each, even after they've been copied forward.
2. What a flush reported as durable survives a crash or a power cut, until I checkpoint past it.
3. A segment is deleted only when nobody needs it.
4. A busy tenant can't keep me out of batch after batch.
5. Recovering me reads only segments that hold records of mine.
6. If I keep an old segment alive, my records are copied forward or I'm asked for a checkpoint, whichever is cheaper.
7. If my records are damaged, I'm told, and never given wrong ones. The exception is the last batch of a log that wasn't closed, where damage can't be told from a write that was cut short.
