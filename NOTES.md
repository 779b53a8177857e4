# Notes

## Open questions about the spec
None.

## Rules that must always hold
1. I get back my own records, in order and once each, even after they've been copied forward. I never get another tenant's, or another log's, whatever my records hold. README.md lists the swaps that nothing shows.
2. What a flush reported as durable survives a crash, a power cut or a second opening, until I checkpoint past it or I'm removed.
3. A segment is deleted only when nobody needs it.
4. A busy tenant can't keep me out of batch after batch.
5. Recovering me reads only segments that hold records of mine.
6. If I keep an old segment alive, my records are copied forward or I'm asked for a checkpoint, whichever is cheaper. Only high use, or my quota, overrides the cost.
7. If my records are damaged, or I've lost anything that a `close` covered, I'm told, and I'm never given a wrong record. The exceptions are a wholly empty disk, and an end that no `close` covered, where a loss can't be told from a crash.
8. Neither a full disk, nor what's in another tenant's torn write, keeps me from my undamaged, acknowledged records. Nor does damage to another tenant's records, except in the last batch of a log that wasn't closed.
9. My append is refused for space exactly when it would pass my quota or the limit, and no refusal costs anyone an accepted record.
10. On a working disk, if every request is answered, repeated `reclaim` ends with use not high, or with only waiting records and one empty segment.
11. Once `remove` has returned, no crash, power cut or reopening undoes it. Removing another tenant costs me no record, and no place in the line for a batch.

## Other rules
A tenant's *live* bytes are those that are durable and after its written checkpoint. The log's *use* is its bytes on the disk plus its waiting records, and is *high* above three quarters of the limit.

### Writing and recovering
- A batch takes one record from each waiting tenant, and then shares out the rest evenly by bytes. Anyone whose record didn't fit goes ahead of all who were served.
- Sizes count a record with its length prefix. One that's larger than `batch_size` gets a batch to itself, and a batch may be larger than `segment_size`, which doesn't count a segment's catalog or index.
- `append` never waits, and only a quota or the limit bounds what's queued. A queue gives back its memory as it drains, but for some tens of kilobytes, and the log keeps one buffer as large as its largest batch.
- A record that was never acknowledged may survive a crash, but only with all of its tenant's earlier ones. The LSNs of those that were lost are given out again.
- A checkpoint counts once it's written, by the next `flush`, `reclaim` or `close`, or a `remove` that touches the disk. If it falls inside a record, only the rest is live, but all of the record is kept, is copied, and counts toward the cost of copying.
- `recover` and `reclaim` read the records that they need, about 25 bytes more for each of a tenant's shares of a batch, and about 100 for each segment. Starting partway still reads the tenant's whole index in that segment, and the whole share or copy that the start falls in.
- A failed read or deletion doesn't stop the log.

### Quotas and usage
- A tenant's own quota replaces the option's, whether it's higher or lower. One that's below what it holds refuses its appends, and drops nothing. If an append would pass both a quota and the limit, it fails with `OverQuota`.
- `usage` and `set_quota` never fail or touch the disk. `usage` counts a segment until its deletion succeeds, and again if it comes back, but may leave out a failed write until the next opening.
- If opening can't get a closed segment's size, it counts `segment_size`, and each `reclaim` first asks again.

### Reclaiming
- Only `reclaim` copies or deletes. It deletes what it can before it writes a batch, tries each deletion once, and lists those that failed in `not_deleted`, oldest first. The next call tries them again.
- Copying costs the bytes to be copied now, plus those already copied for that tenant since its last checkpoint, and wins a tie. Each tenant is decided alone, with or without a limit, so it may be copied out of a segment that another will keep.
- A tenant that ignores a request keeps its records, and is asked again. One that's given no cost is copied out of old segments, but may still be asked for `space` or `quota`.
- Copies go in batches of about `segment_size`, but what a tenant has in a row in one segment is never split. With a limit, old segments are taken one at a time, oldest first, and `reclaim` tries to delete each before the next.
- If use is still high, `reclaim` takes these steps until it isn't:
  1. It empties segments by copying, whatever their age or the costs, those with the fewest live bytes first. It takes only those that were closed before the call, and are at most half live by the size that `usage` counts.
  2. If the newest segment has batches and no live bytes, it starts the next, and deletes that one.
  3. It asks the tenants with the most live bytes for `space`, lowest id first in a tie, until those bytes cover what's over three quarters of the limit. One that's asked for another reason still counts, and one with no live bytes is never asked.
- It asks each tenant whose live bytes are over three quarters of its quota, for `quota`.
- If it can't read some of a tenant's records, it copies the rest, and asks for a checkpoint that covers those, as `unreadable`. That stands even if making room then reads them. If a read of neighboring shares fails, which may take in 64 KiB, the first counts as unreadable.
- A tenant gets one request at most, with the furthest LSN asked of it and the first reason of `unreadable`, `quota`, `space` and `cheaper`. Requests come in the order that their tenants were first asked: about old segments, then to make room, and then about quotas.
- It saves the seal before it deletes and after it copies, for up to three extra flushes. With a limit, it also writes a batch and a seal for each segment that it copies from. What a seal covers is protected as if by `close`.
- If it can't save the seal, it carries on, deletes what checkpoints alone have freed, and lists the originals of unsealed copies as not deleted. If a crash and a damaged last batch then undo such a checkpoint, its tenant still recovers from the LSN that it saved, but gets an error from an earlier one.

### Removing
- No quota, limit or damaged record stops `remove`. If the id has had no durable record since it was last removed, it succeeds without touching the disk, even if that removal isn't sealed.
- Otherwise it writes one batch, with the others' waiting checkpoints and none of their records, and saves the seal. That's two flushes, or a few more if it starts a segment. If either fails, the tenant has all of its durable records or is removed.
- Opening tries to seal a removal that isn't sealed, and opens even if it can't. Until a seal covers it, `reclaim` and damage treat it as they do a checkpoint. After that, damage to it stops the log from opening.
- A tenant costs a few bytes in each new segment until it's removed, including one that `remove` itself starts. Its durable records still count toward the age of the segments before them.

### Damage
- Damage within a tenant's records, or their length prefixes, costs it its share of that batch. It keeps its LSNs and can append, and `recover` fails on reaching that share, until it starts or checkpoints past it. Other damage to a closed segment affects only the tenants in it.
- Opening fails with `Damaged`, and changes nothing, if the newest segment has other damage, is lost or is another log's. So it does if the seal is damaged or missing, which is reported as segment 0. To start a new log on a disk, remove the seal as well as the segments.
- The exceptions are the unsealed losses in README.md, such as that of a new log's only segment, and two more. One is damage that starts in a batch's head and takes every later head. The other is the newest segment's loss, if a crash or a failed write came just as it was made.
- A batch with a damaged share is kept if even a torn write follows it, and opening then seals it. If it can't, it keeps one torn byte, and the next write first saves the seal and cuts that off.
- If another log's segment replaces a closed one, or any while the log is open, the tenants that need it get `Damaged`, and nothing is copied from it. The next `reclaim` deletes an earlier one whose number the log doesn't need.
- Logs that began as copies of one disk can mistake only an unsealed newest segment, or the one that was open during the copy if its records have the same CRCs.

### Earlier formats
- The first batch that's added to such a log seals it and starts a segment in the present format.
- Their segments can be replaced unnoticed by others whose records have the same sizes and CRCs. Until this version has sealed the log, any other such segment can pass for its newest.
- A torn megabyte in one stops the opening up to once in some thousands of times, though never if it's one repeated byte. In the first format, a damaged record in the newest segment counts as other damage.
- Each tenant that reads from one also reads its whole list of tenants, once in a call.
