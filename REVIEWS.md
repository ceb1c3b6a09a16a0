# Reviews

## 2027-01-07, at d393dfd
**No bug was found.** These were tried through callers that aren't committed:
- **Random amendments,** against a model written for this review: 738 runs of 120 amendments, on blocks of 256 to 16,384 bytes, odd sizes included. They used every kind of request, texts at the edge of a piece, multi-byte and NUL characters, the smallest and largest options, and dates near both ends of an Int. The power was cut, openings were interrupted, and writes and syncs took effect and then reported failure. Every walk, refusal, edition and audit was right.
- **Revivals** after a bit flipped in each block in turn, under another store's disk, and of ids that can't exist. Each was right, or failed with the proper reason.
- **A superseded Store,** reading the present law and an edition while a later one reused its pages. It was right or failed with `:superseded`, and never committed.
- **Size.** A million nodes in each of six shapes were built, repealed, revived and audited, with no step over 8 s. After 100,000 editions, opening and reading a section as at a date took at most 19 reads. The benchmark's blocks match README.md's table, and its example and the demo run.

### For the owner to decide
README.md or NOTES.md allows each of these, but they could hurt a user. Blocks have 4,096 bytes, and the options are the defaults.

1. **One flipped bit in a repealed statute stops the whole library from growing.** Insert two statutes of 100 sections of 9 clauses of 100 bytes, publish 1, repeal the first and take a checkpoint. Flip bit 400 of block 5 of `:fragments`, and reopen. `audit` passes, and only `audit_as_at(1)` reports it. A new statute of that size then fails with `:damaged`, even after another reopening, and so did 669 of 1,000 single insertions in the undamaged statute. If the damaged statute is still in force, the rest can be amended, but that one can't be repealed. Should damage to an old edition stop changes to the present law?
2. **A revival can cost nine times what an insertion does,** where the ticket asks for about the same. A statute of 1,001 nodes gained 500 clauses, with 1,101 nodes added elsewhere after each. I published, repealed it and published again. Reviving it wrote 2,305 blocks with the checkpoint, where inserting 1,501 new nodes wrote 246. It took 16 ms in memory. This is the open question in NOTES.md.
3. **Rot in the log's last record can take away a published edition, and give its ids to other nodes.** One amendment inserts "Bees", as id 2, and publishes 1. Flip bit 200 of log block 2, and reopen. There's no error and no edition, the audit passes, and the next insertion gets id 2, so a citation of "Bees" names something else. Losing that amendment was accepted before there were editions. Is it still acceptable?
4. **A mistyped date can't be undone.** After publishing 202701070 for 20270107, the date 20270108 is refused, as is every other real date, and editions can't be removed.

These were accepted earlier, and still behave as README.md says. None gives an error:
- An older copy of a page gave "Ten paces" after it had been reworded to "Twenty paces", and the audit passed.
- A log that was cut short kept one of three committed statutes, and the audit passed.
- One Store committed A under a `SimulatedDisk`, B under a copy of that value, and C under the first again. After reopening, the first had only A.

Two threads or processes on one disk weren't tried.
